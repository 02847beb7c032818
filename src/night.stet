// One night, from lights out to the alarm. This is the only module that moves a sleeper.
part night/moves, night/sleeping, night/absences, night/log
part night/errands, night/sofa, night/calls, night/biscuits

import ./bedding { Bedding, Placement, Thing, Upset }
import ./bodies { Bodies }
import ./comfort { Feeling, Senses, Surroundings }
import ./grid { Cell }
import ./memory { Memory }
import ./plan { Chore, Errand, Noise, Plan }
import ./poses { Pose, Posture, Sleeper }
import ./sleep { Sleep, Stage }
import ./warmth { Mattress }

// A night runs from 23:00 to 07:00, in turns of ten minutes.
pub const turn_count = 48
pub const turn_minutes = 10

pub type Turn = Int where 0 <= it <= turn_count

pub type Event =
  | rolled(Sleeper, from: Pose, to: Pose)
  | upset(Sleeper, Upset)
  | began_absence(Sleeper, Absence)
  | came_back(Sleeper)
  | noise(Noise)
  | ate_biscuit

pub type Night {
  pub readonly turn: Turn = 0,
  pub readonly bed: Surroundings,
  plan: Plan,  // An errand is removed when it's begun or forgotten.
  sleeps: [Sleep; 3],
  absences: [Absence?; 3] = [none; 3],
  calls: [Call; 3] = [Call.unused; 3],
  pub readonly events: List<(Turn, Event)> = [],
  pub readonly log: List<Snapshot> = [],
}
  // The dog is always in bed.
  claim @bed.bodies.posture(:dog) is not none
  // Whoever is out of bed has a reason, and nobody else has one.
  claim every who: Sleeper {
    (@bed.bodies.posture(who) is none) == (@absences[Int(who)] is not none)
  }
  // Whoever is out of bed is awake.
  claim every who: Sleeper {
    if @absences[Int(who)] is not none { @sleeps[Int(who)].stage() is :awake }
  }
  // Nobody puts up with more than two hours, or drops off once those are up.
  claim every who: Sleeper {
    if who is not :dog and @absences[Int(who)] != :sofa and @minutes_lost(who) >= 120 {
      @minutes_lost(who) == 120 and @is_losing_sleep(who)
    }
  }
  // Whoever has just been called is waiting, and has an hour's patience left.
  claim every who: Sleeper {
    if @is_just_called(who) { @absence(who) == :waiting and @minutes_lost(who) == 60 }
  }
  // The log has an entry for each turn that has passed.
  claim @log.size == @turn
  // The dog forgets nothing during the night.
  claim every method { @bed.memory == old @bed.memory }
  // No biscuit appears or vanishes.
  claim every method {
    @bed.bedding.biscuit_total() == (old @bed.bedding).biscuit_total()
  }
  claim every method { @follows(old self) }

pub fn Night.new(
  plan: Plan,
  memory: Memory = Memory.blank(),
  biscuits: Size = bedding.biscuits_per_night,
) -> Night {
  claim result.turn == 0 and result.bed.memory == memory
  claim result.bed.bedding.biscuits.in_tin == biscuits
  claim result.bed.bedding.biscuit_total() == biscuits
  claim every who: Sleeper {
    result.absence(who) is none and result.minutes_lost(who) == 0 and not result.was_called(who)
  }

  sleepers = Bodies.at_bedtime()
  bed = Surroundings {
    bodies: sleepers,
    bedding: Bedding.at_bedtime(biscuits),
    mattress: Mattress.under(sleepers),
    weather: plan.weather,
    memory,
  }

  Night { bed, plan, sleeps: [Sleep.new(:ada), Sleep.new(:ben), Sleep.new(:dog)] }
}

pub fn Night.is_over(self) -> Bool { @turn == turn_count }

pub fn Night.posture(self, who: Sleeper) -> Posture? { @bed.bodies.posture(who) }

pub fn Night.stage(self, who: Sleeper) -> Stage { @sleeps[Int(who)].stage() }

fn Night.senses(self, who: Sleeper) -> Senses {
  claim result.who == who and result.stiffness == @sleeps[Int(who)].stiffness
  claim result.describes(@bed)

  Senses.new(who, @sleeps[Int(who)].stiffness, @bed)
}

pub fn Night.feeling(self, who: Sleeper) -> Feeling? {
  claim match @posture(who) {
    some(posture) => result is some(feeling)
      and feeling.is_cold() == @bed.is_cold(posture)
      and feeling.is_cramped() == @bed.is_cramped(who, posture)
    none => result is none
  }

  (posture, senses) = (try @posture(who), @senses(who))
  proof comfort.feeling_is_true(senses, @bed, posture)
  senses.feeling(posture)
}

spec fn Night.differs_only_in_bedding(self, other: Night) -> Bool {
  @bed == Surroundings { ..other.bed, bedding: @bed.bedding }
    and (@turn, @plan, @sleeps, @absences, @calls, @log)
      == (other.turn, other.plan, other.sleeps, other.absences, other.calls, other.log)
}

// Puts a thing down, and tucks it in if it's a blanket.
pub fn Night.place(edit self, thing: Thing, to: Placement) {
  claim @differs_only_in_bedding(old self) and @sleeps_on_from(old self)

  @bed.bedding.place(thing, to, @bed.bodies)
}

pub fn Night.refill_bottle(edit self) {
  claim @differs_only_in_bedding(old self) and @sleeps_on_from(old self)

  @bed.bedding.refill_bottle(@bed.bodies)
}

// Lets ten minutes pass. The sleepers move one after another, so each sees where the last one went.
pub fn Night.pass_turn(edit self) {
  require not @is_over()

  // Deep sleepers stay put.
  claim every who: Sleeper {
    if (old self).posture(who) is some(from) and (old self).stage(who) is :deep {
      @posture(who) == from
    }
  }

  // Everyone gets one chance to move.
  claim Night.act.calls.size == 3
    and Night.act(_, :ada) returned _
    and Night.act(_, :ben) returned _
    and Night.act(_, :dog) returned _

  // Ada moves first, then Ben, then the dog.
  claim before Night.act(_, who) {
    match who {
      :ada => true
      :ben => Night.act(_, :ada) returned _
      :dog => Night.act(_, :ben) returned _
    }
  }

  // Nobody moves except at their own chance.
  claim never uses Bodies.lay except [Night.act]
  claim never uses Bodies.get_up except [Night.act]

  // Nobody leaps across the bed.
  claim every who: Sleeper {
    if (old self).posture(who) is some(from) and @posture(who) is some(to) {
      from.head.steps_to(to.head) <= 1
    }
  }

  // The dog never leaves the bed.
  claim @posture(:dog) is not none

  // Nobody gets up for an errand that wasn't coming, or before it's due.
  claim every who: Sleeper {
    if (old self).absence(who) is none and @absence(who) is some(:errand(chore, _)) {
      (old self).coming_chores(who).has(chore) and (old self).is_due(who, chore)
    }
  }

  // An errand goes on coming until they get up for it, or go to the sofa.
  claim every who: Sleeper, chore: Chore {
    if (old self).coming_chores(who).has(chore) and not @coming_chores(who).has(chore) {
      @absence(who) == :errand(chore, chore.turns) or @absence(who) == :sofa
    }
  }

  // A turn that ends with someone waiting or lying awake costs them ten minutes. No other does.
  claim every who: Sleeper {
    if @absence(who) != :sofa {
      @minutes_lost(who)
        == (old self).minutes_lost(who) + (if @is_losing_sleep(who) { 10 } else { 0 })
    }
  }

  // A person goes to the sofa as soon as they've lost two hours, and never before. They stay there.
  claim every who: Sleeper { (@absence(who) == :sofa) == (old self).has_given_up(who) }

  // Nobody goes to the sofa unless the sofa warning applies, whether they were in bed or not.
  claim every who: Sleeper {
    if (old self).absence(who) != :sofa and @absence(who) == :sofa {
      (old self).is_losing_patience(who)
    }
  }

  // Whoever has been called climbs in or is shut out, and a turn calls nobody.
  claim every who: Sleeper {
    if (old self).is_just_called(who) {
      @calls[Int(who)] is :answered and @absence(who) is none | some(:waiting)
    } else {
      @calls[Int(who)] == (old @calls)[Int(who)]
    }
  }

  claim @turn == old @turn + 1

  // The dog eats a biscuit only if it ends its move beside one, and didn't begin the turn deep
  // asleep. Then it never leaves one on the bed.
  claim if @biscuits_eaten() != (old self).biscuits_eaten() {
    @biscuits_eaten() == (old self).biscuits_eaten() + 1
      and (old self).stage(:dog) is not :deep
      and (old @bed.bedding).biscuit() is some(cell)
      and @is_dogs_head_beside(cell)
  }

  claim if @bed.bedding.biscuit() is some(cell) {
    (old @bed.bedding).biscuit() == cell
      and ((old self).stage(:dog) is :deep or not @is_dogs_head_beside(cell))
  }

  // Eating starts an hour of sleeping it off, which only a noise cuts short.
  claim @turns_full()
    == if @has_noise_in(old @turn) {
      0
    } else if @biscuits_eaten() > (old self).biscuits_eaten() {
      6
    } else {
      max((old self).turns_full() - 1, 0)
    }

  claim @sleeps_on_from(old self)

  // A noise leaves the dog no more than dozing. So does a biscuit on the bed, unless it's full.
  claim if @has_noise_in(old @turn) or (@bed.bedding.biscuit() is not none and @turns_full() == 0) {
    @stage(:dog) is :light | :awake
  }

  // A biscuit that's still there at 07:00 is lost, and the tin is never touched.
  claim if @is_over() { @bed.bedding.biscuit() is none }
  claim @bed.bedding.biscuits.in_tin == old @bed.bedding.biscuits.in_tin

  // The log gains just this turn, as it really ended.
  claim @log.size == old @log.size + 1 and @log[..old @log.size] == old @log
  claim @log.last() is some(last) and @is_shown_by(last)

  prove every who: Sleeper {
    if @absence(who) != :sofa and @has_given_up(who) { @is_losing_patience(who) }
  }

  @act(:ada)
  @act(:ben)
  @act(:dog)
  @eat_biscuit()
  prove every errand in old @plan.errands {
    @plan.errands.has(errand) or @absence(errand.who) == :errand(errand.chore, errand.chore.turns)
  }

  @bed.mattress.settle(@bed.bodies, @bed.bedding)
  @bed.bedding.cool_bottle()
  @drift(:ada)
  @drift(:ben)
  @drift(:dog)
  @make_noise()
  @tempt_dog()
  if @turn + 1 == turn_count { @bed.bedding.lose_biscuit() }
  @log.push(@snapshot())
  @turn += 1
}
