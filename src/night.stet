// One night, from lights out to the alarm. This is the only module that moves a sleeper.
part night/moves, night/sleeping, night/absences, night/log
part night/errands, night/sofa, night/calls, night/biscuits

import ./bedding { Bedding, Placement, Thing, Upset }
import ./bodies { Bodies }
import ./comfort { Feeling, Senses, Surroundings }
import ./grid { Cell }
import ./memory { Memory }
import ./plan { Chore, Errand, Noise, Plan }
import ./poses { Pose, Posture, Sleeper }
import ./sleep { Sleep, Stage }
import ./warmth { Mattress }

// A night runs from 23:00 to 07:00, in turns of ten minutes.
pub const turn_count = 48
pub const turn_minutes = 10

pub type Turn = Int where 0 <= it <= turn_count

pub type Event =
  | rolled(Sleeper, from: Pose, to: Pose)
  | upset(Sleeper, Upset)
  | began_absence(Sleeper, Absence)
  | came_back(Sleeper)
  | noise(Noise)
  | ate_biscuit

pub type Night {
  pub readonly turn: Turn = 0,
  pub readonly bed: Surroundings,
  plan: Plan,  // An errand is removed when it's begun or forgotten.
  sleeps: [Sleep; 3],
  absences: [Absence?; 3] = [none; 3],
  calls: [Call; 3] = [Call.unused; 3],
  pub readonly events: List<(Turn, Event)> = [],
  pub readonly log: List<Snapshot> = [],
}
  // The dog is always in bed.
  claim @bed.bodies.posture(:dog) is not none
  // Whoever is out of bed has a reason, and nobody else has one.
  claim every who: Sleeper {
    (@bed.bodies.posture(who) is none) == (@absences[Int(who)] is not none)
  }
  // Whoever is out of bed is awake.
  claim every who: Sleeper {
    if @absences[Int(who)] is not none { @sleeps[Int(who)].stage() is :awake }
  }
  // Nobody puts up with more than two hours, or drops off once those are up.
  claim every who: Sleeper {
    if who is not :dog and @absences[Int(who)] != :sofa and @minutes_lost(who) >= 120 {
      @minutes_lost(who) == 120 and @is_losing_sleep(who)
    }
  }
  // Whoever has just been called is waiting, and has an hour's patience left.
  claim every who: Sleeper {
    if @is_just_called(who) { @absence(who) == :waiting and @minutes_lost(who) == 60 }
  }
  // The log has an entry for each turn that has passed.
  claim @log.size == @turn
  // The dog forgets nothing during the night.
  claim every method { @bed.memory == old @bed.memory }
  // No biscuit appears or vanishes.
  claim every method {
    @bed.bedding.biscuit_total() == (old @bed.bedding).biscuit_total()
  }
  // Only a call gets anyone off the sofa, or changes when an errand is due.
  claim every method { @follows(old self) }

pub fn Night.new(
  plan: Plan,
  memory: Memory = Memory.blank(),
  biscuits: Size = bedding.biscuits_per_night,
) -> Night {
  claim result.turn == 0 and result.bed.memory == memory
  claim result.bed.bedding.biscuits.in_tin == biscuits
  claim result.bed.bedding.biscuit_total() == biscuits
  claim every who: Sleeper {
    result.absence(who) is none and result.minutes_lost(who) == 0 and not result.was_called(who)
  }

  sleepers = Bodies.at_bedtime()
  bed = Surroundings {
    bodies: sleepers,
    bedding: Bedding.at_bedtime(biscuits),
    mattress: Mattress.under(sleepers),
    weather: plan.weather,
    memory,
  }

  Night { bed, plan, sleeps: [Sleep.new(:ada), Sleep.new(:ben), Sleep.new(:dog)] }
}

pub fn Night.is_over(self) -> Bool { @turn == turn_count }

pub fn Night.posture(self, who: Sleeper) -> Posture? { @bed.bodies.posture(who) }

pub fn Night.stage(self, who: Sleeper) -> Stage { @sleeps[Int(who)].stage() }

fn Night.senses(self, who: Sleeper) -> Senses {
  claim result.who == who and result.stiffness == @sleeps[Int(who)].stiffness
  claim result.describes(@bed)

  Senses.new(who, @sleeps[Int(who)].stiffness, @bed)
}

pub fn Night.feeling(self, who: Sleeper) -> Feeling? {
  claim match @posture(who) {
    some(posture) => result is some(feeling)
      and feeling.is_cold() == @bed.is_cold(posture)
      and feeling.is_cramped() == @bed.is_cramped(who, posture)
    none => result is none
  }

  (posture, senses) = (try @posture(who), @senses(who))
  proof comfort.feeling_is_true(senses, @bed, posture)
  senses.feeling(posture)
}

spec fn Night.differs_only_in_bedding(self, other: Night) -> Bool {
  @bed == Surroundings { ..other.bed, bedding: @bed.bedding }
    and (@turn, @plan, @sleeps, @absences, @calls, @log)
      == (other.turn, other.plan, other.sleeps, other.absences, other.calls, other.log)
}

// Puts a thing down, and tucks it in if it's a blanket.
pub fn Night.place(edit self, thing: Thing, to: Placement) {
  claim @differs_only_in_bedding(old self) and @sleeps_on_from(old self)

  @bed.bedding.place(thing, to, @bed.bodies)
}

pub fn Night.refill_bottle(edit self) {
  claim @differs_only_in_bedding(old self) and @sleeps_on_from(old self)

  @bed.bedding.refill_bottle(@bed.bodies)
}

// Lets ten minutes pass. The sleepers move one after another, so each sees where the last one went.
// Each rule that it claims by name is spelled out in that rule's file in night/.
pub fn Night.pass_turn(edit self) {
  require not @is_over()

  claim @turn == old @turn + 1
  claim @logged_turn(old self)

  // Everyone gets one chance to move, and moves at no other time: Ada, then Ben, then the dog.
  claim Night.act.calls.size == 3
    and Night.act(_, :ada) returned _
    and Night.act(_, :ben) returned _
    and Night.act(_, :dog) returned _
  claim before Night.act(_, who) {
    match who {
      :ada => true
      :ben => Night.act(_, :ada) returned _
      :dog => Night.act(_, :ben) returned _
    }
  }

  claim never uses Bodies.lay except [Night.act]
  claim never uses Bodies.get_up except [Night.act]

  // Moves
  claim @kept_deep_sleepers_still(old self)
  claim @moved_heads_a_cell_at_most(old self)
  claim @posture(:dog) is not none

  // Errands
  claim @began_only_due_errands(old self)
  claim @kept_errands_coming(old self)

  // The sofa, and calls
  claim @counted_time_lost(old self)
  claim @sent_to_sofa_after_two_hours(old self)
  claim @sent_to_sofa_only_after_warning(old self)
  claim @answered_calls(old self)

  // Biscuits
  claim @fed_dog_only_within_reach(old self)
  claim @left_no_biscuit_within_reach(old self)
  claim @timed_sleeping_it_off(old self)
  claim @sleeps_on_from(old self)
  claim @stirred_dog_for_noise_or_biscuit(old self)
  claim if @is_over() { @bed.bedding.biscuit() is none }
  claim @bed.bedding.biscuits.in_tin == old @bed.bedding.biscuits.in_tin

  prove every who: Sleeper {
    if @absence(who) != :sofa and @has_given_up(who) { @is_losing_patience(who) }
  }

  @act(:ada)
  @act(:ben)
  @act(:dog)
  @eat_biscuit()
  prove every errand in old @plan.errands {
    @plan.errands.has(errand) or @absence(errand.who) == :errand(errand.chore, errand.chore.turns)
  }

  @bed.mattress.settle(@bed.bodies, @bed.bedding)
  @bed.bedding.cool_bottle()

  @drift(:ada)
  @drift(:ben)
  @drift(:dog)
  @make_noise()
  @tempt_dog()

  if @turn + 1 == turn_count { @bed.bedding.lose_biscuit() }
  @log.push(@snapshot())
  @turn += 1
}
