// One night, from lights out to the alarm. This is the only module that moves a sleeper.
import ./bedding { Bedding, Placement, Thing, Upset }
import ./bodies { Bodies }
import ./comfort { Feeling, Senses, Surroundings }
import ./grid { Cell }
import ./memory { Memory }
import ./plan { Chore, Errand, Noise, Plan }
import ./poses { Pose, Posture, Sleeper }
import ./sleep { Sleep, Stage }
import ./warmth { Mattress }

// A night runs from 23:00 to 07:00, in turns of ten minutes.
pub const turn_count = 48
pub const turn_minutes = 10

pub type Turn = Int where 0 <= it <= turn_count

// Someone gives up after two hours in all of lying awake, or of standing with no room to get in.
const patience = 12

// Someone who is called back from the sofa is only half won over, and counts an hour as lost.
const grudge = 6

// How many turns ahead the player is told that someone will get up.
const fair_warning = 3

// Why someone is out of bed. They're `called` from the sofa only until their next chance to move.
pub type Absence = errand(Chore, turns_left: Size) | shut_out | sofa | called

pub type CallRefusal = not_on_sofa | called_before

pub type Event =
  | rolled(Sleeper, from: Pose, to: Pose)
  | upset(Sleeper, Upset)
  | left(Sleeper, Absence)
  | came_back(Sleeper)
  | noise(Noise)
  | ate_biscuit

// How things stood at the end of a turn.
pub data Snapshot { bodies: Bodies, stages: [Stage; 3], is_dog_cold: Bool = false }

// This is none for someone who was out of bed.
pub fn Snapshot.stage(self, who: Sleeper) -> Stage? {
  if @bodies.posture(who) is none { none } else { @stages[Int(who)] }
}

pub type Night {
  pub readonly turn: Turn = 0,
  pub readonly bed: Surroundings,
  plan: Plan,  // An errand is removed when it's begun or forgotten.
  sleeps: [Sleep; 3],
  absences: [Absence?; 3] = [none; 3],
  was_called: [Bool; 3] = [false; 3],
  pub readonly events: List<(Turn, Event)> = [],
  pub readonly log: List<Snapshot> = [],
}
  // The dog is always in bed.
  claim @bed.bodies.posture(:dog) is not none
  // Whoever is out of bed has a reason, and nobody else has one.
  claim every who: Sleeper {
    (@bed.bodies.posture(who) is none) == (@absences[Int(who)] is not none)
  }
  // Whoever is out of bed is awake.
  claim every who: Sleeper {
    if @absences[Int(who)] is not none { @sleeps[Int(who)].stage() is :awake }
  }
  // Nobody puts up with more than two hours, or drops off once those are up.
  claim every who: Sleeper {
    if who is not :dog and @absences[Int(who)] != :sofa and @minutes_lost(who) >= 120 {
      @minutes_lost(who) == 120 and @is_losing_sleep(who)
    }
  }
  // Whoever has just been called has an hour's patience left.
  claim every who: Sleeper {
    if @absences[Int(who)] == :called { @minutes_lost(who) == 60 }
  }
  // The log has an entry for each turn that has passed.
  claim @log.size == @turn
  // The dog forgets nothing during the night.
  claim every method { @bed.memory == old @bed.memory }
  // No biscuit appears or vanishes.
  claim every method {
    @bed.bedding.biscuit_total() == (old @bed.bedding).biscuit_total()
  }
  claim every method { @follows(old self) }

// As a night goes on, only someone's one call gets them off the sofa or changes when an errand of
// theirs is due, and it leaves none due within half an hour.
spec fn Night.follows(self, earlier: Night) -> Bool {
  earlier.turn <= @turn
    and (every errand in @plan.errands {
      if @was_called_since(earlier, errand.who) {
        (errand.due - earlier.turn) * turn_minutes > 30
      } else {
        earlier.plan.errands.has(errand)
      }
    })
    and (every who: Sleeper {
      if earlier.was_called[Int(who)] { @was_called[Int(who)] }
    })
    and every who: Sleeper {
      if earlier.absence(who) == :sofa { @absence(who) == :sofa or @was_called_since(earlier, who) }
    }
}

spec fn Night.was_called_since(self, earlier: Night, who: Sleeper) -> Bool {
  @was_called[Int(who)] and not earlier.was_called[Int(who)]
}

pub fn Night.new(
  plan: Plan,
  memory: Memory = Memory.blank(),
  biscuits: Size = bedding.biscuits_per_night,
) -> Night {
  claim result.turn == 0 and result.bed.memory == memory
  claim result.bed.bedding.biscuits.in_tin == biscuits
  claim result.bed.bedding.biscuit_total() == biscuits
  claim every who: Sleeper {
    result.absence(who) is none
      and result.minutes_lost(who) == 0
      and not result.was_called[Int(who)]
  }

  sleepers = Bodies.at_bedtime()
  bed = Surroundings {
    bodies: sleepers,
    bedding: Bedding.at_bedtime(biscuits),
    mattress: Mattress.under(sleepers),
    weather: plan.weather,
    memory,
  }

  Night { bed, plan, sleeps: [Sleep.new(:ada), Sleep.new(:ben), Sleep.new(:dog)] }
}

pub fn Night.is_over(self) -> Bool { @turn == turn_count }

pub fn Night.posture(self, who: Sleeper) -> Posture? { @bed.bodies.posture(who) }

pub fn Night.stage(self, who: Sleeper) -> Stage { @sleeps[Int(who)].stage() }

pub fn Night.absence(self, who: Sleeper) -> Absence? { @absences[Int(who)] }

pub fn Night.biscuits_eaten(self) -> Size { @bed.bedding.biscuits.eaten }

// How many more turns the dog will spend sleeping off a biscuit, if there's no noise.
pub fn Night.turns_full(self) -> Size { @sleeps[Int(Sleeper.dog)].turns_full }

// All that someone will soon have to get up for. Someone on the sofa runs no errands.
pub fn Night.coming_chores(self, who: Sleeper) -> List<Chore> {
  claim every chore: Chore {
    result.has(chore)
      == (@absence(who) != :sofa and any errand in @plan.errands {
        errand.who == who and errand.chore == chore and (errand.due - @turn) * turn_minutes <= 30
      })
  }

  if @absence(who) == :sofa { return [] }
  coming = @plan.errands.filter(errand => errand.who == who and errand.due <= @turn + fair_warning)
  coming.map(errand => errand.chore)
}

// Whether no errand is due so soon after lights out that its warning would be cut short.
pub spec fn Night.has_time_to_warn(self) -> Bool {
  every errand in @plan.errands { errand.due * turn_minutes >= 30 }
}

// An errand that's due has been listed for a whole half hour. `states` has the night as it began,
// and as it was after each turn or job.
pub proof fn due_errand_was_listed(states: [Night], now: Size, who: Sleeper, chore: Chore) {
  require now < states.size, states[0].has_time_to_warn()
  require every at in 1..states.size { states[at].follows(states[at - 1]) }
  require states[now].is_due(who, chore), states[now].absence(who) is none

  claim states[now].turn * turn_minutes >= 30
  claim every then in 0..now + 1 {
    if (states[now].turn - states[then].turn) * turn_minutes <= 30 {
      states[then].coming_chores(who).has(chore)
    }
  }

  follows_all_earlier(states, now)
}

// Someone who has left the sofa and gone back to it stays there. `states` is as above.
pub proof fn nobody_leaves_the_sofa_twice(
  states: [Night],
  who: Sleeper,
  first: Size,
  away: Size,
  second: Size,
  now: Size,
) {
  require first < away < second <= now < states.size
  require every at in 1..states.size { states[at].follows(states[at - 1]) }
  require states[first].absence(who) == :sofa, states[away].absence(who) != :sofa
  require states[second].absence(who) == :sofa

  claim states[now].absence(who) == :sofa

  follows_all_earlier(states, away)
  follows_all_earlier(states, second)
  follows_all_earlier(states, now)
}

proof fn follows_all_earlier(states: [Night], now: Size) {
  require now < states.size
  require every at in 1..states.size { states[at].follows(states[at - 1]) }

  claim every then in 0..now + 1 { states[now].follows(states[then]) }

  if now > 0 { follows_all_earlier(states, now - 1) }
}

// Whether the night has come from `earlier` by one job or one turn, as far as a full dog goes.
spec fn Night.sleeps_on_from(self, earlier: Night) -> Bool {
  @plan.noise == earlier.plan.noise
    and earlier.turn <= @turn <= earlier.turn + 1
    and (@turn > earlier.turn
      or (@posture(:dog), @turns_full()) == (earlier.posture(:dog), earlier.turns_full()))
    and if earlier.turns_full() > 0 and @turn > earlier.turn and not @has_noise_in(earlier.turn) {
      @posture(:dog) == earlier.posture(:dog)
        and @turn + @turns_full() == earlier.turn + earlier.turns_full()
    }
}

// Once the dog has eaten, it lies still for an hour unless there's a noise. `states` has the night
// as the turn in which it ate left it, and as it was after each later turn or job.
pub proof fn fed_dog_lies_still(states: [Night], now: Size) {
  require now < states.size, states[0].turns_full() == 6
  require every at in 1..states.size { states[at].sleeps_on_from(states[at - 1]) }
  require (states[now].turn - states[0].turn) * turn_minutes <= 60
  require every turn in states[0].turn..states[now].turn { not states[now].has_noise_in(turn) }

  claim states[now].posture(:dog) == states[0].posture(:dog)
  claim states[now].turn + states[now].turns_full() == states[0].turn + 6

  if now > 0 { fed_dog_lies_still(states, now - 1) }
}

// Whether someone is waiting for room, or lying awake.
spec fn Night.is_losing_sleep(self, who: Sleeper) -> Bool {
  match @absences[Int(who)] {
    some(why) => why is :shut_out
    none => @sleeps[Int(who)].stage() is :awake
  }
}

// How long they've spent that way tonight.
spec fn Night.minutes_lost(self, who: Sleeper) -> Int {
  @sleeps[Int(who)].turns_awake * turn_minutes
}

// Whether the sofa warning applies. Someone who is shut out or on an errand counts as awake.
pub fn Night.is_losing_patience(self, who: Sleeper) -> Bool {
  claim result
    == (who is :ada | :ben
      and @absence(who) != :sofa
      and (@posture(who) is none or @stage(who) is :awake | :light)
      and @minutes_lost(who) >= 90)

  if who is :dog or @absence(who) == :sofa { return false }
  is_nearly_out = @sleeps[Int(who)].turns_awake + fair_warning >= patience
  @stage(who) is :light | :awake and is_nearly_out
}

fn Night.senses(self, who: Sleeper) -> Senses {
  claim result.who == who and result.stiffness == @sleeps[Int(who)].stiffness
  claim result.describes(@bed)

  Senses.new(who, @sleeps[Int(who)].stiffness, @bed)
}

pub fn Night.feeling(self, who: Sleeper) -> Feeling? {
  claim match @posture(who) {
    some(posture) => result is some(feeling)
      and feeling.is_cold() == @bed.is_cold(posture)
      and feeling.is_cramped() == @bed.is_cramped(who, posture)
    none => result is none
  }

  (posture, senses) = (try @posture(who), @senses(who))
  proof comfort.feeling_is_true(senses, @bed, posture)
  senses.feeling(posture)
}

spec fn Night.differs_only_in_bedding(self, other: Night) -> Bool {
  @bed == Surroundings { ..other.bed, bedding: @bed.bedding }
    and (@turn, @plan, @sleeps, @absences, @was_called, @log)
      == (other.turn, other.plan, other.sleeps, other.absences, other.was_called, other.log)
}

// Puts a thing down, and tucks it in if it's a blanket.
pub fn Night.place(edit self, thing: Thing, to: Placement) {
  claim @differs_only_in_bedding(old self) and @sleeps_on_from(old self)

  @bed.bedding.place(thing, to, @bed.bodies)
}

pub fn Night.refill_bottle(edit self) {
  claim @differs_only_in_bedding(old self) and @sleeps_on_from(old self)

  @bed.bedding.refill_bottle(@bed.bodies)
}

// Gets someone off the sofa. They'll try to climb in at their next chance to move.
pub fn Night.call_back(edit self, who: Sleeper) {
  // It works just once a night, and only on the sofa. A refused call changes nothing.
  claim succeeds == ((old self).absence(who) == :sofa and not (old @was_called)[Int(who)])
  claim if fails { self == old self }

  // They're only half won over.
  claim if succeeds {
    @absence(who) == :called and @was_called[Int(who)] and @minutes_lost(who) == 60
  }

  // They forget just the errands that are due. The rest are only put off for a full warning.
  claim if succeeds {
    every errand in old @plan.errands {
      if errand.who == who and errand.due > @turn {
        any kept in @plan.errands { @is_kept_as(errand, kept) }
      }
    }
  }

  claim if succeeds {
    every kept in @plan.errands {
      if kept.who == who {
        any errand in old @plan.errands { errand.due > @turn and @is_kept_as(errand, kept) }
      }
    }
  }

  // The call itself stirs nobody else, and leaves their night as it was.
  claim @bed == old @bed and @turn == old @turn and @log == old @log and @sleeps_on_from(old self)
  claim every other: Sleeper {
    if other != who {
      @sleeps[Int(other)] == (old @sleeps)[Int(other)]
        and @absence(other) == (old self).absence(other)
        and not @was_called_since(old self, other)
    }
  }

  claim every errand: Errand {
    if errand.who != who { @plan.errands.has(errand) == (old @plan.errands).has(errand) }
  }

  if @absence(who) != :sofa { fail CallRefusal.not_on_sofa }
  if @was_called[Int(who)] { fail CallRefusal.called_before }

  @was_called[Int(who)] = true
  @absences[Int(who)] = :called
  @sleeps[Int(who)].set_turns_awake(grudge)
  @plan.forget_due(who, @turn)

  // The sofa shows no warnings, so their half hour of warning can only start on the next screen.
  @plan.put_off(who, @turn + 1 + fair_warning)
}

// Whether `kept` is the same errand, due when it was or in 40 minutes, whichever is later.
spec fn Night.is_kept_as(self, errand: Errand, kept: Errand) -> Bool {
  kept.who == errand.who and kept.chore == errand.chore and kept.due == max(errand.due, @turn + 4)
}

// Lets ten minutes pass. The sleepers move one after another, so each sees where the last one went.
pub fn Night.pass_turn(edit self) {
  require not @is_over()

  // Deep sleepers stay put.
  claim every who: Sleeper {
    if (old self).posture(who) is some(from) and (old self).stage(who) is :deep {
      @posture(who) == from
    }
  }

  // Everyone gets one chance to move.
  claim Night.act.calls.size == 3
    and Night.act(_, :ada) returned _
    and Night.act(_, :ben) returned _
    and Night.act(_, :dog) returned _

  // Ada moves first, then Ben, then the dog.
  claim before Night.act(_, who) {
    match who {
      :ada => true
      :ben => Night.act(_, :ada) returned _
      :dog => Night.act(_, :ben) returned _
    }
  }

  // Nobody moves except at their own chance.
  claim never uses Bodies.lay except [Night.act]
  claim never uses Bodies.get_up except [Night.act]

  // Nobody leaps across the bed.
  claim every who: Sleeper {
    if (old self).posture(who) is some(from) and @posture(who) is some(to) {
      from.head.steps_to(to.head) <= 1
    }
  }

  // The dog never leaves the bed.
  claim @posture(:dog) is not none

  // Nobody gets up for an errand that wasn't coming, or before it's due.
  claim every who: Sleeper {
    if (old self).absence(who) is none and @absence(who) is some(:errand(chore, _)) {
      (old self).coming_chores(who).has(chore) and (old self).is_due(who, chore)
    }
  }

  // An errand goes on coming until they get up for it, or go to the sofa.
  claim every who: Sleeper, chore: Chore {
    if (old self).coming_chores(who).has(chore) and not @coming_chores(who).has(chore) {
      @absence(who) == :errand(chore, chore.turns) or @absence(who) == :sofa
    }
  }

  // A turn that ends with someone waiting or lying awake costs them ten minutes. No other does.
  claim every who: Sleeper {
    if @absence(who) != :sofa {
      @minutes_lost(who)
        == (old self).minutes_lost(who) + (if @is_losing_sleep(who) { 10 } else { 0 })
    }
  }

  // A person goes to the sofa as soon as they've lost two hours, and never before. They stay there.
  claim every who: Sleeper { (@absence(who) == :sofa) == (old self).has_given_up(who) }

  // Nobody goes to the sofa unless the sofa warning applies, whether they were in bed or not.
  claim every who: Sleeper {
    if (old self).absence(who) != :sofa and @absence(who) == :sofa {
      (old self).is_losing_patience(who)
    }
  }

  // Whoever has been called climbs in or is shut out, and a turn calls nobody.
  claim every who: Sleeper {
    if (old self).absence(who) == :called { @absence(who) is none | some(:shut_out) }
  }

  claim @was_called == old @was_called

  claim @turn == old @turn + 1

  // The dog eats a biscuit only if it ends its move beside one, and didn't begin the turn deep
  // asleep. Then it never leaves one on the bed.
  claim if @biscuits_eaten() != (old self).biscuits_eaten() {
    @biscuits_eaten() == (old self).biscuits_eaten() + 1
      and (old self).stage(:dog) is not :deep
      and (old @bed.bedding).biscuit() is some(cell)
      and @is_dogs_head_beside(cell)
  }

  claim if @bed.bedding.biscuit() is some(cell) {
    (old @bed.bedding).biscuit() == cell
      and ((old self).stage(:dog) is :deep or not @is_dogs_head_beside(cell))
  }

  // Eating starts an hour of sleeping it off, which only a noise cuts short.
  claim @turns_full()
    == if @has_noise_in(old @turn) {
      0
    } else if @biscuits_eaten() > (old self).biscuits_eaten() {
      6
    } else {
      max((old self).turns_full() - 1, 0)
    }

  claim @sleeps_on_from(old self)

  // A noise leaves the dog no more than dozing. So does a biscuit on the bed, unless it's full.
  claim if @has_noise_in(old @turn) or (@bed.bedding.biscuit() is not none and @turns_full() == 0) {
    @stage(:dog) is :light | :awake
  }

  // A biscuit that's still there at 07:00 is lost, and the tin is never touched.
  claim if @is_over() { @bed.bedding.biscuit() is none }
  claim @bed.bedding.biscuits.in_tin == old @bed.bedding.biscuits.in_tin

  // The log gains just this turn, as it really ended.
  claim @log.size == old @log.size + 1 and @log[..old @log.size] == old @log
  claim @log.last() is some(last) and @is_shown_by(last)

  prove every who: Sleeper {
    if @absence(who) != :sofa and @has_given_up(who) { @is_losing_patience(who) }
  }

  @act(:ada)
  @act(:ben)
  @act(:dog)
  @eat_biscuit()
  prove every errand in old @plan.errands {
    @plan.errands.has(errand) or @absence(errand.who) == :errand(errand.chore, errand.chore.turns)
  }

  @bed.mattress.settle(@bed.bodies, @bed.bedding)
  @bed.bedding.cool_bottle()
  @drift(:ada)
  @drift(:ben)
  @drift(:dog)
  @startle()
  if @turn + 1 == turn_count { @bed.bedding.lose_biscuit() }
  @log.push(@snapshot())
  @turn += 1
}

spec fn Night.has_noise_in(self, turn: Int) -> Bool { @plan.noise is some((at, _)) and at == turn }

spec fn Night.is_shown_by(self, entry: Snapshot) -> Bool {
  entry.bodies == @bed.bodies
    and entry.is_dog_cold == (@posture(:dog) is some(posture) and @bed.is_cold(posture))
    and every who: Sleeper { entry.stages[Int(who)] == @stage(who) }
}

fn Night.snapshot(self) -> Snapshot {
  claim @is_shown_by(result)

  Snapshot {
    bodies: @bed.bodies,
    stages: [@stage(:ada), @stage(:ben), @stage(:dog)],
    is_dog_cold: @feeling(:dog) is some(feeling) and feeling.is_cold(),
  }
}

// Where the dog lay, in each turn that it slept well and wasn't cold.
pub fn Night.naps(self) -> List<Posture> {
  claim every posture: Posture {
    result.has(posture) == any then in @log {
      then.bodies.posture(:dog) == posture
        and then.stages[Int(Sleeper.dog)] is :sound | :deep
        and not then.is_dog_cold
    }
  }

  good = @log.filter(then => then.stage(:dog) is some(:sound | :deep) and not then.is_dog_cold)
  good.filter_map(then => then.bodies.posture(:dog))
}

// The spec's words for who rolls over. Someone who is awake does too.
spec fn Night.should_roll(self, who: Sleeper, from: Posture) -> Bool {
  @stage(who) is not :deep
    and (@bed.is_cold(from) or @bed.is_cramped(who, from) or @stage(who) is :light | :awake)
}

spec fn Night.is_best_move(self, who: Sleeper, to: Posture) -> Bool {
  @bed.bodies.is_one_move(who, to) and every other: Posture {
    if @bed.bodies.is_one_move(who, other) {
      @senses(who).comfort(other) <= @senses(who).comfort(to)
    }
  }
}

spec fn Night.is_due(self, who: Sleeper, chore: Chore) -> Bool {
  any errand in @plan.errands {
    errand.who == who and errand.chore == chore and errand.due <= @turn
  }
}

spec fn Night.has_given_up(self, who: Sleeper) -> Bool {
  @absence(who) == :sofa or (who is not :dog and @minutes_lost(who) >= 120)
}

fn Night.act(edit self, who: Sleeper) {
  // A sleeper who stays in bed takes the best move if they should roll, and otherwise lies still.
  claim if (old self).posture(who) is some(from) and @posture(who) is some(to) {
    if (old self).should_roll(who, from) { (old self).is_best_move(who, to) } else { to == from }
  }

  // Turning over on the very same cells is no roll. It makes no news, is no relief from stiffness
  // and upsets no bedding.
  claim if (old self).posture(who) is some(from) and @posture(who) is some(to) {
    if to.lies_just_like(from) { self == old self }
  }

  // The dog never leaves the bed, and nor does a deep sleeper.
  claim if (old self).posture(who) is not none and @posture(who) is none {
    who is not :dog and (old self).stage(who) is not :deep
  }

  // Someone who gets back in takes the best place that's left.
  claim if (old self).posture(who) is none and @posture(who) is some(to) {
    (old self).is_best_move(who, to)
  }

  // Nobody is left waiting who had room at the head of either side.
  claim if @absence(who) == :shut_out {
    every posture: Posture {
      if posture.head.y <= 1 and (posture.head.x <= 3 or posture.head.x >= 7) {
        not (old @bed.bodies).has_room(who, posture)
      }
    }
  }

  // However someone comes to lie in a new way, they aren't stiff from it yet. Lying still is no
  // relief.
  claim if @posture(who) is some(to) {
    @sleeps[Int(who)].stiffness
      == if (old self).posture(who) == to { (old @sleeps)[Int(who)].stiffness } else { 0 }
  }

  claim (@absence(who) == :sofa) == (old self).has_given_up(who)
  claim @absence(who) != :called
  claim @minutes_lost(who) == (old self).minutes_lost(who)

  // Someone only begins an errand from bed, and only one of their own that's due.
  claim if @absence(who) is some(:errand(chore, _)) {
    if (old self).absence(who) is some(why) {
      why is :errand(begun, _) and begun == chore
    } else {
      (old self).is_due(who, chore)
    }
  }

  // Only deep sleep keeps a person in bed once an errand is due.
  claim every chore: Chore {
    if who is not :dog and (old self).is_due(who, chore) and (old self).absence(who) is none {
      (@absence(who) is none) == ((old self).stage(who) is :deep)
    }
  }

  // Moving may knock the biscuit off, but nothing else happens to the biscuits or the full dog.
  claim @bed.bedding.biscuit() is none or @bed.bedding.biscuit() == (old @bed.bedding).biscuit()
  claim @biscuits_eaten() == (old self).biscuits_eaten()
  claim @turns_full() == (old self).turns_full() and @stage(:dog) == (old self).stage(:dog)

  // The plan loses only the errand that's begun.
  claim every errand in old @plan.errands {
    @plan.errands.has(errand)
      or (errand.who == who and @absence(who) == :errand(errand.chore, errand.chore.turns))
  }

  claim every other: Sleeper {
    if other != who {
      @posture(other) == (old self).posture(other)
        and @sleeps[Int(other)] == (old @sleeps)[Int(other)]
        and @absence(other) == (old self).absence(other)
    }
  }

  from = @posture(who) else return @come_back(who)
  if who is :dog or @stage(who) is :deep { return @stir(who, from) }

  if @is_out_of_patience(who) {
    @leave(who, :sofa)
  } else if @plan.errands.find_where(errand => errand.who == who and errand.due <= @turn)
      is some(at) {
    chore = @plan.errands.remove(at).chore
    @leave(who, :errand(chore, chore.turns))
  } else {
    @stir(who, from)
  }
}

fn Night.is_out_of_patience(self, who: Sleeper) -> Bool {
  @stage(who) is :awake and @sleeps[Int(who)].turns_awake >= patience
}

fn Night.leave(edit self, who: Sleeper, why: Absence) {
  proved require who is not :dog, why is not :called
  proved require (why is :sofa) == @has_given_up(who)

  @bed.bodies.get_up(who)
  @sleeps[Int(who)].get_up()
  @absences[Int(who)] = why
  @events.push((@turn, :left(who, why)))
}

fn Night.come_back(edit self, who: Sleeper) {
  claim if @posture(who) is not none { @sleeps[Int(who)].stiffness == 0 }
  claim (@absence(who) == :sofa) == (old self).has_given_up(who)

  match @absence(who) else panic("whoever is out of bed has a reason") {
    :sofa => return
    :errand(chore, turns_left) if turns_left > 1 => {
      @absences[Int(who)] = :errand(chore, turns_left - 1)
      return
    }
    :errand(_, _) | :shut_out | :called => {}
  }

  if @is_out_of_patience(who) {
    @leave(who, :sofa)
  } else if @senses(who).best_move(@bed.bodies, who) is some(to) {
    @bed.bodies.lay(who, to)
    @sleeps[Int(who)].roll_over()
    @absences[Int(who)] = none
    @events.push((@turn, :came_back(who)))
    @upset_bedding(who, to)
  } else if @absence(who) != :shut_out {
    @leave(who, :shut_out)
  }
}

fn Night.stir(edit self, who: Sleeper, from: Posture) {
  proved require @posture(who) == from

  claim @sleeps[Int(who)].stiffness
    == if @posture(who) == from { (old @sleeps)[Int(who)].stiffness } else { 0 }

  senses = @senses(who)
  feeling = senses.feeling(from)
  proof comfort.feeling_is_true(senses, @bed, from)
  if not sleep.is_restless(@stage(who), feeling.is_cold(), feeling.is_cramped()) { return }

  to = senses.best_move(@bed.bodies, who) else panic("staying put is always a move")
  if to == from { return }
  @bed.bodies.lay(who, to)
  @sleeps[Int(who)].roll_over()
  @events.push((@turn, :rolled(who, from.pose, to.pose)))
  @upset_bedding(who, to)
}

fn Night.upset_bedding(edit self, who: Sleeper, to: Posture) {
  claim @differs_only_in_bedding(old self)
  claim @bed.bedding.biscuit() is none or @bed.bedding.biscuit() == (old @bed.bedding).biscuit()

  for upset in @bed.bedding.disturb(to) { @events.push((@turn, :upset(who, upset))) }
}

// Whether the dog's head is on this cell, or on one of the eight around it.
spec fn Night.is_dogs_head_beside(self, cell: Cell) -> Bool {
  @posture(:dog) is some(dog) and -1 <= dog.head.x - cell.x <= 1 and -1 <= dog.head.y - cell.y <= 1
}

// The dog eats a biscuit that it can reach. Nothing has changed its sleep since the turn began.
fn Night.eat_biscuit(edit self) {
  claim if (old @bed.bedding).biscuit() is some(cell)
      and (old self).stage(:dog) is not :deep
      and @is_dogs_head_beside(cell) {
    @biscuits_eaten() == (old self).biscuits_eaten() + 1
      and @bed.bedding.biscuit() is none
      and @turns_full() == 7
  } else {
    self == old self
  }

  claim @minutes_lost(:dog) == (old self).minutes_lost(:dog)
  claim every who: Sleeper {
    if who is not :dog { @sleeps[Int(who)] == (old @sleeps)[Int(who)] }
  }

  cell = @bed.bedding.biscuit() else return
  dog = @posture(:dog) else panic("the dog is always in bed")
  if @stage(:dog) is :deep or dog.head.steps_to(cell) > 1 { return }
  @bed.bedding.eat_biscuit()
  @sleeps[Int(Sleeper.dog)].eat_biscuit()
  @events.push((@turn, :ate_biscuit))
}

fn Night.drift(edit self, who: Sleeper) {
  proved require if @has_given_up(who) { @absence(who) == :sofa }
  proved require @absence(who) != :called

  claim if @absence(who) != :sofa {
    @minutes_lost(who)
      == (old self).minutes_lost(who) + (if @is_losing_sleep(who) { 10 } else { 0 })
  }

  claim every other: Sleeper {
    if other != who { @sleeps[Int(other)] == (old @sleeps)[Int(other)] }
  }

  claim if who is :dog { @turns_full() == max((old self).turns_full() - 1, 0) }

  if @absence(who) is some(:errand(_, _)) { return }
  target = match @feeling(who) {
    some(feeling) => sleep.natural_depth(who, @turn) - sleep.unrest(who, feeling)
    none => 0
  }

  @sleeps[Int(who)].drift(target)
}

// A noise reaches everyone, and the dog can tell in its sleep when a place has come free or
// there's a biscuit on the bed.
fn Night.startle(edit self) {
  // It wakes nobody fully.
  claim every who: Sleeper {
    @minutes_lost(who) == (old self).minutes_lost(who)
      and @is_losing_sleep(who) == (old self).is_losing_sleep(who)
  }

  claim @turns_full() == if @has_noise_in(@turn) { 0 } else { (old self).turns_full() }
  claim if @has_noise_in(@turn) or (@bed.bedding.biscuit() is not none and @turns_full() == 0) {
    @stage(:dog) is :light | :awake
  }

  if @plan.noise is some((turn, noise)) and turn == @turn {
    @events.push((@turn, :noise(noise)))
    for edit sleeper in @sleeps { sleeper.startle() }
  }

  is_place_free = @absences.any(absence => absence is some(:errand(_, _)))
  if is_place_free or @bed.bedding.biscuit() is not none { @sleeps[Int(Sleeper.dog)].tempt() }
}
