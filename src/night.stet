// One night, from lights out to the alarm. This is the only module that moves a sleeper.
import ./bedding { Bedding, Placement, Thing, Upset }
import ./bodies { Bodies }
import ./comfort { Feeling, Senses, Surroundings }
import ./poses { Pose, Posture, Sleeper }
import ./sleep { Sleep, Stage }
import ./warmth { Mattress, Weather }

// A night runs from 23:00 to 07:00, in turns of ten minutes.
pub const turn_count = 48
pub const turn_minutes = 10

pub type Turn = Int where 0 <= it <= turn_count

pub type Event = rolled(Sleeper, from: Pose, to: Pose) | upset(Sleeper, Upset)

pub type Night {
  pub readonly turn: Turn = 0,
  pub readonly bed: Surroundings,
  sleeps: [Sleep; 3],
  pub readonly events: List<(Turn, Event)> = [],
}

pub fn Night.new(weather: Weather) -> Night {
  sleepers = Bodies.at_bedtime()
  bed = Surroundings {
    bodies: sleepers,
    bedding: Bedding.at_bedtime(),
    mattress: Mattress.under(sleepers),
    weather,
  }

  Night { bed, sleeps: [Sleep.new(:ada), Sleep.new(:ben), Sleep.new(:dog)] }
}

pub fn Night.is_over(self) -> Bool { @turn == turn_count }

pub fn Night.posture(self, who: Sleeper) -> Posture? { @bed.bodies.posture(who) }

pub fn Night.stage(self, who: Sleeper) -> Stage { @sleeps[Int(who)].stage() }

fn Night.senses(self, who: Sleeper) -> Senses { Senses.new(who, @sleeps[Int(who)].stiffness, @bed) }

pub fn Night.feeling(self, who: Sleeper) -> Feeling? { @senses(who).feeling(try @posture(who)) }

// Puts a thing down, and tucks it in if it's a blanket.
pub fn Night.place(edit self, thing: Thing, to: Placement) {
  claim @bed.bodies == old @bed.bodies

  @bed.bedding.place(thing, to, @bed.bodies)
}

pub fn Night.refill_bottle(edit self) {
  claim @bed.bodies == old @bed.bodies

  @bed.bedding.refill_bottle(@bed.bodies)
}

// Lets ten minutes pass. The sleepers move one after another, so each sees where the last one went.
pub fn Night.pass_turn(edit self) {
  require not @is_over()

  // Deep sleepers stay put.
  claim every who: Sleeper {
    if (old self).stage(who) is :deep { @posture(who) == (old self).posture(who) }
  }

  @stir(:ada)
  @stir(:ben)
  @stir(:dog)
  @bed.mattress.settle(@bed.bodies, @bed.bedding)
  @bed.bedding.cool_bottle()
  for who in Sleeper.all { @drift(who) }
  @turn += 1
}

// The spec's words for who rolls over. Someone who is awake does too.
spec fn Night.should_roll(self, who: Sleeper, from: Posture) -> Bool {
  feeling = @senses(who).feeling(from)
  @stage(who) is not :deep
    and (feeling.is_cold() or feeling.is_cramped() or @stage(who) is :light | :awake)
}

spec fn Night.is_best_move(self, who: Sleeper, to: Posture) -> Bool {
  @bed.bodies.is_one_move(who, to) and every other: Posture {
    if @bed.bodies.is_one_move(who, other) {
      @senses(who).comfort(other) <= @senses(who).comfort(to)
    }
  }
}

fn Night.stir(edit self, who: Sleeper) {
  claim if (old self).posture(who) is some(from) {
    if (old self).should_roll(who, from) {
      @posture(who) is some(to) and (old self).is_best_move(who, to)
    } else {
      @posture(who) == from
    }
  }

  claim every other: Sleeper {
    if other != who {
      @posture(other) == (old self).posture(other) and @stage(other) == (old self).stage(other)
    }
  }

  from = @posture(who) else return
  senses = @senses(who)
  feeling = senses.feeling(from)
  if not sleep.is_restless(@stage(who), feeling.is_cold(), feeling.is_cramped()) { return }

  to = senses.best_move(@bed.bodies, who) else panic("staying put is always a move")
  if to == from { return }
  @bed.bodies.lay(who, to)
  @sleeps[Int(who)].roll_over()
  @events.push((@turn, :rolled(who, from.pose, to.pose)))
  for upset in @bed.bedding.disturb(to) { @events.push((@turn, :upset(who, upset))) }
}

fn Night.drift(edit self, who: Sleeper) {
  feeling = @feeling(who) else return
  @sleeps[Int(who)].drift(sleep.natural_depth(who, @turn) - sleep.unrest(who, feeling))
}
