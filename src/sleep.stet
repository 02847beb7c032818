// How deeply one sleeper sleeps, and what makes them stir.
import ./comfort { Feeling }
import ./poses { Sleeper }

pub table Stage | title: Str {
  awake         | "awake"
  light         | "lightly asleep"
  sound         | "sound asleep"
  deep          | "deep asleep"
}

// Whether a sleeper looks for a better pose.
pub table is_restless(stage: Stage, is_cold: Bool, is_cramped: Bool) -> Bool {
  :deep  | _     | _     => false
  :sound | false | false => false
  _      | _     | _     => true
}

pub type Depth = Int where 0 <= it <= 100

pub table stage_at(depth: Depth) -> Stage {
  0..=19  => :awake
  20..=49 => :light
  50..=74 => :sound
  else    => :deep
}

const dozing = 35
const max_sinking = 18
const max_surfacing = 22
const max_stiffness = 24
const deepest = 100

// It takes an hour to sleep off a biscuit.
const biscuit_turns = 6

pub type Sleep {
  pub readonly depth: Depth = 0,
  pub readonly stiffness: Size = 0,    // how much they'd like a change of pose
  pub readonly turns_awake: Size = 0,  // that count toward going to the sofa
  pub readonly turns_full: Size = 0,   // until a biscuit is slept off
}
  // Whoever is sleeping off a biscuit is as deep asleep as anyone can be.
  claim @turns_full == 0 or @depth == 100

// The dog is asleep before the light is out.
pub fn Sleep.new(who: Sleeper) -> Sleep {
  Sleep { depth: if who is :dog { 80 } else { 0 } }
}

pub fn Sleep.stage(self) -> Stage { stage_at(@depth) }

// The depth that an undisturbed sleeper heads for in each turn of a cycle. A person's cycle takes
// about an hour and a half, and the dog's is shorter.
table cycle(who: Sleeper) -> List<Int> {
  :ada => [45, 65, 85, 95, 90, 75, 60, 45, 40]
  :ben => [55, 80, 100, 100, 100, 85, 70, 55, 45, 45]
  :dog => [90, 90, 85, 60, 40, 35, 60]
}

pub fn natural_depth(who: Sleeper, turn: Size) -> Int {
  depths = cycle(who)
  depths[turn % depths.size] - turn / 6  // Sleep gets lighter toward morning.
}

// How much lighter this feeling makes someone's sleep.
pub fn unrest(who: Sleeper, feeling: Feeling) -> Int {
  if who is :dog {
    return if feeling.is_cold() { 10 } else { 0 }
  }

  chill = if feeling.is_cold() { 15 } else { 0 }
  neck_ache = if feeling.has_pillow { 0 } else { 20 }
  feeling.warmth_discomfort() + chill + 3 * feeling.crowding + neck_ache
}

// Cold, heat, crowding and a missing pillow each make a person's sleep lighter.
pub proof fn relief_deepens_sleep(who: Sleeper, better: Feeling, worse: Feeling) {
  require who is not :dog, comfort.is_no_worse(better, worse)

  claim unrest(who, better) <= unrest(who, worse)
  claim if comfort.gives_relief(better, worse) { unrest(who, better) < unrest(who, worse) }
}

// Lets one turn pass, in which sleep moves part of the way to `target`.
pub fn Sleep.drift(edit self, target: Int) {
  if @turns_full > 0 { @turns_full -= 1 }
  if @turns_full == 0 {
    @depth = target.clamp(@depth - max_surfacing, @depth + max_sinking).clamp(0, deepest)
  }

  @stiffness = min(@stiffness + 3, max_stiffness)
  if @stage() is :awake { @turns_awake += 1 }
}

pub fn Sleep.get_up(edit self) { (@depth, @stiffness, @turns_full) = (0, 0, 0) }

pub fn Sleep.roll_over(edit self) { @stiffness = 0 }

pub fn Sleep.set_turns_awake(edit self, turns: Size) { @turns_awake = turns }

// The hour begins when the present turn ends.
pub fn Sleep.eat_biscuit(edit self) { (@depth, @turns_full) = (deepest, 1 + biscuit_turns) }

// A noise brings sleep up to a light doze at once.
pub fn Sleep.startle(edit self) { (@depth, @turns_full) = (min(@depth, dozing), 0) }

// So does a biscuit or a warm place coming free, except for someone who is sleeping one off.
pub fn Sleep.tempt(edit self) {
  if @turns_full == 0 { @startle() }
}
