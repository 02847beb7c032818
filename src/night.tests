import ./testing/places { Column, Row, at, lay }

type Action = wait | place(Thing, x: Column, y: Row, is_turned: Bool) | refill

fn Night.try_action(edit self, action: Action) {
  match action {
    :wait => {}
    :place(thing, x, y, is_turned) => @place(thing, at(x, y, is_turned)) catch _ {}
    :refill => @refill_bottle() catch _ {}
  }
}

test "everyone sleeps deeply at some time, and everyone rolls over" {
  var night = Night.new(Plan { weather: :mild }), slept = Set<Sleeper>()
  while not night.is_over() {
    night.pass_turn()
    slept.extend(Sleeper.all.filter(who => night.stage(who) is :deep))
  }

  for who in Sleeper.all {
    expect slept.has(who)
    expect night.events.any(((_, event)) => event is :rolled(roller, _, _) and roller == who)
  }
}

test "a cold deep sleeper stays put, and curls up once the cold has lightened their sleep" {
  var night = Night.new(Plan { weather: :frosty })
  while night.stage(:ben) is not :deep { night.pass_turn() }
  before = night.posture(:ben)
  for blanket in [Thing.red_blanket, :blue_blanket] { night.place(blanket, at(0, 8)) }

  expect night.feeling(:ben) is some(feeling) and feeling.is_cold()
  while night.stage(:ben) is :deep {
    night.pass_turn()
    expect night.posture(:ben) == before
  }

  night.pass_turn()
  expect night.posture(:ben)?.pose == :boulder
}

test "whatever I do, nobody overlaps, jumps, rolls on the spot or moves in deep sleep" (
  seed: u32,
  nights_slept: u8,
  actions: List<Action>,
) {
  var night = Night.new(Plan.draw(seed, nights_slept))
  while not night.is_over() {
    before = copy night
    night.try_action(actions.get(night.turn) else :wait)
    night.pass_turn()

    if Sleeper.all.any(who => night.absence(who) is some(:errand(_, _))) {
      expect (night.stage(:dog) is :light | :awake) == (night.turns_full() == 0)
    }

    var taken = Set<Cell>()
    for who in Sleeper.all {
      if before.stage(who) is :deep { expect night.posture(who) == before.posture(who) }
      expect (night.posture(who) is none) == (night.absence(who) is not none)
      posture = night.posture(who) else continue
      if before.posture(who) is some(from) {
        expect from.head.steps_to(posture.head) <= 1
        has_rolled = night.events.any(((turn, event)) => {
          turn == before.turn and event is :rolled(roller, _, _) and roller == who
        })

        expect has_rolled == (Set.of(posture.cells()) != Set.of(from.cells()))
      }

      expect posture.cells().size == who.cell_count
      for cell in posture.cells() {
        expect cell.is_on_bed() and not taken.has(cell)
        taken.add(cell)
      }
    }
  }

  // Each person got up at least once.
  for who in [Sleeper.ada, :ben] { expect night.log.any(then => then.stage(who) is none) }
}

test "Ada moves first in each turn, then Ben, then the dog" {
  var night = Night.new(Plan { weather: :mild })
  night.sleeps[Int(Sleeper.dog)].startle()
  night.pass_turn()
  rollers = night.events.filter_map(((_, event)) => if event is :rolled(who, _, _) {
    some(who)
  } else {
    none
  })

  expect rollers == [:ada, :ben, :dog]
}

fn with_errand(chore: Chore, due: Int) -> Night {
  Night.new(Plan { weather: :mild, errands: [plan.Errand { who: :ben, chore, due }] })
}

fn Night.pass_turn_with_dog_still(edit self) {
  @sleeps[Int(Sleeper.dog)] = Sleep.new(:dog)
  @pass_turn()
}

test "an errand waits for deep sleep to end, and takes the time that its chore does" {
  var night = with_errand(:back_door, 5)
  for _ in 0..5 { night.pass_turn_with_dog_still() }
  expect night.stage(:ben) is :deep and night.coming_chores(:ben) == [:back_door]
  while night.stage(:ben) is :deep { night.pass_turn_with_dog_still() }
  for _ in 0..3 {
    night.pass_turn_with_dog_still()
    expect night.posture(:ben) is none
  }

  night.pass_turn_with_dog_still()
  expect night.posture(:ben) is not none and night.coming_chores(:ben).is_empty()
}

test "the dog wakes for the place that someone leaves, and moves into it" {
  var night = with_errand(:toast, 0)
  left = bodies.bedtime_posture(:ben).cells()
  expect night.stage(:dog) is :deep
  for _ in 0..4 { night.pass_turn() }
  expect left.count(cell => night.bed.bodies.covers(:dog, cell)) >= 3
}

// Ada could leave room on her side if she rolled.
fn Night.pass_turn_with_ada_and_dog_still(edit self) {
  @sleeps[Int(Sleeper.ada)] = Sleep.new(:dog)  // It begins the night deep asleep.
  @pass_turn_with_dog_still()
}

// Ben has just gone for water. The dog is lying across his side, and Ada fills hers.
fn with_ben_displaced() -> Night {
  var night = with_errand(:water, 0)
  night.pass_turn()
  sprawled = Posture { pose: :trestle, head: Cell { x: 6, y: 1 } }
  lay(edit night.bed.bodies, sprawled)
  night
}

test "someone who climbs in after a long wait doesn't roll straight out of that pose" {
  var night = with_ben_displaced()
  night.bed.weather = :chilly  // So he has no reason to uncurl.
  for _ in 0..9 { night.pass_turn_with_ada_and_dog_still() }
  expect night.absence(:ben) == :shut_out
  lay(edit night.bed.bodies, bodies.bedtime_posture(:dog))
  night.pass_turn_with_ada_and_dog_still()
  climbed_into = night.posture(:ben) else panic("there's room now")
  night.pass_turn_with_ada_and_dog_still()
  expect night.posture(:ben) == climbed_into
}

// A night on which both people have already lain awake for an hour and a half.
pub fn with_both_eyeing_the_sofa(planned: Plan) -> Night {
  var night = Night.new(planned)
  for who in [Sleeper.ada, :ben] {
    for _ in 0..9 { night.sleeps[Int(who)].drift(0) }
  }

  night
}

// A night whose first turn is said to have brought just these events.
pub fn with_events(events: [Event]) -> Night {
  var night = Night.new(Plan { weather: :mild })
  night.pass_turn()
  night.events = events.map(event => (Turn(0), event))
  night
}

test "the bottle goes cold after five hours of the night, on the bed or off it" {
  var night = Night.new(Plan { weather: :mild })
  if each(true, false) { night.place(:bottle, at(0, 8)) }

  while night.bed.bedding.bottle_heat > 0 { night.pass_turn() }
  expect night.turn == 30
}

test "a noise leaves nobody more than dozing" {
  var night = Night.new(Plan { weather: :mild, noise: (4, :fox) })
  for _ in 0..5 { night.pass_turn() }
  expect Sleeper.all.all(who => night.stage(who) is :light | :awake)
}

test "the dog's first cold doze at the foot of the bed isn't a nap to remember" {
  var night = Night.new(Plan { weather: :frosty })
  for _ in 0..2 { night.pass_turn() }
  expect night.stage(:dog) is :sound | :deep and night.naps().is_empty()
}

test "a nap is a good one if the dog was sound or deep asleep, and not cold" {
  var night = Night.new(Plan { weather: :mild })
  night.pass_turn()
  (stage, is_dog_cold, naps) = each(
    (Stage.awake, false, 0),
    (Stage.light, false, 0),
    (Stage.sound, false, 1),
    (Stage.deep, false, 1),
    (Stage.sound, true, 0),
    (Stage.deep, true, 0),
  )

  people = each(Stage.awake, Stage.deep)
  night.log[0] = Snapshot {
    bodies: Bodies.at_bedtime(),
    stages: [people, people, stage],
    is_dog_cold,
  }

  expect night.naps() == List.filled(naps, bodies.bedtime_posture(:dog))
}

test "under blankets, each turn of the dog's first doze is a nap" {
  var night = Night.new(Plan { weather: :frosty })
  for blanket in [Thing.red_blanket, :blue_blanket] { night.place(blanket, at(5, 7)) }

  for _ in 0..2 { night.pass_turn() }
  expect night.naps() == List.filled(2, bodies.bedtime_posture(:dog))
}

fn Night.put_biscuit(edit self, x: Column, y: Row) { @place(:biscuit, at(x, y)) }

// A night on which the dog has just rolled onto a biscuit, with one of its paws.
pub fn with_dog_on_biscuit() -> Night {
  var night = Night.new(Plan { weather: :mild })
  night.put_biscuit(2, 8)
  sprawled = Posture { pose: :sphinx, head: Cell { x: 2, y: 7 } }
  lay(edit night.bed.bodies, sprawled)
  night
}

// The dog is about to eat a biscuit, in the turn that begins at `turn`.
pub fn with_dog_about_to_eat(take night: Night, turn: Turn) -> Night {
  while night.turn < turn { night.pass_turn_with_dog_still() }
  night.sleeps[Int(Sleeper.dog)].startle()
  night.put_biscuit(3, 8)
  night
}

// The ways that someone could lie among these others, with their head at the top of these columns.
fn ways_to_lie(who: Sleeper, columns: [Int], others: [Posture?]) -> List<Posture> {
  taken = others.flat_map(other => other?.cells() else [])
  var found = List<Posture>()
  for head in grid.bed_cells.filter(cell => cell.y <= 1 and columns.has(cell.x)) {
    for pose in Pose.all.filter(each => each.sleeper == who) {
      for facing in [poses.Facing.as_drawn, :mirrored] {
        found.push(Posture { pose, facing, head })
      }
    }
  }

  found.filter(posture => posture.cells().all(cell => cell.is_on_bed() and not taken.has(cell)))
}

// Plays a night, calling anyone who is on the sofa, and checks each try at getting into bed.
// Returns how many ended on their own side, on the other and out of bed.
fn watch_comebacks(planned: Plan, actions: [Action]) -> [Int; 3] {
  var night = Night.new(planned), counts = [0, 0, 0]
  sides = [[0, 1, 2, 3], [7, 8, 9, 10]]
  while not night.is_over() {
    night.try_action(actions.get(night.turn) else :wait)
    for who in [Sleeper.ada, :ben] {
      night.call_back(who) catch _ {}
    }

    before = copy night
    night.pass_turn()
    for index, who in [Sleeper.ada, :ben] {
      if before.absence(who) is not some(:errand(_, 1) | :shut_out | :called) { continue }
      if night.absence(who) == :sofa { continue }

      // Ada moves before Ben, and both before the dog.
      partner = if who is :ada { before.posture(:ben) } else { night.posture(:ada) }
      own = ways_to_lie(who, sides[index], [partner, before.posture(:dog)])
      other = ways_to_lie(who, sides[1 - index], [partner, before.posture(:dog)])
      if night.posture(who) is some(posture) {
        expect own.has(posture) or (own.is_empty() and other.has(posture))
        counts[if own.has(posture) { 0 } else { 1 }] += 1
      } else {
        expect own.is_empty() and other.is_empty() and night.absence(who) == :shut_out
        counts[2] += 1
      }
    }
  }

  counts
}

test "people take their own side if they can, or else the other, and only wait if both are full" (
  seed: u32,
  nights_slept: u8,
  actions: List<Action>,
) {
  _ = watch_comebacks(Plan.draw(seed, nights_slept), actions)
}

// On generated nights everyone may get straight back in, so here's one that has all three endings.
expect watch_comebacks(Plan.draw(199, 0), []) == [1, 2, 1]
