import random
import ./diary
import ./testing/places { Column, Row, at, lay }
import ./testing/digests { add_text }

type Action = wait | place(Thing, x: Column, y: Row, is_turned: Bool) | refill

fn Night.try_action(edit self, action: Action) {
  match action {
    :wait => {}
    :place(thing, x, y, is_turned) => @place(thing, at(x, y, is_turned)) catch _ {}
    :refill => @refill_bottle() catch _ {}
  }
}

test "everyone sleeps deeply at some time, and everyone rolls over" {
  var night = Night.new(Plan { weather: :mild }), slept = Set<Sleeper>()
  while not night.is_over() {
    night.pass_turn()
    slept.extend(Sleeper.all.filter(who => night.stage(who) is :deep))
  }

  for who in Sleeper.all {
    expect slept.has(who)
    expect night.events.any(((_, event)) => event is :rolled(roller, _, _) and roller == who)
  }
}

test "a cold deep sleeper stays put, and curls up once the cold has lightened their sleep" {
  var night = Night.new(Plan { weather: :frosty })
  while night.stage(:ben) is not :deep { night.pass_turn() }
  before = night.posture(:ben)
  for blanket in [Thing.red_blanket, :blue_blanket] { night.place(blanket, at(0, 8)) }

  expect night.feeling(:ben) is some(feeling) and feeling.is_cold()
  while night.stage(:ben) is :deep {
    night.pass_turn()
    expect night.posture(:ben) == before
  }

  night.pass_turn()
  expect night.posture(:ben)?.pose == :boulder
}

test "whatever I do, nobody overlaps, jumps, rolls on the spot or moves in deep sleep" (
  seed: u32,
  nights_slept: u8,
  actions: List<Action>,
) {
  var night = Night.new(Plan.draw(seed, nights_slept))
  while not night.is_over() {
    before = copy night
    night.try_action(actions.get(night.turn) else :wait)
    night.pass_turn()

    if Sleeper.all.any(who => night.absence(who) is some(:errand(_, _))) {
      expect (night.stage(:dog) is :light | :awake) == (night.turns_full() == 0)
    }

    var taken = Set<Cell>()
    for who in Sleeper.all {
      if before.stage(who) is :deep { expect night.posture(who) == before.posture(who) }
      expect (night.posture(who) is none) == (night.absence(who) is not none)
      posture = night.posture(who) else continue
      if before.posture(who) is some(from) {
        expect from.head.steps_to(posture.head) <= 1
        has_rolled = night.events.any(((turn, event)) => {
          turn == before.turn and event is :rolled(roller, _, _) and roller == who
        })

        expect has_rolled == (Set.of(posture.cells()) != Set.of(from.cells()))
      }

      expect posture.cells().size == who.cell_count
      for cell in posture.cells() {
        expect cell.is_on_bed() and not taken.has(cell)
        taken.add(cell)
      }
    }
  }

  // Each person got up at least once.
  for who in [Sleeper.ada, :ben] { expect night.log.any(then => then.stage(who) is none) }
}

test "Ada moves first in each turn, then Ben, then the dog" {
  var night = Night.new(Plan { weather: :mild })
  night.sleeps[Int(Sleeper.dog)].startle()
  night.pass_turn()
  rollers = night.events.filter_map(((_, event)) => if event is :rolled(who, _, _) {
    some(who)
  } else {
    none
  })

  expect rollers == [:ada, :ben, :dog]
}

fn with_errand(chore: Chore, due: Int) -> Night {
  Night.new(Plan { weather: :mild, errands: [plan.Errand { who: :ben, chore, due }] })
}

fn Night.pass_turn_with_dog_still(edit self) {
  @sleeps[Int(Sleeper.dog)] = Sleep.new(:dog)
  @pass_turn()
}

test "an errand waits for deep sleep to end, and takes the time that its chore does" {
  var night = with_errand(:back_door, 5)
  for _ in 0..5 { night.pass_turn_with_dog_still() }
  expect night.stage(:ben) is :deep and night.coming_chores(:ben) == [:back_door]
  while night.stage(:ben) is :deep { night.pass_turn_with_dog_still() }
  for _ in 0..3 {
    night.pass_turn_with_dog_still()
    expect night.posture(:ben) is none
  }

  night.pass_turn_with_dog_still()
  expect night.posture(:ben) is not none and night.coming_chores(:ben).is_empty()
}

test "the dog wakes for the place that someone leaves, and moves into it" {
  var night = with_errand(:toast, 0)
  left = bodies.bedtime_posture(:ben).cells()
  expect night.stage(:dog) is :deep
  for _ in 0..4 { night.pass_turn() }
  expect left.count(cell => night.bed.bodies.covers(:dog, cell)) >= 3
}

// Ada could leave room on her side if she rolled.
fn Night.pass_turn_with_ada_and_dog_still(edit self) {
  @sleeps[Int(Sleeper.ada)] = Sleep.new(:dog)  // It begins the night deep asleep.
  @pass_turn_with_dog_still()
}

// Ben has just gone for water. The dog is lying across his side, and Ada fills hers.
fn with_ben_displaced() -> Night {
  var night = with_errand(:water, 0)
  night.pass_turn()
  sprawled = Posture { pose: :trestle, head: Cell { x: 6, y: 1 } }
  lay(edit night.bed.bodies, sprawled)
  night
}

test "someone who climbs in after a long wait doesn't roll straight out of that pose" {
  var night = with_ben_displaced()
  night.bed.weather = :chilly  // So he has no reason to uncurl.
  for _ in 0..9 { night.pass_turn_with_ada_and_dog_still() }
  expect night.absence(:ben) == :shut_out
  lay(edit night.bed.bodies, bodies.bedtime_posture(:dog))
  night.pass_turn_with_ada_and_dog_still()
  climbed_into = night.posture(:ben) else panic("there's room now")
  night.pass_turn_with_ada_and_dog_still()
  expect night.posture(:ben) == climbed_into
}

// A night on which both people have already lain awake for an hour and a half.
pub fn with_both_eyeing_the_sofa(planned: Plan) -> Night {
  var night = Night.new(planned)
  for who in [Sleeper.ada, :ben] {
    for _ in 0..9 { night.sleeps[Int(who)].drift(0) }
  }

  night
}

// A night whose first turn is said to have brought just these events.
pub fn with_events(events: [Event]) -> Night {
  var night = Night.new(Plan { weather: :mild })
  night.pass_turn()
  night.events = events.map(event => (Turn(0), event))
  night
}

test "the bottle goes cold after five hours of the night, on the bed or off it" {
  var night = Night.new(Plan { weather: :mild })
  if each(true, false) { night.place(:bottle, at(0, 8)) }

  while night.bed.bedding.bottle_heat > 0 { night.pass_turn() }
  expect night.turn == 30
}

test "a noise leaves nobody more than dozing" {
  var night = Night.new(Plan { weather: :mild, noise: (4, :fox) })
  for _ in 0..5 { night.pass_turn() }
  expect Sleeper.all.all(who => night.stage(who) is :light | :awake)
}

test "the dog's first cold doze at the foot of the bed isn't a nap to remember" {
  var night = Night.new(Plan { weather: :frosty })
  for _ in 0..2 { night.pass_turn() }
  expect night.stage(:dog) is :sound | :deep and night.naps().is_empty()
}

test "a nap is a good one if the dog was sound or deep asleep, and not cold" {
  var night = Night.new(Plan { weather: :mild })
  night.pass_turn()
  (stage, is_dog_cold, naps) = each(
    (Stage.awake, false, 0),
    (Stage.light, false, 0),
    (Stage.sound, false, 1),
    (Stage.deep, false, 1),
    (Stage.sound, true, 0),
    (Stage.deep, true, 0),
  )

  people = each(Stage.awake, Stage.deep)
  night.log[0] = Snapshot {
    bodies: Bodies.at_bedtime(),
    stages: [people, people, stage],
    is_dog_cold,
  }

  expect night.naps() == List.filled(naps, bodies.bedtime_posture(:dog))
}

test "under blankets, each turn of the dog's first doze is a nap" {
  var night = Night.new(Plan { weather: :frosty })
  for blanket in [Thing.red_blanket, :blue_blanket] { night.place(blanket, at(5, 7)) }

  for _ in 0..2 { night.pass_turn() }
  expect night.naps() == List.filled(2, bodies.bedtime_posture(:dog))
}

// Boils down all that happened in a sitting of three nights, with a random job in about a third of
// the turns. None of the jobs is a biscuit.
fn digest_without_biscuits(seed: u32) -> Int {
  things: List<Thing> = [
    :red_blanket,
    :blue_blanket,
    :bottle,
    :white_pillow,
    :cream_pillow,
    :green_pillow,
  ]
  var kept = diary.Diary.new(seed), rng = random.new(seed), digest = 0
  for _ in 0..3 {
    var night = kept.next_night()
    while not night.is_over() {
      night.try_action(match rng.below(18) {
        0 => :refill
        1..=5 => :place(things[rng.below(6)], rng.below(11), rng.below(9), rng.below(2) == 0)
        else => :wait
      })

      night.pass_turn()
      postures = Sleeper.all.filter_map(who => night.posture(who))
      depths = Sleeper.all.map(who => night.sleeps[Int(who)].depth)
      placements = things.filter_map(thing => night.bed.bedding.placement(thing))
      add_text(edit digest, "{postures} {depths} {placements} {night.events.size}")
    }

    kept.record(night)
  }

  digest
}

// These were recorded from the program as it was before it had biscuits, with just the rule for
// climbing in on the other side added.
test "nights without a biscuit play as they would with no tin" {
  expect [0, 1, 2, 3, 7, 139].map(seed => digest_without_biscuits(u32(seed)))
    == [935681359, 427419078, 143361840, 940486699, 746742828, 699201057]
}

fn Night.put_biscuit(edit self, x: Column, y: Row) { @place(:biscuit, at(x, y)) }

test "someone who climbs onto a biscuit knocks it off" {
  var night = with_errand(:water, 0)
  for _ in 0..2 { night.pass_turn_with_dog_still() }
  night.put_biscuit(8, 1)
  night.pass_turn_with_dog_still()
  expect night.events.has((2, :came_back(:ben)))
  expect night.events.has((2, :upset(:ben, :kicked_off(:biscuit))))
  expect night.bed.bedding.biscuit() is none and night.bed.bedding.biscuits.lost == 1
}

test "a biscuit that's still there at 07:00 is lost, having stirred the dog to the last" {
  var night = Night.new(Plan { weather: :mild })
  while night.turn < turn_count - 2 { night.pass_turn() }
  night.put_biscuit(0, 8)
  night.pass_turn()
  expect night.bed.bedding.biscuit() is not none
  night.pass_turn()
  expect night.stage(:dog) is :light
  expect night.bed.bedding.biscuit() is none
  expect night.bed.bedding.biscuits == bedding.Biscuits { in_tin: 1, lost: 1 }
}

// A night on which the dog has just rolled onto a biscuit, with one of its paws.
pub fn with_dog_on_biscuit() -> Night {
  var night = Night.new(Plan { weather: :mild })
  night.put_biscuit(2, 8)
  sprawled = Posture { pose: :sphinx, head: Cell { x: 2, y: 7 } }
  lay(edit night.bed.bodies, sprawled)
  night
}

test "a dog that lies still eats a biscuit beside its head, unless it began the turn deep asleep" {
  (depth, is_eaten) = each((74, true), (75, false))
  (x, y, is_beside) = each((3, 6, true), (3, 8, true), (2, 7, false), (4, 5, false))
  var night = Night.new(Plan { weather: :mild })
  for blanket in [Thing.red_blanket, :blue_blanket] { night.place(blanket, at(5, 7)) }

  night.sleeps[Int(Sleeper.dog)].drift(depth)
  night.put_biscuit(x, y)
  night.pass_turn()
  expect night.posture(:dog) == bodies.bedtime_posture(:dog)
  expect night.events.has((0, :ate_biscuit)) == (is_eaten and is_beside)
  expect night.biscuits_eaten() == if is_eaten and is_beside { 1 } else { 0 }
}

// The dog is about to eat a biscuit, in the turn that begins at `turn`.
pub fn with_dog_about_to_eat(take night: Night, turn: Turn) -> Night {
  while night.turn < turn { night.pass_turn_with_dog_still() }
  night.sleeps[Int(Sleeper.dog)].startle()
  night.put_biscuit(3, 8)
  night
}

test "a noise ends the sleeping off at once, even in the turn that the dog eats" {
  noise_turn = each(0, 1, 5)
  var night =
    with_dog_about_to_eat(Night.new(Plan { weather: :mild, noise: (noise_turn, :fox) }), 0)
  while night.turn <= noise_turn { night.pass_turn() }
  expect night.biscuits_eaten() == 1 and night.turns_full() == 0 and night.stage(:dog) is :light
}

test "another biscuit doesn't stir a full dog even in the night's last turn" {
  var night = with_dog_about_to_eat(Night.new(Plan { weather: :frosty }), 45)
  night.pass_turn()
  night.put_biscuit(10, 8)
  while not night.is_over() { night.pass_turn() }
  expect night.log[45..].all(then => then.stage(:dog) == :deep)
}

test "sleeping it off in a warm spot teaches the dog that spot" {
  var night = with_dog_about_to_eat(Night.new(Plan { weather: :mild }), 0)
  for blanket in [Thing.red_blanket, :blue_blanket] { night.place(blanket, at(4, 7)) }

  for _ in 0..6 { night.pass_turn() }
  expect night.biscuits_eaten() == 1
  expect night.naps() == List.filled(6, night.posture(:dog) else panic("it's in bed"))
}

// This counts biscuits from the jobs and the news, and the hour from the clock.
test "whatever I do, every biscuit is accounted for, and a fed dog lies still for an hour" (
  seed: u32,
  nights_slept: u8,
  actions: List<Action>,
  bribes: [(Column, Row, u8); 24],
) {
  var night = Night.new(Plan.draw(seed, nights_slept), biscuits: 4)
  var put = 0, eaten = 0, lost = 0, still_until = 0
  while not night.is_over() {
    action = actions.get(night.turn) else :wait
    if action is not :place(:biscuit, _, _, _) { night.try_action(action) }
    (x, y, chance) = bribes[night.turn / 2]
    if chance % 4 == night.turn % 2 {
      had_one = night.bed.bedding.biscuit() is not none
      {
        night.put_biscuit(x, y)
        put += 1
        if had_one { lost += 1 }
      } catch _ {}
    }

    before = copy night
    night.pass_turn()
    if before.turn < still_until { expect night.posture(:dog) == before.posture(:dog) }
    for (turn, event) in night.events {
      if turn != before.turn { continue }
      if event is :ate_biscuit { (eaten, still_until) = (eaten + 1, night.turn + 6) }
      if event is :upset(_, :kicked_off(:biscuit)) { lost += 1 }
      if event is :noise(_) { still_until = 0 }
    }

    on_bed = if night.bed.bedding.biscuit() is none { 0 } else { 1 }
    if night.is_over() { lost = put - eaten } else { expect put == on_bed + eaten + lost }
    expect night.bed.bedding.biscuits == bedding.Biscuits { in_tin: 4 - put, eaten, lost }
    if night.turn < still_until {
      expect night.stage(:dog) is :deep
    } else if on_bed == 1 {
      expect night.stage(:dog) is :light | :awake
    }
  }
}

// The ways that someone could lie among these others, with their head at the top of these columns.
fn ways_to_lie(who: Sleeper, columns: [Int], others: [Posture?]) -> List<Posture> {
  taken = others.flat_map(other => other?.cells() else [])
  var found = List<Posture>()
  for head in grid.bed_cells.filter(cell => cell.y <= 1 and columns.has(cell.x)) {
    for pose in Pose.all.filter(each => each.sleeper == who) {
      for facing in [poses.Facing.as_drawn, :mirrored] {
        found.push(Posture { pose, facing, head })
      }
    }
  }

  found.filter(posture => posture.cells().all(cell => cell.is_on_bed() and not taken.has(cell)))
}

// Plays a night, calling anyone who is on the sofa, and checks each try at getting into bed.
// Returns how many ended on their own side, on the other and out of bed.
fn watch_comebacks(planned: Plan, actions: [Action]) -> [Int; 3] {
  var night = Night.new(planned), counts = [0, 0, 0]
  sides = [[0, 1, 2, 3], [7, 8, 9, 10]]
  while not night.is_over() {
    night.try_action(actions.get(night.turn) else :wait)
    for who in [Sleeper.ada, :ben] {
      night.call_back(who) catch _ {}
    }

    before = copy night
    night.pass_turn()
    for index, who in [Sleeper.ada, :ben] {
      if before.absence(who) is not some(:errand(_, 1) | :shut_out | :called) { continue }
      if night.absence(who) == :sofa { continue }

      // Ada moves before Ben, and both before the dog.
      partner = if who is :ada { before.posture(:ben) } else { night.posture(:ada) }
      own = ways_to_lie(who, sides[index], [partner, before.posture(:dog)])
      other = ways_to_lie(who, sides[1 - index], [partner, before.posture(:dog)])
      if night.posture(who) is some(posture) {
        expect own.has(posture) or (own.is_empty() and other.has(posture))
        counts[if own.has(posture) { 0 } else { 1 }] += 1
      } else {
        expect own.is_empty() and other.is_empty() and night.absence(who) == :shut_out
        counts[2] += 1
      }
    }
  }

  counts
}

test "people take their own side if they can, or else the other, and only wait if both are full" (
  seed: u32,
  nights_slept: u8,
  actions: List<Action>,
) {
  _ = watch_comebacks(Plan.draw(seed, nights_slept), actions)
}

// On generated nights everyone may get straight back in, so here's one that has all three endings.
expect watch_comebacks(Plan.draw(199, 0), []) == [1, 2, 1]
