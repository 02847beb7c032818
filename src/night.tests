import ./grid { Cell }

type Action = wait | place(Thing, x: Column, y: Row, is_turned: Bool) | refill
type Column = Int where 0 <= it < grid.columns
type Row = Int where 0 <= it < grid.rows

fn Night.try_action(edit self, action: Action) {
  match action {
    :wait => {}
    :place(thing, x, y, is_turned) => @place(thing, Placement {
      middle: Cell { x, y },
      is_turned,
    }) catch _ {}
    :refill => @refill_bottle() catch _ {}
  }
}

test "everyone sleeps deeply at some time, and everyone rolls over" {
  var night = Night.new(:mild), slept = Set<Sleeper>()
  while not night.is_over() {
    night.pass_turn()
    slept.extend(Sleeper.all.filter(who => night.stage(who) is :deep))
  }

  for who in Sleeper.all {
    expect slept.has(who)
    expect night.events.any(((_, event)) => event is :rolled(roller, _, _) and roller == who)
  }
}

test "a cold deep sleeper stays put, and curls up once the cold has lightened their sleep" {
  var night = Night.new(:frosty)
  while night.stage(:ben) is not :deep { night.pass_turn() }
  before = night.posture(:ben)
  for blanket in [Thing.red_blanket, :blue_blanket] {
    night.place(blanket, Placement { middle: Cell { x: 0, y: 8 } })
  }

  expect night.feeling(:ben) is some(feeling) and feeling.is_cold()
  while night.stage(:ben) is :deep {
    night.pass_turn()
    expect night.posture(:ben) == before
  }

  night.pass_turn()
  expect night.posture(:ben)?.pose == :boulder
}

test "whatever I do, nobody overlaps, jumps or moves in deep sleep" (
  weather: Weather,
  actions: List<Action>,
) {
  var night = Night.new(weather)
  while not night.is_over() {
    before = copy night
    night.try_action(actions.get(night.turn) else :wait)
    night.pass_turn()

    var taken = Set<Cell>()
    for who in Sleeper.all {
      if before.stage(who) is :deep { expect night.posture(who) == before.posture(who) }
      posture = night.posture(who) else continue
      if before.posture(who) is some(from) { expect from.head.steps_to(posture.head) <= 1 }
      expect posture.cells().size == who.cell_count
      for cell in posture.cells() {
        expect cell.is_on_bed() and not taken.has(cell)
        taken.add(cell)
      }
    }
  }
}
