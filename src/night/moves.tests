import ../looks { Look }
import ../testing/places { at }
import ../testing/player { Player }
import ../testing/screens { news_of, panel_of }

test "Ada moves first in each turn, then Ben, then the dog" {
  var night = Night.new(Plan { weather: :mild })
  night.sleeps[Int(Sleeper.dog)].startle()
  night.pass_turn()
  rollers = night.events.filter_map(((_, event)) => if event is :rolled(who, _, _) {
    some(who)
  } else {
    none
  })

  expect rollers == [:ada, :ben, :dog]
}

test "a cold deep sleeper stays put, and curls up once the cold has lightened their sleep" {
  var night = Night.new(Plan { weather: :frosty })
  while night.stage(:ben) is not :deep { night.pass_turn() }
  before = night.posture(:ben)
  for blanket in [Thing.red_blanket, :blue_blanket] { night.place(blanket, at(0, 8)) }

  expect night.feeling(:ben) is some(feeling) and feeling.is_cold()
  while night.stage(:ben) is :deep {
    night.pass_turn()
    expect night.posture(:ben) == before
  }

  night.pass_turn()
  expect night.posture(:ben)?.pose == :boulder
}

test "someone who only turns over on the spot hasn't rolled" {
  var player = Player.with_seed(0, each(Look.all))
  for time in ["23:10", "23:20", "23:30", "23:40"] {
    screen = player.wait_until(time)
    expect panel_of(screen, :ben)[1] == "the starfish"
    expect player.night().posture(:ben)?.head == grid.Cell { x: 8, y: 0 }
    if time == "23:20" {
      expect news_of(screen) == "Ada shrugs the red blanket aside. Ada shuffles over."
    }
  }
}

test "whatever I do, nobody overlaps, jumps, rolls on the spot or moves in deep sleep" (
  seed: u32,
  nights_slept: u8,
  actions: List<Action>,
) {
  var night = Night.new(Plan.draw(seed, nights_slept))
  while not night.is_over() {
    before = copy night
    night.try_action(actions.get(night.turn) else :wait)
    night.pass_turn()

    if Sleeper.all.any(who => night.absence(who) is some(:errand(_, _))) {
      expect (night.stage(:dog) is :light | :awake) == (night.turns_full() == 0)
    }

    var taken = Set<Cell>()
    for who in Sleeper.all {
      if before.stage(who) is :deep { expect night.posture(who) == before.posture(who) }
      expect (night.posture(who) is none) == (night.absence(who) is not none)
      posture = night.posture(who) else continue
      if before.posture(who) is some(from) {
        expect from.head.steps_to(posture.head) <= 1
        has_rolled = night.events.any(((turn, event)) => {
          turn == before.turn and event is :rolled(roller, _, _) and roller == who
        })

        expect has_rolled == (Set.of(posture.cells()) != Set.of(from.cells()))
      }

      expect posture.cells().size == who.cell_count
      for cell in posture.cells() {
        expect cell.is_on_bed() and not taken.has(cell)
        taken.add(cell)
      }
    }
  }

  // Each person got up at least once.
  for who in [Sleeper.ada, :ben] { expect night.log.any(then => then.stage(who) is none) }
}
