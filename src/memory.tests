// night/log.tests has the tests of which turns count as naps.
import extra/tui { Frame }
import ./night_screen
import ./testing/player { Player }
import ./testing/screens { panel_of }

const curled = Posture { pose: :doughnut, head: Cell { x: 4, y: 7 } }

test "a spot grows dearer with each nap, and fades when it's not used" {
  first = Memory.blank().after_night(List.filled(10, curled))
  expect first.fondness(curled.head) == 40 and first.fondness(Cell { x: 0, y: 0 }) == 0
  expect first.after_night([]).fondness(curled.head) == 30
  expect first.after_night(List.filled(48, curled)).fondness(curled.head) == 100
}

test "the dog remembers just the cells where the panel showed it sleeping well and comfortable" {
  var player = Player.with_seed(3, :lettered), good = Set<grid.Cell>()
  for _ in 0..2 {
    while not player.night().is_over() {
      _ = player.press(" ")

      // The morning hides the last turn's panel, so this draws its own.
      var frame = Frame.new((80, 24))
      night_screen.draw(edit frame, player.state.app, :lettered)
      panel = panel_of(frame.text(), :dog)
      if panel[0].contains("zZ") and panel[2] == "comfortable" {
        good.extend((player.night().posture(:dog) else panic("it's in bed")).cells())
      }
    }

    _ = player.press("n")
    remembered = grid.bed_cells.filter(cell => player.night().bed.memory.fondness(cell) > 0)
    expect Set.of(remembered) == good and not good.is_empty()
  }
}

test "the dog takes the spots on the morning's map into the next night" {
  var player = Player.with_seed(1, :painted)
  expect player.press(" ".repeat(48)).contains("♥")
  remembered = player.state.app.diary.memory
  _ = player.press("n")
  expect player.night().bed.memory == remembered
}
