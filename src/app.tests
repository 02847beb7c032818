import ./looks { Look }
import ./plan { Plan }
import ./view { ViewState }
import ./testing/player { Player, down, right, screen_after }

// Starts a game on a night that a test has set up, as if the last key had led to `notice`.
pub fn with_night(take night: Night, notice: Notice? = none) -> App {
  App { diary: Diary.new(0), night, notice }
}

// ## Picking and aiming

test "letting go changes nothing" {
  var player = Player.with_seed(1, :painted)
  _ = player.press("\t\thhr")
  expect player.state.app.hand?.thing == :blue_blanket
  _ = player.press("\x1b")
  expect player.state == ViewState.new(App.new(Diary.new(1)))
}

test "aiming with an empty hand says what to do" {
  expect screen_after(1, :painted, each(down, "r", "\r")).contains("First pick something")
}

test "tab reaches the biscuit after the green pillow, and then goes round" {
  var player = Player.with_seed(0, each(Look.all))
  _ = player.press("6\t")
  expect player.state.app.hand?.thing == :biscuit
  _ = player.press("\t")
  expect player.state.app.hand?.thing == :red_blanket
}

// ## What a job costs

test "jobs are free before lights out, and take ten minutes after" {
  var player = Player.with_seed(1, :painted)
  screen = player.press("1{right}\r")
  expect screen.contains("23:00") and screen.contains("You tuck in the red blanket.")
  expect player.night().bed.bedding.placement(:red_blanket)?.middle == Cell { x: 3, y: 4 }
  expect player.press(" 2\r").contains("23:20") and player.press("f").contains("23:30")
}

test "a refused job takes no time, and leaves the thing in my hand" {
  var player = Player.with_seed(1, :painted)
  screen = player.press(" 3{down}{down}\r")
  expect screen.contains("Noodle is in the way.") and screen.contains("23:10")
  expect player.press("kk\r").contains("You put down the hot water bottle.")
}

test "a refill that the dog refuses takes no time" {
  var player = Player.with_night(Night.new(Plan { weather: :mild }), :lettered)
  _ = player.press("3j\r")
  while not player.night().bed.bodies.covers(:dog, grid.Cell { x: 5, y: 5 }) {
    if player.night().is_over() { panic("the bottle lures the dog") }
    _ = player.press(" ")
  }

  before = copy player.night()
  expect player.press("f").contains("is not giving it back") and player.night() == before
}
