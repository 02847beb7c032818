// A Session runs the view with no terminal.

type Player { state: App, session: ui.Session }

fn Player.new(size: (Int, Int) = (80, 24)) -> Player {
  Player { state: App.new(), session: ui.Session.new(size) }
}

// Returns the text on the screen after these keys are typed.
fn Player.press(edit self, keys: Str) -> Text {
  @session.send_keys(keys)
  @session.render((edit provider) => with ui.View = edit provider { show(edit @state) }).text()
}

fn Player.watch(edit self, time: Duration) -> Text {
  @session.advance(time)
  @press("")
}

fn screen_after(keys: Str) -> Text {
  var player = Player.new()
  player.press(keys)
}

test "the night begins with everyone neatly arranged" {
  screen = screen_after("")
  expect screen.contains(each("23:00", "the log", "the soldier", "the doughnut", "deep asleep"))
}

test "each space is ten minutes" { expect screen_after("       ").contains("00:10") }

test "the clock runs by itself only while playing" {
  var player = Player.new()
  expect player.watch(5s).contains("23:00")
  _ = player.press("p")
  expect player.watch(beat).contains("23:10")
  _ = player.press("p")
  expect player.watch(5s).contains("23:10")
}

test "a small terminal is asked to grow, and no time passes unseen" {
  var player = Player.new(each((79, 24), (80, 23)))
  expect player.press("  ").contains("needs a terminal of 80 by 24")
    and player.state.night.turn == 0
  _ = player.press("q")
  expect player.session.has_quit()
}
