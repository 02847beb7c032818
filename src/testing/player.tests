// Plays the game by its keys, with no terminal. A test always says how the bed is drawn, and passes
// `each(Look.all)` to run in every look.
import extra/term_ui as ui
import ../app { App, Notice }
import ../diary { Diary }
import ../looks { Look }
import ../night { Night }
import ../poses { Sleeper }
import ../view { ViewState }
import ../words

// What two of the arrow keys send.
pub const down = "\x1b[B"
pub const right = "\x1b[C"

// Keys for a test to choose from at random. They leave out q.
pub const any_keys: List<Text> = [
  "1", "2", "3", "4", "5", "6", "7", "\t", "h", "j", "k", "l", "hhhhhh", "jjjjjj", "kkkkkk",
  "llllll", "r", "\r", "\x1b", "f", "a", "b", " ", "p", "?", "n", "é",
]

pub type Player { pub readonly state: ViewState, session: ui.Session, look: Look }

fn Player.new(take game: App, look: Look) -> Player {
  Player { state: ViewState.new(game), session: ui.Session.new((80, 24)), look }
}

// Starts a sitting, and lets these nights and then these turns pass with no jobs.
pub fn Player.with_seed(seed: u32, look: Look, nights_slept: Size = 0, turns: Size = 0) -> Player {
  var game = App.new(Diary.new(seed))
  for _ in 0..nights_slept {
    while not game.night.is_over() { game.wait() }
    game.start_next_night()
  }

  for _ in 0..turns { game.wait() }
  Player.new(game, look)
}

// Starts on a night that a test has set up, as if the last key had led to `notice`.
pub fn Player.with_night(tonight: Night, look: Look, notice: Notice? = none) -> Player {
  Player.new(app.with_night(tonight, notice), look)
}

// Returns the text on the screen after these keys are typed.
pub fn Player.press(edit self, keys: Str) -> Text {
  @session.send_keys(keys)
  @session
    .render((edit provider) => with ui.View = edit provider { view.show(edit @state, @look) })
    .text()
}

// Lets real time pass with no key pressed.
pub fn Player.watch(edit self, time: Duration) -> Text {
  @session.advance(time)
  @press("")
}

// Presses space until the night's clock says this time.
pub fn Player.wait_until(edit self, time: Str) -> Text {
  while words.clock(@night().turn) != time {
    if @night().is_over() { panic("{time} has gone by") }
    _ = @press(" ")
  }

  @press("")
}

// The keys that take the thing in my hand from the middle of the bed to this cell, and put it down.
pub fn keys_to(x: Int, y: Int) -> Text {
  across = if x < 5 { "h".repeat(5 - x) } else { "l".repeat(x - 5) }
  along = if y < 4 { "k".repeat(4 - y) } else { "j".repeat(y - 4) }
  "{across}{along}\r"
}

pub fn Player.put_biscuit(edit self, x: Int, y: Int) -> Text { @press("7{keys_to(x, y)}") }

pub fn Player.resize(edit self, size: (Int, Int)) { @session.resize(size) }

pub fn Player.has_quit(self) -> Bool { @session.has_quit() }

pub fn Player.night(self) -> read Night { @state.app.night }

pub fn Player.head_of(self, who: Sleeper) -> (Int, Int)? {
  posture = try @night().posture(who)
  (posture.head.x, posture.head.y)
}

pub fn screen_after(seed: u32, look: Look, keys: Str) -> Text {
  var player = Player.with_seed(seed, look)
  player.press(keys)
}
