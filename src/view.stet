// Which screen is shown, and what each key does.
import extra/term_ui as ui
import extra/tui { Frame, Key, Style }
import ./app { App }
import ./bedding { Thing }
import ./grid { Cell }
import ./help_screen
import ./looks { Look }
import ./morning { Report }
import ./morning_screen
import ./night_screen
import ./palette

const columns = 80
const rows = 24

// How long ten minutes take while the clock runs by itself.
const beat = 900ms

const night_keys = [
  ("1-6", "pick"),
  ("7", "biscuit"),
  ("f", "refill"),
  ("a/b", "call"),
  ("space", "wait"),
  ("p", "play"),
  ("?", "help"),
  ("q", "quit"),
]

const hand_keys = [
  ("arrows", "aim"),
  ("r", "turn"),
  ("enter", "put down or tuck in"),
  ("esc", "let go"),
]

const morning_keys = [("n", "next night"), ("?", "help"), ("q", "quit")]
const help_keys = [("esc", "back"), ("q", "quit")]
const quit_keys = [("y", "quit"), ("esc", "stay")]

const directions: [(Key, Char, Cell); 4] = [
  (:left, 'h', Cell { x: -1, y: 0 }),
  (:down, 'j', Cell { x: 0, y: 1 }),
  (:up, 'k', Cell { x: 0, y: -1 }),
  (:right, 'l', Cell { x: 1, y: 0 }),
]

// The game, and what's in front of it.
pub type ViewState {
  pub readonly app: App,
  is_help_open: Bool = false,
  is_asking_to_quit: Bool = false,  // The question takes over the keys of any screen.
}

pub fn ViewState.new(take app: App) -> ViewState { ViewState { app } }

type Screen = night | morning(read Report) | help

fn ViewState.screen(self) -> Screen {
  if @is_help_open { return :help }
  if @app.report is some(report) { :morning(report) } else { :night }
}

// This runs again after every key or timer, so change the state only inside a handler.
pub fn show(edit state: ViewState, look: Look = :painted) {
  ui.with_size((width, height) => {
    if width < columns or height < rows {
      ui.text("The bed needs a terminal of {columns} by {rows}. Enlarge it, or press q to quit.")
      if ui.is_pressed(:char('q')) { ui.quit() }
    } else {
      handle_keys(edit state)
      ui.canvas((edit frame) => {
        frame.put_frame(
          max(frame.columns - columns, 0) / 2,
          max(frame.rows - rows, 0) / 2,
          page(state, look),
        )
      })
    }
  })
}

// The morning ignores the night's keys, so that holding one down can't skip the report.
fn handle_keys(edit state: ViewState) {
  if state.is_asking_to_quit { return handle_quit_keys(edit state) }

  if ui.is_pressed(:char('q')) { state.is_asking_to_quit = true }
  if ui.is_pressed(:char('?')) { state.is_help_open = not state.is_help_open }
  match state.screen() {
    :night => handle_night_keys(edit state.app)
    :morning(_) => if ui.is_pressed(:char('n')) { state.app.start_next_night() }
    :help => if ui.is_pressed(:escape) { state.is_help_open = false }
  }
}

fn handle_quit_keys(edit state: ViewState) {
  if ui.is_pressed(:char('y')) { ui.quit() }
  if ui.is_pressed(:escape) or ui.is_pressed(:char('n')) { state.is_asking_to_quit = false }
}

fn handle_night_keys(edit app: App) {
  for thing in Thing.all {
    if ui.is_pressed(:char(Char('1' + u8(Int(thing))))) { app.pick(thing) }
  }

  for (arrow, letter, offset) in directions {
    if ui.is_pressed(arrow) or ui.is_pressed(:char(letter)) { app.aim(offset) }
  }

  if ui.is_pressed(:tab) { app.pick_next() }
  if ui.is_pressed(:char('r')) { app.turn() }
  if ui.is_pressed(:enter) { app.place() }
  if ui.is_pressed(:escape) { app.let_go() }
  if ui.is_pressed(:char('f')) { app.refill_bottle() }
  if ui.is_pressed(:char('a')) { app.call_back(:ada) }
  if ui.is_pressed(:char('b')) { app.call_back(:ben) }
  if ui.is_pressed(:char(' ')) { app.wait() }
  if ui.is_pressed(:char('p')) { app.toggle_play() }

  // The clock only beats here, so it waits behind the help and the question.
  if app.clock_setting() is :playing and ui.every("beat", beat) { app.wait() }
}

fn page(state: ViewState, look: Look) -> Frame {
  var frame = Frame.new((columns, rows))
  screen = state.screen()
  match screen {
    :night => night_screen.draw(edit frame, state.app, look)
    :morning(report) => morning_screen.draw(edit frame, state.app, report)
    :help => help_screen.draw(edit frame)
  }

  if state.is_asking_to_quit {
    draw_keys(edit frame, quit_keys, question: "Quit? Noodle will forget everything.  ")
  } else {
    draw_keys(edit frame, keys_on_offer(screen, is_holding: state.app.hand is not none))
  }

  frame
}

table keys_on_offer(screen: Screen, is_holding: Bool) -> [(Str, Str)] {
  :night      | false => night_keys
  :night      | true  => hand_keys
  :morning(_) | _     => morning_keys
  :help       | _     => help_keys
}

fn draw_keys(edit frame: Frame, keys: [(Str, Str)], question: Str = "") {
  frame.put(0, rows - 1, question, palette.warning)
  for (key, action) in keys {
    frame.append(key, palette.bold)
    frame.append(" {action}  ", palette.dim)
  }
}
