// Which screen is shown, and what each key does.
import extra/term_ui as ui
import extra/tui { Frame, Key, Style }
import ./app { App }
import ./bedding { Thing }
import ./grid { Cell }
import ./help_screen
import ./looks { Look }
import ./morning_screen
import ./night_screen

const columns = 80
const rows = 24

// How long ten minutes take while the clock runs by itself.
const beat = 900ms

const night_keys = [
  ("1-6", "pick"),
  ("7", "biscuit"),
  ("f", "refill"),
  ("a/b", "call"),
  ("space", "wait"),
  ("p", "play"),
  ("?", "help"),
  ("q", "quit"),
]

const hand_keys = [
  ("arrows", "aim"),
  ("r", "turn"),
  ("enter", "put down or tuck in"),
  ("esc", "let go"),
]

const morning_keys = [("n", "next night"), ("?", "help"), ("q", "quit")]
const help_keys = [("esc", "back"), ("q", "quit")]
const quit_keys = [("y", "quit"), ("esc", "stay")]

const directions: [(Key, Char, Cell); 4] = [
  (:left, 'h', Cell { x: -1, y: 0 }),
  (:down, 'j', Cell { x: 0, y: 1 }),
  (:up, 'k', Cell { x: 0, y: -1 }),
  (:right, 'l', Cell { x: 1, y: 0 }),
]

// This runs again after every key or timer, so change the state only inside a handler.
pub fn show(edit state: App, look: Look = :painted) {
  ui.with_size((width, height) => {
    if width < columns or height < rows {
      ui.text("The bed needs a terminal of {columns} by {rows}. Enlarge it, or press q to quit.")
      if ui.is_pressed(:char('q')) { ui.quit() }
    } else {
      handle_keys(edit state)
      ui.canvas((edit frame) => {
        frame.put_frame(
          max(frame.columns - columns, 0) / 2,
          max(frame.rows - rows, 0) / 2,
          page(state, look),
        )
      })
    }
  })
}

// The morning ignores the night's keys, so that holding one down can't skip the report.
fn handle_keys(edit state: App) {
  if state.is_asking_to_quit { return handle_quit_keys(edit state) }

  if ui.is_pressed(:char('q')) { state.ask_to_quit() }
  if ui.is_pressed(:char('?')) { state.toggle_help() }
  if state.is_help_open {
    if ui.is_pressed(:escape) { state.toggle_help() }
  } else if state.report is none {
    handle_night_keys(edit state)
  } else if ui.is_pressed(:char('n')) {
    state.start_next_night()
  }
}

fn handle_quit_keys(edit state: App) {
  if ui.is_pressed(:char('y')) { ui.quit() }
  if ui.is_pressed(:escape) or ui.is_pressed(:char('n')) { state.stay() }
}

fn handle_night_keys(edit state: App) {
  for thing in Thing.all {
    if ui.is_pressed(:char(Char('1' + u8(Int(thing))))) { state.pick(thing) }
  }

  for (arrow, letter, offset) in directions {
    if ui.is_pressed(arrow) or ui.is_pressed(:char(letter)) { state.aim(offset) }
  }

  if ui.is_pressed(:tab) { state.pick_next() }
  if ui.is_pressed(:char('r')) { state.turn() }
  if ui.is_pressed(:enter) { state.place() }
  if ui.is_pressed(:escape) { state.let_go() }
  if ui.is_pressed(:char('f')) { state.refill_bottle() }
  if ui.is_pressed(:char('a')) { state.call_back(:ada) }
  if ui.is_pressed(:char('b')) { state.call_back(:ben) }
  if ui.is_pressed(:char(' ')) { state.wait() }
  if ui.is_pressed(:char('p')) { state.toggle_play() }
  if state.is_clock_running() and ui.every("beat", beat) { state.wait() }
}

fn page(state: App, look: Look) -> Frame {
  var frame = Frame.new((columns, rows))
  if state.is_help_open {
    help_screen.draw(edit frame)
  } else if state.report is some(report) {
    morning_screen.draw(edit frame, state, report)
  } else {
    night_screen.draw(edit frame, state, look)
  }

  draw_keys(edit frame, state)
  frame
}

fn keys_on_offer(state: App) -> [(Str, Str)] {
  if state.is_asking_to_quit { return quit_keys }
  if state.is_help_open { return help_keys }
  if state.report is not none { return morning_keys }
  if state.hand is none { night_keys } else { hand_keys }
}

fn draw_keys(edit frame: Frame, state: App) {
  question = if state.is_asking_to_quit { "Quit? Noodle will forget everything.  " } else { "" }
  frame.put(0, rows - 1, question, Style { color: :yellow, bold: true })
  for (key, action) in keys_on_offer(state) {
    frame.append(key, Style { bold: true })
    frame.append(" {action}  ", Style { dim: true })
  }
}
