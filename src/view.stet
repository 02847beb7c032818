// Which screen is shown, and what each key does.
import extra/term_ui as ui
import extra/tui { Frame, Style }
import ./app { App }
import ./night_screen

const columns = 80
const rows = 24

// How long ten minutes take while the clock runs by itself.
const beat = 900ms

const night_keys = [("space", "wait"), ("p", "play"), ("q", "quit")]

// This runs again after every key or timer, so change the state only inside a handler.
pub fn show(edit state: App) {
  if ui.is_pressed(:char('q')) { ui.quit() }
  ui.with_size((width, height) => {
    if width < columns or height < rows {
      ui.text("The bed needs a terminal of {columns} by {rows}. Enlarge it, or press q to quit.")
    } else {
      handle_night_keys(edit state)
      ui.canvas((edit frame) => {
        frame.put_frame(
          max(frame.columns - columns, 0) / 2,
          max(frame.rows - rows, 0) / 2,
          page(state),
        )
      })
    }
  })
}

fn handle_night_keys(edit state: App) {
  if ui.is_pressed(:char(' ')) { state.wait() }
  if ui.is_pressed(:char('p')) { state.toggle_play() }
  if state.is_playing and ui.every("beat", beat) { state.wait() }
}

fn page(state: App) -> Frame {
  var frame = Frame.new((columns, rows))
  night_screen.draw(edit frame, state)
  draw_keys(edit frame, night_keys)
  frame
}

fn draw_keys(edit frame: Frame, keys: [(Str, Str)]) {
  frame.put(0, rows - 1, "", Style {})
  for (key, action) in keys {
    frame.append(key, Style { bold: true })
    frame.append(" {action}  ", Style { dim: true })
  }
}
