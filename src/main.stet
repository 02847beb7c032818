// greyhound
//
// Plays The Greyhound Gets the Bed on the terminal.
import cli
import io
import screen_io { ScreenIo }
import terminal
import extra/term_ui as ui
import ./app { App }
import ./diary { Diary }
import ./looks
import ./view { ViewState }

// Keep a sleeping couple comfortable while their greyhound takes over the bed.
data Options is cli.Cli {
  seed: u32?,  // the same seed gives the same nights
}

// How long the program has to finish after a signal such as SIGTERM.
const time_to_stop = 5s

// Takes over the terminal, runs the view until it ends, and then puts the terminal back.
fn run_on_screen(edit state: ViewState) -> ui.Ending {
  look = looks.look_for(terminal.palette(:output))

  // Otherwise esc and a quick second key would be read as Alt, and both would be lost.
  options = ui.Options { uses_alt: false }
  (ending, received) = terminal.full_screen(time_to_stop, screen => with ScreenIo = screen.io() {
    ui.run(edit state, options, (edit draft, edit provider) => with ui.View = edit provider {
      view.show(edit draft, look)
    })
  })

  // If a signal stopped the program, it exits by that signal once main has returned.
  if received is some(signal) { Signals.exit_with_signal(signal) }
  ending
}

fn main() -> u8 {
  options = cli.read<Options>("greyhound") catch e { return cli.report(e) }
  seed = options.seed else u32(Random.below(1 << 32))
  var state = ViewState.new(App.new(Diary.new(seed)))
  ending = run_on_screen(edit state) catch e {
    return io.report(1, "greyhound: can't use the terminal: {e}")
  }

  match ending {
    :quit => 0
    :interrupted => 130  // as a shell reports Ctrl-C
  }
}
