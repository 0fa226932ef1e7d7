// two-lamps
//
// Runs the puzzle on the terminal until the player quits.
import cli
import io
import screen_io { ScreenIo }
import terminal
import extra/term_ui as ui
import ./app { App }
import ./series { Number, PuzzleId }
import ./view

// Two Lamps, One Screen: hang shadow puppets so that two lamps cast two different scenes.
data Options {
  puzzle: Number?,  // start at this ordinary puzzle, 1 by default
  hard: Number?,    // start at this hard puzzle
} where puzzle is none or hard is none, "--puzzle and --hard can't be used together"

Options is cli.Cli { puzzle as "--puzzle N", hard as "--hard N" }

fn Options.first_puzzle(self) -> PuzzleId {
  if @hard is some(number) { return PuzzleId { series: :hard, number } }
  PuzzleId { series: :ordinary, number: @puzzle else 1 }
}

// How long the program has to finish after a signal such as SIGTERM.
const time_to_stop = 5s

// Takes over the terminal, runs the view until it ends, and then puts the terminal back.
fn run_on_screen(edit app: App) -> ui.Ending {
  palette = terminal.palette(:output)
  (ending, received) = terminal.full_screen(time_to_stop, screen => with ScreenIo = screen.io() {
    ui.run(
      edit app,
      ui.Options { uses_mouse: false },
      (edit draft, edit provider) => with ui.View = edit provider {
        view.show(edit draft, palette)
      },
    )
  })

  // If a signal stopped the program, it exits by that signal once main has returned.
  if received is some(signal) { Signals.exit_with_signal(signal) }
  ending
}

fn main() -> u8 {
  options = cli.read<Options>("two-lamps") catch e { return cli.report(e) }
  var app = App.new(options.first_puzzle())
  ending = run_on_screen(edit app) catch e {
    return io.report(1, "two-lamps: can't use the terminal: {e}")
  }

  match ending {
    :quit => 0
    :interrupted => 130  // as a shell reports Ctrl-C
  }
}
