// pepper [--garden N]
//
// Deals a garden, and runs the game on the terminal until the player quits.
import cli
import io
import screen_io { ScreenIo }
import terminal
import extra/term_ui as ui
import ./app { App }
import ./keyboard
import ./puzzle
import ./view

// Pepper Needs a Tree: stack trees, vines and shade plants so that each gets the light it likes.
data Options {
  garden: Size?,  // play garden number N, and not a random one
}

Options is cli.Cli { garden as "-g --garden N" }

// How long the program has to finish after a signal such as SIGTERM.
const time_to_stop = 5s

// The game has no Alt keys, but unless one is read as such, it acts as Esc and then its key.
const screen_options = ui.Options { uses_alt: true, uses_mouse: false }

// Takes over the terminal, runs the view until it ends, and then puts the terminal back.
fn run_on_screen(edit app: App) -> ui.Ending {
  (ending, received) = terminal.full_screen(time_to_stop, screen => with ScreenIo = screen.io() {
    with ScreenIo = keyboard.AltEscape {} {
      ui.run(edit app, screen_options, (edit draft, edit provider) => with ui.View = edit provider {
        view.show(edit draft)
      })
    }
  })

  // If a signal stopped the program, it exits by that signal once main has returned.
  if received is some(signal) { Signals.exit_with_signal(signal) }
  ending
}

fn main() -> u8 {
  options = cli.read<Options>("pepper") catch e { return cli.report(e) }
  var app = App.new(puzzle.deal(options.garden else puzzle.random_number()))
  ending = run_on_screen(edit app) catch e {
    return io.report(1, "pepper: can't use the terminal: {e}")
  }

  match ending {
    :quit => 0
    :interrupted => 130  // as a shell reports Ctrl-C
  }
}
