// hot-water [--shift NUMBER]
//
// Runs the game on the terminal until the player quits.
import cli
import io
import screen_io { ScreenIo }
import terminal
import extra/term_ui as ui
import ./app { App }
import ./roster
import ./view

// Work a bathhouse's mixing valves, for bathers at the ends of long pipes.
data Options {
  shift: roster.ShiftNumber?,  // play this shift, and not a random one
}

Options is cli.Cli { shift as "--shift NUMBER" }

// How long the program has to finish after a signal such as SIGTERM.
const time_to_stop = 5s

const ui_options = ui.Options { uses_mouse: false, uses_alt: false }

// Takes over the terminal, runs the view until it ends, and then puts the terminal back.
fn run_on_screen(edit app: App) -> ui.Ending {
  (ending, received) = terminal.full_screen(time_to_stop, screen => with ScreenIo = screen.io() {
    palette = ScreenIo.palette()
    ui.run(edit app, ui_options, (edit draft, edit provider) => with ui.View = edit provider {
      view.show(edit draft, palette)
    })
  })

  // If a signal stopped the program, it exits by that signal once main has returned.
  if received is some(signal) { Signals.exit_with_signal(signal) }
  ending
}

fn main() -> u8 {
  options = cli.read<Options>("hot-water") catch e { return cli.report(e) }
  var app = App.new(options.shift else (Random.below(roster.max_shift_number) + 1))
  ending = run_on_screen(edit app) catch e {
    return io.report(1, "hot-water: can't use the terminal: {e}")
  }

  match ending {
    :quit => 0
    :interrupted => 130  // as a shell reports Ctrl-C
  }
}
