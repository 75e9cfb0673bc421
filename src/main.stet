// kettle [RANGE]
//
// Plays Heights from a Kettle on the terminal.
import cli
import io
import screen_io { ScreenIo }
import terminal
import extra/term_ui as ui
import ./app { App }
import ./view

// Find the lowest pass in a mountain range, with a thermometer and a little fuel.
data Options {
  range: Int?,  // a number, which always gives the same mountains and weather
}

Options is cli.Cli { range as "RANGE" }

// A range that's picked at random has a number that's short enough to pass on to a friend.
const random_ranges = 100_000

// How long the program has to finish after a signal such as SIGTERM.
const time_to_stop = 5s

// Takes over the terminal, runs the view until it ends, and then puts the terminal back.
fn run_on_screen(edit app: App) -> ui.Ending {
  (ending, received) = terminal.full_screen(time_to_stop, screen => with ScreenIo = screen.io() {
    ui.run(
      edit app,
      ui.Options { uses_mouse: false },
      (edit draft, edit provider) => with ui.View = edit provider { view.show(edit draft) },
    )
  })

  // If a signal stopped the program, it exits by that signal once main has returned.
  if received is some(signal) { Signals.exit_with_signal(signal) }
  ending
}

fn main() -> u8 {
  options = cli.read<Options>("kettle") catch e { return cli.report(e) }
  var app = App(options.range else Random.below(random_ranges))
  ending = run_on_screen(edit app) catch e {
    return io.report(1, "kettle: can't use the terminal: {e}")
  }

  match ending {
    :quit => 0
    :interrupted => 130  // as a shell reports Ctrl-C
  }
}
