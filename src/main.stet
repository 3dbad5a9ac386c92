// Finding the Rising Air: a glider race on the terminal.
import cli
import io
import screen_io { ScreenIo }
import terminal
import extra/term_ui as ui
import ./app { App }
import ./view

// Race a glider across country by circling in rising air.
data Options {
  day: u32?,  // fly this day's weather and course, in place of a random one
}

Options is cli.Cli { day as "DAY" }

// How long the program has to finish after a signal such as SIGTERM.
const time_to_stop = 5s

// Takes over the terminal, runs the view until it ends, and then puts the terminal back.
fn run_on_screen(edit app: App) -> ui.Ending {
  (ending, received) = terminal.full_screen(time_to_stop, screen => with ScreenIo = screen.io() {
    // Plain `run` would copy the record of the whole race for every frame.
    options = ui.Options { uses_mouse: false }
    ui.run_without_undo(options, (edit provider) => with ui.View = edit provider {
      view.show(edit app)
    })
  })

  // If a signal stopped the program, it exits by that signal once main has returned.
  if received is some(signal) { Signals.exit_with_signal(signal) }
  ending
}

fn main() -> u8 {
  options = cli.read<Options>("rising-air") catch e { return cli.report(e) }
  var app = App.new(if options.day is some(day) { Int(day) } else { 1 + Random.below(9999) })
  ending = run_on_screen(edit app) catch e {
    return io.report(1, "rising-air: can't use the terminal: {e}")
  }

  match ending {
    :quit => 0
    :interrupted => 130  // as a shell reports Ctrl-C
  }
}
