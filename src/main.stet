// type-without-running [--pace WPM] [--league club|county|olympic]
//
// A typing race that's judged like race walking.
import cli
import io
import screen_io { ScreenIo }
import terminal
import extra/term_ui as ui
import ./app { App }
import ./keyboard
import ./league { League }
import ./rivals { Pace }
import ./view

// A typing race that's judged like race walking.
data Options {
  pace: Pace = 45,         // the rivals' speed in the first race, in words a minute
  league: League = :club,  // how strict the judges are
}

Options is cli.Cli { pace as "--pace WPM", league as "--league" }

// How long the program has to finish after a signal such as SIGTERM.
const time_to_stop = 5s

// Takes over the terminal, runs the view until it ends, and then puts the terminal back.
fn run_on_screen(edit app: App) -> ui.Ending {
  (ending, received) = terminal.full_screen(time_to_stop, screen => with ScreenIo = screen.io() {
    keyboard.run(edit app, (edit draft, now, edit provider) => with ui.View = edit provider {
      view.show(edit draft, now)
    })
  })

  // If a signal stopped the program, it exits by that signal once main has returned.
  if received is some(signal) { Signals.exit_with_signal(signal) }
  ending
}

fn main() -> u8 {
  options = cli.read<Options>("type-without-running") catch e { return cli.report(e) }
  var app = App { league: options.league, pace: options.pace }
  ending = run_on_screen(edit app) catch e {
    return io.report(1, "type-without-running: can't use the terminal: {e}")
  }

  match ending {
    :quit => 0
    :interrupted => 130  // as a shell reports Ctrl-C
  }
}
