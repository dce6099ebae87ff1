// type-without-running [--pace WPM] [--league club|county|olympic] [--book FILE]
//
// A typing race that's judged like race walking.
import cli
import io
import screen_io { ScreenIo }
import terminal
import extra/term_ui as ui
import ./app { App }
import ./clocks { Now }
import ./keyboard
import ./league { League }
import ./rivals { Pace }
import ./saving { Place }
import ./view

// A typing race that's judged like race walking.
data Options {
  pace: Pace?,      // the rivals' speed in the first race, in words a minute
  league: League?,  // how strict the judges are
  book: cli.File?,  // keep the record book in this file
}

Options is cli.Cli {
  pace as "--pace WPM", league as "--league", book as "--book FILE"
}

// The rivals' pace for a new player.
const first_pace = 45

// How long the program has to finish after a signal such as SIGTERM.
pub const time_to_stop = 5s

// One pass of the view, which runs after every key or timer, and the save that it may call for.
pub fn run_pass(edit app: App, now: Now, place: Place?) {
  view.show(edit app, now)
  saving.save_result(edit app, place)
}

// Takes over the terminal, runs the view until it ends, and then puts the terminal back.
pub fn run_on_screen(edit app: App, place: Place?) -> ui.Ending {
  (ending, received) = terminal.full_screen(time_to_stop, screen => with ScreenIo = screen.io() {
    keyboard.run(edit app, (edit draft, now, edit provider) => with ui.View = edit provider {
      run_pass(edit draft, now, place)
    })
  })

  // If a signal stopped the program, it exits by that signal once main has returned.
  if received is some(signal) { Signals.exit_with_signal(signal) }
  ending
}

pub fn main() -> u8 {
  options = cli.read<Options>("type-without-running") catch e { return cli.report(e) }
  place = saving.place(options.book)
  var app = App { pace: first_pace }
  saving.open(edit app, place)
  if options.league is some(league) { app.league = league }
  if options.pace is some(pace) { app.pace = pace }

  ending = run_on_screen(edit app, place) catch e {
    return io.report(1, "type-without-running: can't use the terminal: {e}")
  }

  match ending {
    :quit => 0
    :interrupted => 130  // as a shell reports Ctrl-C
  }
}
