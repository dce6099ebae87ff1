// Plans what a player does and when, and then has the game take it on the fake terminal.
import screen_io { ScreenIo }
import sim
import tasks
import terminal
import extra/term_ui as ui
import ./app { App }
import ./clocks { Now }
import ./fake_shell { Line, LineMode, Shell, TypedLine }
import ./fake_terminal { shrink_window }
import ./heat { Heat }
import ./keyboard
import ./main
import ./passages
import ./player { heat_with_gun }
import ./race { Race }
import ./saving { Place }
import ./typist

with main

pub const warm_up = passages.all[0].text
pub const short_passage = "Go on, then."
pub const ctrl_c = "\x03"
pub const ctrl_z = "\x1a"

// Inputs for a test to draw from.
pub table AnyInput | bytes: Str {
  rest_of_race     | "o on, then."
  right            | "G"
  wrong            | "#"
  accented         | "é"
  bracket          | "["
  capital_o        | "O"
  book             | "r"
  quit             | "q"
  enter            | "\r"
  tab              | "\t"
  escape           | "\x1b"
  up               | "\x1b[A"
  down             | "\x1b[B"
  alt_x            | "\x1bx"
  alt_bracket      | "\x1b["
  alt_o            | "\x1bO"
  paste            | "\x1b[200~G\x1a\x1b[201~"
}

// What brings the game back after Ctrl-Z.
pub type Return =
  | fg       // the fake shell
  | timeout  // With no shell, std gives up after a second.
  | signal   // a SIGCONT to std, on a terminal that holds no keys back

// What a player does, from the start of the game. `now` is when they last did something.
pub data Plan { back_by: Return = :fg, now: Duration = 0s, fg_times: List<Duration> = [] }

// Starts The Warm-Up from the lobby, and waits for the gun.
pub fn plan_to_gun(back_by: Return = :fg) -> Plan {
  var plan = Plan { back_by }
  plan.press(1s, "\r")
  plan.wait(app.countdown)
  plan
}

pub fn Plan.wait(edit self, time: Duration) { @now += time }

pub fn Plan.press(edit self, gap: Duration, keys: [u8]) {
  @wait(gap)
  Stdin.after(@now, keys)
}

pub fn Plan.press_each(edit self, gap: Duration, text: Str) {
  for key in text.bytes { @press(gap, [key]) }
}

// Types the short passage, with gaps in units of 2 ms. It returns the race that the keys should
// make, if the gun went as they began.
pub fn Plan.type_short_race(edit self, gaps: [u8; 12]) -> Race {
  var race = short_race()
  for index, gap in gaps {
    @press(2ms * Int(gap), [short_passage[index]])
    typist.step(edit race, 2ms * Int(gap))
  }

  race
}

pub fn Plan.fg(edit self, gap: Duration) {
  @wait(gap)
  if @back_by == :signal { Signals.after(@now, :cont) } else { @fg_times.push(@now) }
}

// Runs a view as `main.run_on_screen` does, but with the plan's shell under it. If the input stays
// open, Ctrl-C ends it.
pub fn Plan.run_view<S: Copy + Owned>(
  self,
  edit state: S,
  view: concurrent fn(edit S, Now, edit ui.ViewProvider),
) -> ui.Ending {
  run_as_written()
  sim.set_max_delay(0ms)
  if Stdin.stays_open { Stdin.after(@now + 100ms, ctrl_c) }
  start = Clock.monotonic()
  shell = Shell { exists: @back_by == :fg, fg_times: @fg_times.map(time => start + time) }
  changes = tasks.Notify.new()
  terminal.full_screen(main.time_to_stop, screen => with ScreenIo = screen.io() {
    with ScreenIo = shell, Line = TypedLine { changes } {
      with ScreenIo = LineMode { changes, is_on: @back_by != :signal } {
        keyboard.run(edit state, view)
      }
    }
  }).0
}

// Runs the game, with a book. Each pass of the view takes `pass_time`, as it does in a large
// window. The simulator can't hold up just one core, so test/large_window.stet tries a real one.
pub fn Plan.run(self, edit app: App, pass_time: Duration = 0s) -> ui.Ending {
  @run_view(edit app, (edit draft, now, edit provider) => with ui.View = edit provider {
    _ = tasks.sleep(pass_time)
    main.run_pass(edit draft, now, Place { file: "book", folder: none })
  })
}

// Plays from the lobby, against the slowest rivals in Club, and returns the game as it ended.
pub fn Plan.play(self) -> App {
  shrink_window()
  var app = App { pace: 5 }
  _ = @run(edit app)
  app
}

fn short_race() -> Race { Race.new(short_passage, 45, :olympic) }

pub fn short_heat(gun: Duration) -> App { App { pace: 45, heat: heat_with_gun(short_race(), gun) } }

pub fn heat_of(app: App) -> Heat { app.heat else panic("the race was given up") }
