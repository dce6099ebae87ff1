// These tests run the real main on a fake terminal. Time is simulated, so waiting takes no time.
import sim
import sockets { FakeSignals }
import system { FakeDisk, FakeEnv, FakeLog, FakeStdin, FakeStdout }
import tasks
import unix { FakeTerminal }
import extra/tui
import /test/screen_text { squeeze }
import ./app { Heat, Time }
import ./book { Book }
import ./passages
import ./player { final_screen }
import ./race { Race }
import ./rhythm { Rest }
import ./typist

with Env = FakeEnv.new(),
  Fs, Disk, FileInfo, FileControl = FakeDisk.new(),
  Log = FakeLog.new(),
  Signals = FakeSignals.new(),
  Stdin = FakeStdin { input: [], stays_open: true },
  Stdout, Console = FakeStdout.new(),
  Terminal = FakeTerminal.new()

test "q quits, and the terminal is put back" {
  // If the q were lost, the program would rightly keep running.
  run_as_written()
  Stdin.after(1s, "\x1b[B")
  Stdin.after(2s, "q")
  expect main() == 0 and Terminal.mode is :normal
  expect Stdout.out.contains("about 45 words")
}

test "Ctrl-C isn't a success" {
  run_as_written()
  Stdin.after(1s, "\x03")
  expect main() == 130
}

test "the terminal is put back after SIGTERM" {
  run_as_written()  // If the signal were lost, the program would rightly keep running.
  Signals.after(1s, :term)
  _ = main()
  expect Terminal.mode is :normal and Signals.exit_signal == :term
}

// That's what a terminal sends for Ctrl-\, once the game has let go of it.
test "SIGQUIT ends the game, unless Ctrl-Z has the clock stopped" {
  run_as_written()
  sim.set_max_delay(0ms)
  (at, quits) = each((500ms, true), (1500ms, false), (2500ms, true))
  Stdin.after(1s, ctrl_z)
  Signals.after(at, :quit)
  Stdin.after(3s, "q")
  expect (main() == 0) != quits
  expect Terminal.mode is :normal and Signals.exit_signal == if quits { some(:quit) } else { none }
}

test "it says so if there's no terminal" {
  Terminal.attached = false
  expect main() == 1 and Log.lines.any(line => line.contains("can't use the terminal"))
}

test "a pace that's out of range is refused" {
  Env.arguments = ["--pace", each("4", "301", "brisk")]
  expect main() == 2
}

test "the league is Club, unless an option names another" {
  run_as_written()
  (arguments, name) = each((List<Text>(), "Club"), (["--league", "county"], "County"))
  Env.arguments = arguments
  Stdin.after(1s, "q")
  expect main() == 0 and last_screen().text().contains("League   {name}")
}

test "any other league is refused" {
  Env.arguments = ["--league", each("world", "", "c")]
  expect main() == 2
}

// A terminal that takes `byte_time` over each byte that it's sent, and takes none during its stall.
type SlowTerminal { byte_time: Duration, stall: (MonotonicTime, MonotonicTime)? = none }

SlowTerminal is Stdout {
  forward write, flush

  fn write_unbuffered(self, data: [u8], more_ms: Int) -> Stdout.write_unbuffered {
    now = Clock.monotonic()
    stalled = if @stall is some((start, end)) and start <= now < end { end - now } else { 0s }
    if not tasks.sleep(stalled + @byte_time * data.size) is :woke { return :canceled }
    Stdout.write_unbuffered(data, more_ms)
  }
}

// What the terminal showed just before the program left the full screen.
fn last_screen() -> tui.Frame {
  var pane = tui.Pane.new(80, 24, 0)
  _ = pane.push(Stdout.out.cut_bytes("\x1b[?1049l").0)
  pane.frame(0)
}

test "a steady typist walks cleanly on a terminal that can't keep up" {
  run_as_written()
  sim.set_max_delay(0ms)
  Env.arguments = ["--league", "olympic"]
  Stdin.after(1s, "\r")
  for at, key in passages.all[0].text.bytes { Stdin.after(4100ms + 100ms * at, [key]) }
  Stdin.after(2m, "\x03")
  with Stdout = SlowTerminal { byte_time: 125us } { _ = main() }
  screen = last_screen().text()
  expect screen.contains("YOU WON in 0:16.40") and screen.contains("0 rushed keys")
}

// Up to half a millisecond a byte, with a stall of up to 25 s that begins in the first five.
type Slowness { byte_time: u8, stall_start: u8, stall_length: u8 }

fn Slowness.terminal(self) -> SlowTerminal {
  start = Clock.monotonic() + 20ms * Int(@stall_start)
  SlowTerminal {
    byte_time: 2us * Int(@byte_time),
    stall: (start, start + 100ms * Int(@stall_length)),
  }
}

const short_passage = "Go on, then."

// Has the short passage's keys arrive after the gun, and returns the race that they should make.
fn send_race(gun: Duration, gaps: [u8; 12]) -> Race {
  var race = Race.new(short_passage, 45, :olympic)
  for gap in gaps {
    key = race.passage[race.steps]
    typist.step(edit race, 2ms * Int(gap))
    Stdin.after(gun + race.last_time(), "{key}")
  }

  race
}

fn short_heat(gun: Duration) -> App {
  App { pace: 45, heat: Heat { race: Race.new(short_passage, 45, :olympic), gun } }
}

test "keys are timed as they arrive, and the screen catches up, however slow the terminal is" (
  slowness: Slowness,
  gaps: [u8; 12],
) {
  run_as_written()
  sim.set_max_delay(0ms)
  race = send_race(0s, gaps)
  var app = short_heat(0s)
  Stdin.after(2m, "\x03")
  with Stdout = slowness.terminal() { _ = run_on_screen(edit app, none) }
  expect app.heat?.race == race
  expect last_screen().text() == final_screen(app)
}

test "Ctrl-Z waits for the frames on their way, and none lands in the shell" (slowness: Slowness) {
  run_as_written()
  Stdin.after(1s, "\r")
  Stdin.after(1100ms, "\x1a")
  for second in 2..120 { Stdin.after(1s * second, "\x03") }  // None counts until the game is back.
  with Stdout = slowness.terminal() { expect main() == 130 }
  expect last_screen().text().contains("On your marks")

  after_leaving = Stdout.out.utf8_lossy().split_text("\x1b[?1049l").list()
  expect after_leaving[1..].map(output => output.cut_text("\x1b[?1049h").0) == ["", ""]
}

// Like `run_on_screen`, but each pass of the view takes this long, as it does in a large window.
// The simulator can't hold up just one core, so test/large_window.stet tries a real one.
fn run_slowly(edit app: App, pass_time: Duration) -> ui.Ending {
  terminal.full_screen(time_to_stop, screen => with ScreenIo = screen.io() {
    keyboard.run(edit app, (edit draft, time, edit provider) => with ui.View = edit provider {
      _ = tasks.sleep(pass_time)
      view.show(edit draft, time)
    })
  }).0
}

test "a steady typist walks cleanly in a very large window" {
  run_as_written()
  sim.set_max_delay(0ms)
  text = passages.all[0].text
  var app = App { pace: 5, heat: Heat { race: Race.new(text, 5, :olympic), gun: 0s } }
  for at, key in text.bytes { Stdin.after(100ms + 15ms * at, [key]) }
  Stdin.after(2m, "\x03")
  _ = run_slowly(edit app, 6ms)
  screen = last_screen().text()
  expect screen.contains("YOU WON in 0:02.54") and screen.contains(" 0 rushed keys")
}

test "keys are timed as they arrive, however long a frame takes to work out" (
  pass_ms: u8,
  gaps: [u8; 12],
) {
  run_as_written()
  sim.set_max_delay(0ms)
  Stdin.after(99ms, "G")  // A false start stays one, even if the game gets to it after the gun.
  race = send_race(100ms, gaps)
  var app = short_heat(100ms)
  Stdin.after(2m, "\x03")
  _ = run_slowly(edit app, 1ms * Int(pass_ms))
  expect app.heat?.race == race
  expect last_screen().text() == final_screen(app)
}

test "Ctrl-Z stops the clock until the game is resumed, in any window" {
  run_as_written()
  sim.set_max_delay(0ms)
  var app = short_heat(0s)
  Stdin.after(200ms, "G")
  Stdin.after(300ms, "\x1a")
  Stdin.after(900ms, "o")
  Signals.after(1100ms, :cont)
  Stdin.after(1500ms, " ")
  Stdin.after(5s, "\x03")
  _ = run_slowly(edit app, each(0ms, 40ms))

  heat = app.heat else panic("the race was given up")
  expect heat.race.footfalls.map(footfall => footfall.time) == [200ms, 700ms]
}

test "when the input ends, the keys before that still count" {
  run_as_written()
  sim.set_max_delay(0ms)
  Stdin.stays_open = false
  race = send_race(0s, [10; 12])
  var app = short_heat(0s)
  expect run_slowly(edit app, 100ms) == :interrupted
  expect app.heat?.race == race
}

test "Ctrl-Z counts against a race only between the gun and the last key" {
  run_as_written()
  sim.set_max_delay(0ms)
  (at, counts) =
    each((999ms, false), (1001ms, true), (2100ms, true), (3399ms, true), (3401ms, false))
  var keys: List<(Duration, u8)> = [(at, 0x1a)]
  for index, key in short_passage.bytes {
    time = 1200ms + 200ms * index
    keys.push((if time < at { time } else { time + 500ms }, key))
  }

  for (time, key) in keys.sorted() { Stdin.after(time, [key]) }
  Signals.after(at + 500ms, :cont)
  var app = short_heat(1s)
  Stdin.after(1m, "\x03")
  _ = run_slowly(edit app, each(0ms, 40ms))
  screen = final_screen(app)
  expect screen.contains("YOU WON in 0:02.40")
  expect screen.lines().any(line => line.trim() == "No record: paused") == counts
}

// `away` is how long after a Tab the key comes, in units of 20 ms. It's none if there's no Tab.
type PausedKey { gap: u8, away: u8? }

test "the clock stops as Tab arrives, however long a frame takes to work out" (
  pass_ms: u8,
  keys: [PausedKey; 12],
) {
  run_as_written()
  sim.set_max_delay(0ms)
  var now = 0s, race_time = 0s, expected = List<(Duration, Rest)>()
  for index, key in keys {
    now += 2ms * Int(key.gap)
    race_time += 2ms * Int(key.gap)
    if key.away is not none { Stdin.after(now, "\t") }
    rest = 20ms * Int(key.away else 0)
    now += rest
    Stdin.after(now, [short_passage[index]])
    expected.push((race_time, rest))
  }

  var app = short_heat(0s)
  Stdin.after(2m, "\x03")
  _ = run_slowly(edit app, 1ms * Int(pass_ms))
  heat = app.heat else panic("the race was given up")
  expect heat.race.footfalls.map(footfall => (footfall.time, footfall.stride.rest)) == expected
  expect heat.race.was_paused == keys.any(key => key.away is not none)
}

// A shell in which `fg` is run at each of these times. It fails a game that needs one more.
// If there's no shell, std waits a second for the game to be stopped, and then goes on.
type Shell { exists: Bool, fg_times: List<MonotonicTime> }

Shell is ScreenIo {
  forward size, palette, is_full_screen, hold, release, draw, write, read, wait_for_resize

  fn suspend(self) -> ScreenIo.suspend {
    if not @exists { return ScreenIo.suspend() }

    now = Clock.monotonic()
    fg = @fg_times.first_where(time => time > now) else panic("the game was left in the shell")
    if tasks.sleep(fg - now) is :woke { :resumed } else { :canceled }
  }
}

locked port Line = TypedLine { set_held, is_held, add, take_ready }

// Input that the terminal has, and hasn't given to the game.
type TypedLine { changes: tasks.Notify, is_holding: Bool = false, keys: List<u8> = [] }

fn TypedLine.set_held(edit self, is_held: Bool) {
  @is_holding = is_held
  @changes.wake_all()
}

fn TypedLine.is_held(self) -> Bool { @is_holding }

fn TypedLine.add(edit self, typed: [u8]) { @keys.extend(typed) }

fn TypedLine.take_ready(edit self) -> List<u8>? {
  if @is_holding or @keys.is_empty() { none } else { replace(edit @keys, []) }
}

// A game that suspends itself puts the terminal back to reading whole lines. So the terminal holds
// what's typed, and gives it all at once when the game is back. Ctrl-D ends one read.
type LineMode { changes: tasks.Notify }

LineMode is ScreenIo {
  forward size, palette, is_full_screen, hold, release, draw, write, wait_for_resize

  fn read(self, max_bytes: Size) -> ScreenIo.read {
    loop {
      (input, held) = tasks.race(
        () => ScreenIo.read(max_bytes),
        () => @changes.wait_for_item(() => Line.take_ready()),
      )
      if held is :ok(keys) {
        return :bytes(if input is :bytes(typed) { keys + typed } else { keys })
      }

      if not Line.is_held() { return input }
      :bytes(typed) = input else return input
      if typed == ctrl_d.bytes { return :closed }
      Line.add(typed)
    }
  }

  fn suspend(self) -> ScreenIo.suspend {
    Line.set_held(true)
    outcome = ScreenIo.suspend()
    Line.set_held(false)
    outcome
  }
}

// What a player does, from the start of the game. `now` is when they last did something.
type Plan { has_shell: Bool = true, now: Duration = 0s, fg_times: List<Duration> = [] }

fn Plan.press(edit self, gap: Duration, keys: [u8]) {
  @now += gap
  Stdin.after(@now, keys)
}

fn Plan.press_each(edit self, gap: Duration, text: Str) {
  for key in text.bytes { @press(gap, [key]) }
}

fn Plan.fg(edit self, gap: Duration) {
  @now += gap
  @fg_times.push(@now)
}

// Runs the game as `run_slowly` does, but with the plan's shell and a book, and ends it with
// Ctrl-C.
fn Plan.run(self, edit app: App, pass_time: Duration = 0s) -> ui.Ending {
  run_as_written()
  sim.set_max_delay(0ms)
  Stdin.after(@now + 100ms, "\x03")
  start = Clock.monotonic()
  shell = Shell { exists: @has_shell, fg_times: @fg_times.map(time => start + time) }
  changes = tasks.Notify.new()
  terminal.full_screen(time_to_stop, screen => with ScreenIo = screen.io() {
    with ScreenIo = shell, Line = TypedLine { changes } {
      with ScreenIo = LineMode { changes } {
        keyboard.run(edit app, (edit draft, time, edit provider) => with ui.View = edit provider {
          _ = tasks.sleep(pass_time)
          view.show(edit draft, time)
          saving.save_result(edit draft, Place { file: "book", folder: none })
        })
      }
    }
  }).0
}

// Frames are most of the cost of a test.
fn shrink_window() { (Terminal.columns, Terminal.rows) = (20, 2) }

const warm_up = passages.all[0].text
const ctrl_d = "\x04"
const ctrl_z = "\x1a"

// Starts The Warm-Up from the lobby, and waits for the gun.
fn plan_to_gun(has_shell: Bool = true) -> Plan {
  var plan = Plan { has_shell }
  plan.press(1s, "\r")
  plan.now += app.countdown
  plan
}

test "going to the shell doesn't get a steady typist disqualified, with Tab or without" {
  set_time_limit(120s)
  shrink_window()
  (uses_tab, time) = each((true, "2:08.35"), (false, "2:08.95"))
  var plan = plan_to_gun(), gap = 200ms
  for index, key in warm_up.bytes {
    plan.press(gap, [key])
    gap = 800ms
    if index + 1 is 19 | 50 | 100 {
      if uses_tab { plan.press(50ms, "\t") }
      plan.press(100ms, ctrl_z)
      plan.fg(10s)
      gap = 150ms
    }
  }

  var game = App { league: :olympic, pace: 5 }
  _ = plan.run(edit game)
  expect squeeze(final_screen(game))
    .contains("YOU WON in {time} 15 wpm 0 wrong keys 0 rushed keys 0 warnings No record: paused")
}

test "time in the shell is no part of the rhythm, and excuses no later key" {
  shrink_window()
  var plan = plan_to_gun()
  plan.press_each(200ms, warm_up[..18])
  plan.press(100ms, ctrl_z)
  plan.fg(10s)
  plan.press(100ms, warm_up[18..19])
  plan.press(40ms, warm_up[19..20])
  plan.press_each(200ms, warm_up[20..])

  var game = App { pace: 5 }
  _ = plan.run(edit game)
  report = squeeze(final_screen(game))
  expect report.contains("YOU WON in 0:32.64 60 wpm 0 wrong keys 1 rushed key 1 warning")
  expect report.contains("│ the 1 WARNED by judge 1")
}

// Each way to stop the clock between two keys.
table Pause     | keys: Str {
  not_at_all    | ""
  tab           | "\t"
  shell         | "\x1a"
  tab_and_shell | "\t\x1a"
  shell_and_tab | "\x1a\t"
  shell_twice   | "\x1a\x1a"
}

// The player waits `wait_ms` before each key of the pause, and stays in the shell for a second
// and `away` units of 20 ms. If that's all over in less than a beat, they wait for the beat.
type SteadyKey { pause: Pause, wait_ms: u8, away: u8 }

test "each key is judged by the real time since the last, however the clock was stopped" (
  keys: [SteadyKey; 12],
  pass_ms: u8,
) {
  shrink_window()
  beat = 600ms
  var plan = Plan {}, race_time = 0s, expected = List<(Duration, Duration)>()
  for index, key in keys {
    last_key = plan.now
    var is_paused = false
    for byte in key.pause.keys.bytes {
      wait = 1ms * (1 + Int(key.wait_ms))
      plan.press(wait, [byte])
      if not is_paused { race_time += wait }
      if byte == '\t' { is_paused = true } else { plan.fg(1s + 20ms * Int(key.away)) }
    }

    wait = max(last_key + beat - plan.now, 1ms)
    plan.press(wait, [short_passage[index]])
    if not is_paused { race_time += wait }
    expected.push((race_time, plan.now - last_key))
  }

  var game = short_heat(0s)
  _ = plan.run(edit game, 100us * Int(pass_ms))
  race = game.heat?.race else panic("the race was given up")
  expect race.footfalls.all(footfall => not footfall.stride.is_burst())
  expect race.footfalls.map(it => (it.time, it.stride.gap + it.stride.rest)) == expected
  expect race.was_paused == keys.any(key => key.pause != :not_at_all)
}

// Longer than the gap between these tests' keys, as at 1000 by 300.
const slow_pass = 80ms

test "Esc gives up and q quits, however far behind the screen is" {
  shrink_window()
  var plan = plan_to_gun()
  plan.press(200ms, warm_up[..1])
  plan.press_each(60ms, warm_up[1..150])
  plan.press(60ms, "\x1b")
  plan.press(1s, "q")

  var game = App { pace: 5 }
  expect plan.run(edit game, slow_pass) == :quit and not Fs.files.has("book")
}

test "arrows and Alt keys are neither Esc nor footfalls, however far behind the screen is" {
  shrink_window()
  var plan = plan_to_gun()
  plan.press(200ms, warm_up[..1])
  plan.press_each(60ms, warm_up[1..150])
  plan.press(20ms, "\x1b[A")
  plan.press(20ms, "\x1bx")
  plan.press(20ms, warm_up[150..151])
  plan.press_each(60ms, warm_up[151..])

  var game = App { pace: 5 }
  _ = plan.run(edit game, slow_pass)
  report = squeeze(final_screen(game))
  expect report.contains("YOU WON in 0:09.98 197 wpm 0 wrong keys")
  expect report.contains("You set a first record") and Fs.files.has("book")
}

table Input    | bytes: Str {
  rest_of_race | "o on, then."
  right        | "G"
  wrong        | "#"
  accented     | "é"
  bracket      | "["
  capital_o    | "O"
  book         | "r"
  quit         | "q"
  enter        | "\r"
  tab          | "\t"
  escape       | "\x1b"
  up           | "\x1b[A"
  down         | "\x1b[B"
  alt_x        | "\x1bx"
  alt_bracket  | "\x1b["
  alt_o        | "\x1bO"
  paste        | "\x1b[200~G\x1a\x1b[201~"
}

// It comes 60 ms and `gap` units of 10 ms after the last, or else just when a report would be due.
// A connection may hold up all but its first byte, for up to 40 ms.
type TimedInput { input: Input, gap: u8?, held_up: u8? }

// The game with no terminal to wait for, which is given each key whole, at its time.
fn play_plainly(edit app: App, keys: [(Duration, Text)]) -> ui.Ending {
  var session = ui.Session.new((80, 24))
  for (now, key) in keys {
    // The screen for that moment is drawn first.
    for bytes in ["", key] {
      session.send_keys(bytes)
      _ = session.render((edit provider) => with ui.View = edit provider {
        view.show(edit app, Time { now })
      })
    }

    if session.has_quit() { return :quit }
  }

  :interrupted
}

// Leaves out what saving changes.
fn without_book(app: App) -> App {
  heat = app.heat.map(it => Heat { ..it, is_result_taken: false, comparison: none })
  App { ..app, heat, book: Book.new(), is_saving: true }
}

test "keys do the same, however slow the terminal is and however far behind the screen" (
  inputs: [TimedInput; 10],
  opening: [u8; 12],
  starts_at: u8,
  slowness: Slowness,
  pass_ms: u8,
) {
  // The race may be under way or over, with words in its report.
  var plan = Plan {}, keys = List<(Duration, Text)>()
  for index in 0..min(Int(starts_at) % 24, 12) {
    plan.press(1ms * Int(opening[index]), short_passage[index..index + 1])
    keys.push((plan.now, short_passage[index..index + 1]))
  }

  for timed in inputs {
    gap = timed.gap.map(units => 60ms + 10ms * Int(units)) else app.final_pause
    bytes = timed.input.bytes.bytes
    if timed.held_up is some(delay) and bytes.size > 1 and timed.input != :rest_of_race {
      plan.press(gap, bytes[..1])
      plan.press(1ms * (Int(delay) % 41), bytes[1..])
    } else {
      plan.press(gap, bytes)
    }

    keys.push((plan.now, timed.input.bytes))
  }

  var game = short_heat(0s), plain = short_heat(0s)
  ending = with Stdout = slowness.terminal() { plan.run(edit game, 1ms * Int(pass_ms)) }
  expect ending == play_plainly(edit plain, keys)
  expect without_book(game) == without_book(plain)
}

test "Enter leaves the report, even if the screen hasn't got to it yet" {
  shrink_window()
  var plan = plan_to_gun()
  plan.press_each(1ms, warm_up)
  plan.press(each(app.final_pause, 2s), "\r")
  plan.press(1ms, "q")

  var game = App { pace: 5 }
  expect plan.run(edit game, each(0ms, 5ms, 8ms, 11ms, slow_pass)) == :quit
}

// It takes 5 KB a second, and a race in color draws about three times that.
fn slow_terminal() -> SlowTerminal {
  Env.vars["TERM"] = "xterm-256color"
  SlowTerminal { byte_time: 200us }
}

test "Ctrl-Z late in the countdown stops the game there, however late the shell appears" {
  set_time_limit(120s)
  var plan = Plan {}
  plan.press(15s, "\r")
  plan.press(2800ms, ctrl_z)
  plan.now += 200ms
  plan.press_each(200ms, warm_up[..10])
  plan.fg(30s)
  plan.now += 200ms  // the rest of the countdown
  plan.press_each(200ms, warm_up)

  var game = App { pace: 60 }
  _ = with Stdout = slow_terminal() { plan.run(edit game) }
  report = squeeze(final_screen(game))
  expect report.contains("4th in 0:32.80 60 wpm 0 wrong keys 0 rushed keys")
  expect report.contains("You set a first record")
}

test "no key after Ctrl-Z costs any time or a second fg, however late the shell appears" {
  set_time_limit(120s)
  var plan = plan_to_gun()
  plan.press_each(200ms, warm_up[..50])
  plan.press(200ms, ctrl_z)

  // How far behind the terminal is comes and goes, so a stall makes sure that the shell is late.
  pressed = Clock.monotonic() + plan.now
  stalling = SlowTerminal { ..slow_terminal(), stall: (pressed - 1s, pressed + 4s) }
  plan.press(3s, each(ctrl_z, "\x1b[A", "fg\r"))
  plan.fg(30s)
  plan.press_each(200ms, warm_up[50..])

  var game = App { pace: 60 }
  _ = with Stdout = stalling { plan.run(edit game) }
  race = game.heat?.race else panic("the race was given up")
  expect race.footfalls[50].time == 10400ms and race.footfalls[50].at == 50
  expect squeeze(final_screen(game))
    .contains("4th in 0:33.00 60 wpm 0 wrong keys 0 rushed keys 0 warnings No record: paused")
}

// Ctrl-Z is followed by any input or another Ctrl-Z (none), each after so many units of 20 ms.
type Visit { strays: [(Input?, u8); 3], ends_with_ctrl_c: Bool }

// A key of the race comes `gap` units of 2 ms after the last, or after `fg`. So does a Ctrl-Z
// before it.
type KeyAfterVisit { visit: Visit?, gap: u8 }

test "from Ctrl-Z until fg no time counts and nobody moves, whatever is typed and however late" (
  keys: [KeyAfterVisit; 8],
  gun: u8,
  slowness: Slowness,
  pass_ms: u8,
) {
  shrink_window()
  var plan = Plan {}, race_time = -4ms * Int(gun), times = List<Duration>(), has_stood_still = false
  var game = short_heat(-race_time)
  for key in keys {
    gap = 1ms + 2ms * Int(key.gap)
    if key.visit is some(visit) {
      plan.press(gap, ctrl_z)
      race_time += gap
      if race_time >= 0s { has_stood_still = true }
      for (stray, wait) in visit.strays { plan.press(20ms * Int(wait), stray?.bytes else ctrl_z) }
      if visit.ends_with_ctrl_c { plan.press(0s, "\x03") }
      plan.fg(1m)
    }

    plan.press(gap, short_passage[times.size..times.size + 1])
    race_time += gap
    if race_time >= 0s { times.push(race_time) }
  }

  _ = with Stdout = slowness.terminal() { plan.run(edit game, 1ms * Int(pass_ms)) }
  heat = game.heat else panic("the race was given up")
  expect heat.race.footfalls.map(footfall => footfall.time) == times
  expect heat.race.steps == times.size and heat.paused_at is none
  expect heat.race.was_paused == has_stood_still
}

// Plays against the slowest rivals, in Club.
fn Plan.play(self) -> App {
  shrink_window()
  var game = App { pace: 5 }
  _ = @run(edit game)
  game
}

fn App.expect_heat(self) -> Heat { @heat else panic("the race was given up") }

fn Heat.steps_to_go(self) -> Int { @race.passage.size - @race.steps }

test "with no shell, Ctrl-Z gets no warning for a steady typist who doesn't look up" {
  var plan = plan_to_gun(has_shell: false), gap = 200ms
  for index, key in warm_up.bytes {
    plan.press(replace(edit gap, 200ms), [key])
    if index + 1 is 19 | 59 | 104 {
      plan.press(100ms, ctrl_z)
      gap = 100ms
    }
  }

  race = plan.play().expect_heat().race
  expect race.status() == :walking and race.warnings.is_empty()
  expect race.footfalls.size == 164 - 3 * 5 and race.footfalls.all(it => not it.stride.is_burst())
}

// Presses Ctrl-Z, types four keys at a steady pace, and waits until 200 ms before the next is due.
fn Plan.type_past_ctrl_z(edit self, keys: Str) {
  @press(100ms, ctrl_z)
  @press(100ms, keys[..1])
  @press_each(200ms, keys[1..])
  @now += 1100ms
}

test "with no shell, the right keys don't move me while Ctrl-Z has the clock stopped" {
  var plan = plan_to_gun(has_shell: false)
  plan.press_each(200ms, warm_up[..19])
  plan.type_past_ctrl_z(warm_up[19..23])
  if each(true, false) {
    heat = plan.play().expect_heat()
    expect heat.steps_to_go() == 145 and heat.race.warnings.is_empty()
  } else {
    plan.press_each(200ms, warm_up[19..])
    expect squeeze(final_screen(plan.play()))
      .contains("YOU WON in 0:33.70 58 wpm 0 wrong keys 0 rushed keys 0 warnings No record: paused")
  }
}

test "with no shell, wrong keys don't count while Ctrl-Z has the clock stopped" {
  var plan = plan_to_gun(has_shell: false)
  for index, key in warm_up.bytes {
    plan.press(200ms, [key])
    if index + 1 is 19 | 59 | 104 { plan.type_past_ctrl_z("####") }
  }

  expect squeeze(final_screen(plan.play()))
    .contains("YOU WON in 0:35.50 55 wpm 0 wrong keys 0 rushed keys 0 warnings No record: paused")
}

test "with no shell, Esc doesn't give up while Ctrl-Z has the clock stopped" {
  var plan = plan_to_gun(has_shell: false)
  plan.press_each(200ms, warm_up[..50])
  plan.press(200ms, ctrl_z)
  plan.press(500ms, "\x1b")
  plan.now += 1500ms

  heat = plan.play().expect_heat()
  expect heat.is_running(plan.now) and heat.steps_to_go() == 114
}

test "with no shell, a letter doesn't end Tab's pause while Ctrl-Z has the clock stopped" {
  var plan = plan_to_gun(has_shell: false)
  plan.press_each(200ms, warm_up[..50])
  plan.press(100ms, "\t")
  plan.press(100ms, ctrl_z)
  plan.press(500ms, warm_up[50..51])
  plan.now += 1500ms

  heat = plan.play().expect_heat()
  expect heat.paused_at is not none and heat.time(plan.now) == 10100ms and heat.steps_to_go() == 114
}

test "with no shell, Ctrl-D doesn't quit while Ctrl-Z has the clock stopped" {
  var plan = plan_to_gun(has_shell: false)
  plan.press(100ms, ctrl_z)
  plan.press(200ms, ctrl_d)
  plan.press(200ms, "#")
  plan.press(1s, "K")
  footfalls = plan.play().expect_heat().race.footfalls
  expect footfalls.map(footfall => (footfall.key, footfall.time)) == [(Char('K'), 500ms)]
}

test "with no shell, Ctrl-Z excuses no later key" {
  var plan = plan_to_gun(has_shell: false)
  plan.press_each(200ms, warm_up[..18])
  plan.press(100ms, ctrl_z)
  plan.press(2s, warm_up[18..19])
  plan.press(40ms, warm_up[19..20])
  plan.press_each(200ms, warm_up[20..])

  report = squeeze(final_screen(plan.play()))
  expect report.contains("YOU WON in 0:33.54 59 wpm 0 wrong keys 1 rushed key 1 warning")
  expect report.contains("│ the 1 WARNED by judge 1")
}

test "with no shell, Ctrl-Z in the countdown delays the gun by a second, and costs no record" {
  var plan = Plan { has_shell: false }
  plan.press(1s, "\r")
  plan.press(2800ms, ctrl_z)
  plan.press_each(200ms, "Keep")
  plan.now += 400ms  // the rest of that second, and of the countdown
  plan.press_each(200ms, warm_up)

  report = squeeze(final_screen(plan.play()))
  expect report.contains("YOU WON in 0:32.80 60 wpm 0 wrong keys")
  expect report.contains("You set a first record")
}

test "under a shell, a key just after fg counts" {
  var plan = plan_to_gun()
  plan.press_each(200ms, warm_up[..19])
  plan.press(100ms, ctrl_z)
  plan.fg(10s)
  plan.press(100ms, warm_up[19..20])
  plan.press_each(200ms, warm_up[20..])
  expect squeeze(final_screen(plan.play()))
    .contains("YOU WON in 0:32.80 60 wpm 0 wrong keys 0 rushed keys 0 warnings No record: paused")
}

// `offsets` says how far into each beat Ctrl-Z is pressed, if it is, in 256ths.
test "a typist who keeps the beat through any Ctrl-Z never runs, with a shell or without" (
  offsets: [u8?; 16],
  beat_units: u8,
  has_shell: Bool,
) {
  shrink_window()
  (beat, lead_in) = (20ms + 2ms * Int(beat_units), 6)
  var plan = Plan { has_shell }, back_at = 0s, away = 0s, expected = List<Duration>()
  for index, offset in List<u8?>.filled(lead_in, none) + offsets {
    // A key that comes just as the game is back may count or not, so none does. The beat's keys
    // come at even milliseconds, and Ctrl-Z at odd ones.
    wait = offset.map(part => 1ms * ((beat.ms() * Int(part) / 256) | 1))
    if wait is some(gap) and plan.now + gap != back_at {
      plan.press(gap, ctrl_z)
      if plan.now > back_at {
        back_at = plan.now + 1s
        away += 1s
        plan.fg_times.push(back_at)
      }
    }

    plan.press(beat * (index + 1) - plan.now, "#")
    if plan.now > back_at { expected.push(plan.now - away) }
  }

  plan.now += 1s
  var game = short_heat(0s)
  _ = plan.run(edit game)
  footfalls = game.expect_heat().race.footfalls
  expect footfalls.all(footfall => not footfall.stride.is_burst())
  expect footfalls.map(footfall => footfall.time) == expected
}

// Ctrl-Z, after a Tab or not, and then any input, each after so many milliseconds.
type Stop { follows_tab: Bool, strays: [(Input, u8); 3] }

test "with no shell, nothing that's typed in the second after Ctrl-Z does anything" (
  stops: [Stop; 3],
  slowness: Slowness,
  pass_ms: u8,
) {
  shrink_window()
  var plan = Plan { has_shell: false }
  for index, stop in stops {
    plan.press(200ms, short_passage[index..index + 1])
    if stop.follows_tab { plan.press(100ms, "\t") }
    plan.press(100ms, ctrl_z)
    for (stray, wait) in stop.strays { plan.press(1ms * Int(wait), stray.bytes) }
    plan.now += 40s  // The slowest terminal has caught up by then.
  }

  var game = short_heat(0s)
  ending = with Stdout = slowness.terminal() { plan.run(edit game, 1ms * Int(pass_ms)) }
  heat = game.expect_heat()
  expect ending == :interrupted
  expect heat.race.footfalls.map(footfall => footfall.key) == short_passage[..3].char_list()
  expect (heat.paused_at is not none) == stops[2].follows_tab
}

test "a view that panics at Ctrl-Z doesn't leave the game deaf" {
  run_as_written()
  sim.allow_panics(1)
  Stdin.after(1s, ctrl_z)
  Stdin.after(5s, "\x03")
  var state = 0
  (ending, _) = terminal.full_screen(time_to_stop, screen => with ScreenIo = screen.io() {
    keyboard.run(edit state, (edit _draft, _, edit provider) => with ui.View = edit provider {
      ui.intercept_keys(event => if event is :key(:char('z'), :ctrl) {
        panic("a bug")
      } else {
        false
      })
    })
  })

  expect ending == :interrupted
}
