import /test/screen_text { squeeze }
import ./app { App }
import ./book { Book }
import ./fake_terminal { Slowness, last_screen, shrink_window }
import ./heat { Heat, report_delay }
import ./main
import ./plan { AnyInput, Plan, heat_of, plan_to_gun, short_heat, short_passage, warm_up }
import ./player { final_screen, heat_with_gun, never_suspended }
import ./race { Race }
import ./rhythm { StoppedTime }
import ./view

with main

test "a steady typist walks cleanly in a very large window" {
  var plan = Plan {}
  plan.press(100ms, warm_up[..1])
  plan.press_each(15ms, warm_up[1..])
  plan.wait(2m)

  var app = App { pace: 5, heat: heat_with_gun(Race.new(warm_up, 5, :olympic), 0s) }
  _ = plan.run(edit app, 6ms)
  screen = last_screen().text()
  expect screen.contains("YOU WON in 0:02.54") and screen.contains(" 0 rushed keys")
}

test "keys are timed as they arrive, however long a frame takes to work out" (
  pass_ms: u8,
  gaps: [u8; 12],
) {
  var plan = Plan {}, app = short_heat(100ms)
  plan.press(99ms, "G")  // A false start stays one, even if the game gets to it after the gun.
  plan.wait(1ms)
  race = plan.type_short_race(gaps)
  plan.wait(2m)
  _ = plan.run(edit app, 1ms * Int(pass_ms))
  expect app.heat?.race == race
  expect last_screen().text() == final_screen(app)
}

test "when the input ends, the keys before that still count" {
  Stdin.stays_open = false
  var plan = Plan {}, app = short_heat(0s)
  race = plan.type_short_race([10; 12])
  expect plan.run(edit app, 100ms) == :interrupted
  expect app.heat?.race == race
}

// `pause` is how long after a Tab the key comes, in units of 20 ms. It's none if there's no Tab.
type PausedKey { gap: u8, pause: u8? }

test "the clock stops as Tab arrives, however long a frame takes to work out" (
  pass_ms: u8,
  keys: [PausedKey; 12],
) {
  var plan = Plan {}, race_time = 0s, expected = List<(Duration, StoppedTime)>()
  for index, key in keys {
    plan.wait(2ms * Int(key.gap))
    race_time += 2ms * Int(key.gap)
    if key.pause is not none { plan.press(0s, "\t") }
    stopped = 20ms * Int(key.pause else 0)
    plan.press(stopped, [short_passage[index]])
    expected.push((race_time, stopped))
  }

  plan.wait(2m)
  var app = short_heat(0s)
  _ = plan.run(edit app, 1ms * Int(pass_ms))
  heat = heat_of(app)
  expect heat.race.footfalls.map(footfall => (footfall.time, footfall.stride.stopped)) == expected
  expect heat.race.was_stopped == keys.any(key => key.pause is not none)
}

// Longer than the gap between these tests' keys, as at 1000 by 300.
const slow_pass = 80ms

test "Esc gives up and q quits, however far behind the screen is" {
  shrink_window()
  var plan = plan_to_gun()
  plan.press(200ms, warm_up[..1])
  plan.press_each(60ms, warm_up[1..150])
  plan.press(60ms, "\x1b")
  plan.press(1s, "q")

  var game = App { pace: 5 }
  expect plan.run(edit game, slow_pass) == :quit and not Fs.files.has("book")
}

test "arrows and Alt keys are neither Esc nor footfalls, however far behind the screen is" {
  shrink_window()
  var plan = plan_to_gun()
  plan.press(200ms, warm_up[..1])
  plan.press_each(60ms, warm_up[1..150])
  plan.press(20ms, "\x1b[A")
  plan.press(20ms, "\x1bx")
  plan.press(20ms, warm_up[150..151])
  plan.press_each(60ms, warm_up[151..])

  var game = App { pace: 5 }
  _ = plan.run(edit game, slow_pass)
  report = squeeze(final_screen(game))
  expect report.contains("YOU WON in 0:09.98 197 wpm 0 wrong keys")
  expect report.contains("You set a first record") and Fs.files.has("book")
}

test "Enter leaves the report, even if the screen hasn't got to it yet" {
  shrink_window()
  var plan = plan_to_gun()
  plan.press_each(1ms, warm_up)
  plan.press(each(report_delay, 2s), "\r")
  plan.press(1ms, "q")

  var game = App { pace: 5 }
  expect plan.run(edit game, each(0ms, 5ms, 8ms, 11ms, slow_pass)) == :quit
}

// It comes 60 ms and `gap` units of 10 ms after the last, or else just when a report would be due.
// A connection may hold up all but its first byte, for up to 40 ms.
type TimedInput { input: AnyInput, gap: u8?, held_up: u8? }

// The game with no terminal to wait for, which is given each key whole, at its time.
fn play_plainly(edit app: App, keys: [(Duration, Text)]) -> ui.Ending {
  var session = ui.Session.new((80, 24))
  for (elapsed, key) in keys {
    // The screen for that moment is drawn first.
    for bytes in ["", key] {
      session.send_keys(bytes)
      _ = session.render((edit provider) => with ui.View = edit provider {
        view.show(edit app, never_suspended(elapsed))
      })
    }

    if session.has_quit() { return :quit }
  }

  :interrupted
}

// Leaves out what saving changes.
fn without_book(app: App) -> App {
  heat = app.heat.map(it => Heat { ..it, is_result_taken: false, comparison: none })
  App { ..app, heat, book: Book.new(), can_save: true }
}

test "keys do the same, however slow the terminal is and however far behind the screen" (
  inputs: [TimedInput; 10],
  opening: [u8; 12],
  starts_at: u8,
  slowness: Slowness,
  pass_ms: u8,
) {
  // The race may be under way or over, with words in its report.
  var plan = Plan {}, keys = List<(Duration, Text)>()
  for index in 0..min(Int(starts_at) % 24, 12) {
    plan.press(1ms * Int(opening[index]), short_passage[index..index + 1])
    keys.push((plan.now, short_passage[index..index + 1]))
  }

  for timed in inputs {
    gap = timed.gap.map(units => 60ms + 10ms * Int(units)) else report_delay
    bytes = timed.input.bytes.bytes
    if timed.held_up is some(delay) and bytes.size > 1 and timed.input != :rest_of_race {
      plan.press(gap, bytes[..1])
      plan.press(1ms * (Int(delay) % 41), bytes[1..])
    } else {
      plan.press(gap, bytes)
    }

    keys.push((plan.now, timed.input.bytes))
  }

  var game = short_heat(0s), plain = short_heat(0s)
  ending = with Stdout = slowness.terminal() { plan.run(edit game, 1ms * Int(pass_ms)) }
  expect ending == play_plainly(edit plain, keys)
  expect without_book(game) == without_book(plain)
}
