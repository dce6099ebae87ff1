// First under a shell, then with none, and then with either.
import sim
import extra/term_ui as ui
import /test/screen_text { squeeze }
import ./app { App }
import ./fake_shell { ctrl_d }
import ./fake_terminal { SlowTerminal, Slowness, shrink_window, slow_terminal }
import ./heat { Heat }
import ./main
import ./plan {
  AnyInput, Plan, ctrl_c, ctrl_z, heat_of, plan_to_gun, short_heat, short_passage, warm_up,
}
import ./player { final_screen, never_suspended }

with main

test "Ctrl-Z stops the clock until the game is resumed, in any window" {
  var plan = Plan { back_by: :signal }, app = short_heat(0s)
  plan.press(200ms, "G")
  plan.press(100ms, ctrl_z)
  plan.press(600ms, "o")
  plan.fg(200ms)
  plan.press(400ms, " ")
  plan.wait(3500ms)
  _ = plan.run(edit app, each(0ms, 40ms))

  heat = heat_of(app)
  expect heat.race.footfalls.map(footfall => footfall.time) == [200ms, 700ms]
}

test "Ctrl-Z counts against a race only between the gun and the last key" {
  (at, counts) =
    each((999ms, false), (1001ms, true), (2100ms, true), (3399ms, true), (3401ms, false))
  var keys: List<(Duration, u8)> = [(at, 0x1a)]
  for index, key in short_passage.bytes {
    time = 1200ms + 200ms * index
    keys.push((if time < at { time } else { time + 500ms }, key))
  }

  var plan = Plan { back_by: :signal }, app = short_heat(1s)
  for (time, key) in keys.sorted() {
    plan.press(time - plan.now, [key])
    if time == at { plan.fg(500ms) }
  }

  plan.wait(1m)
  _ = plan.run(edit app, each(0ms, 40ms))
  screen = final_screen(app)
  expect screen.contains("YOU WON in 0:02.40")
  expect screen.lines().any(line => line.trim() == "No record: paused") == counts
}

test "under a shell, a key just after fg counts" {
  var plan = plan_to_gun()
  plan.press_each(200ms, warm_up[..19])
  plan.press(100ms, ctrl_z)
  plan.fg(10s)
  plan.press(100ms, warm_up[19..20])
  plan.press_each(200ms, warm_up[20..])
  expect squeeze(final_screen(plan.play()))
    .contains("YOU WON in 0:32.80 60 wpm 0 wrong keys 0 rushed keys 0 warnings No record: paused")
}

test "going to the shell doesn't get a steady typist disqualified, with Tab or without" {
  set_time_limit(120s)
  shrink_window()
  (uses_tab, time) = each((true, "2:08.35"), (false, "2:08.95"))
  var plan = plan_to_gun(), gap = 200ms
  for index, key in warm_up.bytes {
    plan.press(gap, [key])
    gap = 800ms
    if index + 1 is 19 | 50 | 100 {
      if uses_tab { plan.press(50ms, "\t") }
      plan.press(100ms, ctrl_z)
      plan.fg(10s)
      gap = 150ms
    }
  }

  var game = App { league: :olympic, pace: 5 }
  _ = plan.run(edit game)
  expect squeeze(final_screen(game))
    .contains("YOU WON in {time} 15 wpm 0 wrong keys 0 rushed keys 0 warnings No record: paused")
}

test "time in the shell is no part of the rhythm, and excuses no later key" {
  shrink_window()
  var plan = plan_to_gun()
  plan.press_each(200ms, warm_up[..18])
  plan.press(100ms, ctrl_z)
  plan.fg(10s)
  plan.press(100ms, warm_up[18..19])
  plan.press(40ms, warm_up[19..20])
  plan.press_each(200ms, warm_up[20..])

  var game = App { pace: 5 }
  _ = plan.run(edit game)
  report = squeeze(final_screen(game))
  expect report.contains("YOU WON in 0:32.64 60 wpm 0 wrong keys 1 rushed key 1 warning")
  expect report.contains("│ the 1 WARNED by judge 1")
}

// Each way to stop the clock between two keys.
table Stop      | keys: Str {
  not_at_all    | ""
  tab           | "\t"
  shell         | "\x1a"
  tab_and_shell | "\t\x1a"
  shell_and_tab | "\x1a\t"
  shell_twice   | "\x1a\x1a"
}

// The player waits `wait_ms` before each key of the stop, and stays in the shell for a second
// and `in_shell` units of 20 ms. If that's all over in less than a beat, they wait for the beat.
type SteadyKey { stop: Stop, wait_ms: u8, in_shell: u8 }

test "each key is judged by the real time since the last, however the clock was stopped" (
  keys: [SteadyKey; 12],
  pass_ms: u8,
) {
  shrink_window()
  beat = 600ms
  var plan = Plan {}, race_time = 0s, expected = List<(Duration, Duration)>()
  for index, key in keys {
    last_key = plan.now
    var is_paused = false
    for byte in key.stop.keys.bytes {
      wait = 1ms * (1 + Int(key.wait_ms))
      plan.press(wait, [byte])
      if not is_paused { race_time += wait }
      if byte == '\t' { is_paused = true } else { plan.fg(1s + 20ms * Int(key.in_shell)) }
    }

    wait = max(last_key + beat - plan.now, 1ms)
    plan.press(wait, [short_passage[index]])
    if not is_paused { race_time += wait }
    expected.push((race_time, plan.now - last_key))
  }

  var game = short_heat(0s)
  _ = plan.run(edit game, 100us * Int(pass_ms))
  race = heat_of(game).race
  expect race.footfalls.all(footfall => not footfall.stride.is_burst())
  expect race.footfalls.map(it => (it.time, it.stride.gap + it.stride.stopped)) == expected
  expect race.was_stopped == keys.any(key => key.stop != :not_at_all)
}

test "Ctrl-Z late in the countdown stops the game there, however late the shell appears" {
  set_time_limit(120s)
  var plan = Plan {}
  plan.press(15s, "\r")
  plan.press(2800ms, ctrl_z)
  plan.wait(200ms)
  plan.press_each(200ms, warm_up[..10])
  plan.fg(30s)
  plan.wait(200ms)  // the rest of the countdown
  plan.press_each(200ms, warm_up)

  var game = App { pace: 60 }
  _ = with Stdout = slow_terminal() { plan.run(edit game) }
  report = squeeze(final_screen(game))
  expect report.contains("4th in 0:32.80 60 wpm 0 wrong keys 0 rushed keys")
  expect report.contains("You set a first record")
}

test "no key after Ctrl-Z costs any time or a second fg, however late the shell appears" {
  set_time_limit(120s)
  var plan = plan_to_gun()
  plan.press_each(200ms, warm_up[..50])
  plan.press(200ms, ctrl_z)

  // How far behind the terminal is comes and goes, so a stall makes sure that the shell is late.
  pressed = Clock.monotonic() + plan.now
  stalling = SlowTerminal { ..slow_terminal(), stall: (pressed - 1s, pressed + 4s) }
  plan.press(3s, each(ctrl_z, "\x1b[A", "fg\r"))
  plan.fg(30s)
  plan.press_each(200ms, warm_up[50..])

  var game = App { pace: 60 }
  _ = with Stdout = stalling { plan.run(edit game) }
  race = heat_of(game).race
  expect race.footfalls[50].time == 10400ms and race.footfalls[50].at == 50
  expect squeeze(final_screen(game))
    .contains("4th in 0:33.00 60 wpm 0 wrong keys 0 rushed keys 0 warnings No record: paused")
}

// Ctrl-Z is followed by any input or another Ctrl-Z (none), each after so many units of 20 ms.
type Visit { strays: [(AnyInput?, u8); 3], ends_with_ctrl_c: Bool }

// A key of the race comes `gap` units of 2 ms after the last, or after `fg`. So does a Ctrl-Z
// before it.
type KeyAfterVisit { visit: Visit?, gap: u8 }

test "from Ctrl-Z until fg no time counts and nobody moves, whatever is typed and however late" (
  keys: [KeyAfterVisit; 8],
  gun: u8,
  slowness: Slowness,
  pass_ms: u8,
) {
  shrink_window()
  var plan = Plan {}, race_time = -4ms * Int(gun), times = List<Duration>(), has_stood_still = false
  var game = short_heat(-race_time)
  for key in keys {
    gap = 1ms + 2ms * Int(key.gap)
    if key.visit is some(visit) {
      plan.press(gap, ctrl_z)
      race_time += gap
      if race_time >= 0s { has_stood_still = true }
      for (stray, wait) in visit.strays { plan.press(20ms * Int(wait), stray?.bytes else ctrl_z) }
      if visit.ends_with_ctrl_c { plan.press(0s, ctrl_c) }
      plan.fg(1m)
    }

    plan.press(gap, short_passage[times.size..times.size + 1])
    race_time += gap
    if race_time >= 0s { times.push(race_time) }
  }

  _ = with Stdout = slowness.terminal() { plan.run(edit game, 1ms * Int(pass_ms)) }
  heat = heat_of(game)
  expect heat.race.footfalls.map(footfall => footfall.time) == times
  expect heat.race.steps == times.size and not heat.is_paused()
  expect heat.race.was_stopped == has_stood_still
}

fn steps_to_go(heat: Heat) -> Int { heat.race.passage.size - heat.race.steps }

test "with no shell, Ctrl-Z gets no warning for a steady typist who doesn't look up" {
  var plan = plan_to_gun(back_by: :timeout), gap = 200ms
  for index, key in warm_up.bytes {
    plan.press(replace(edit gap, 200ms), [key])
    if index + 1 is 19 | 59 | 104 {
      plan.press(100ms, ctrl_z)
      gap = 100ms
    }
  }

  race = heat_of(plan.play()).race
  expect race.status() == :walking and race.warnings.is_empty()
  expect race.footfalls.size == 164 - 3 * 5 and race.footfalls.all(it => not it.stride.is_burst())
}

// Presses Ctrl-Z, types four keys at a steady pace, and waits until 200 ms before the next is due.
fn type_past_ctrl_z(edit plan: Plan, keys: Str) {
  plan.press(100ms, ctrl_z)
  plan.press(100ms, keys[..1])
  plan.press_each(200ms, keys[1..])
  plan.wait(1100ms)
}

test "with no shell, the right keys don't move me while Ctrl-Z has the clock stopped" {
  var plan = plan_to_gun(back_by: :timeout)
  plan.press_each(200ms, warm_up[..19])
  type_past_ctrl_z(edit plan, warm_up[19..23])
  if each(true, false) {
    heat = heat_of(plan.play())
    expect steps_to_go(heat) == 145 and heat.race.warnings.is_empty()
  } else {
    plan.press_each(200ms, warm_up[19..])
    expect squeeze(final_screen(plan.play()))
      .contains("YOU WON in 0:33.70 58 wpm 0 wrong keys 0 rushed keys 0 warnings No record: paused")
  }
}

test "with no shell, wrong keys don't count while Ctrl-Z has the clock stopped" {
  var plan = plan_to_gun(back_by: :timeout)
  for index, key in warm_up.bytes {
    plan.press(200ms, [key])
    if index + 1 is 19 | 59 | 104 { type_past_ctrl_z(edit plan, "####") }
  }

  expect squeeze(final_screen(plan.play()))
    .contains("YOU WON in 0:35.50 55 wpm 0 wrong keys 0 rushed keys 0 warnings No record: paused")
}

test "with no shell, Esc doesn't give up while Ctrl-Z has the clock stopped" {
  var plan = plan_to_gun(back_by: :timeout)
  plan.press_each(200ms, warm_up[..50])
  plan.press(200ms, ctrl_z)
  plan.press(500ms, "\x1b")
  plan.wait(1500ms)

  heat = heat_of(plan.play())
  expect heat.is_running(never_suspended(plan.now)) and steps_to_go(heat) == 114
}

test "with no shell, a letter doesn't end Tab's pause while Ctrl-Z has the clock stopped" {
  var plan = plan_to_gun(back_by: :timeout)
  plan.press_each(200ms, warm_up[..50])
  plan.press(100ms, "\t")
  plan.press(100ms, ctrl_z)
  plan.press(500ms, warm_up[50..51])
  plan.wait(1500ms)

  heat = heat_of(plan.play())
  expect heat.is_paused()
    and heat.time(never_suspended(plan.now)) == 10100ms
    and steps_to_go(heat) == 114
}

test "with no shell, Ctrl-D doesn't quit while Ctrl-Z has the clock stopped" {
  var plan = plan_to_gun(back_by: :timeout)
  plan.press(100ms, ctrl_z)
  plan.press(200ms, ctrl_d)
  plan.press(200ms, "#")
  plan.press(1s, "K")
  footfalls = heat_of(plan.play()).race.footfalls
  expect footfalls.map(footfall => (footfall.key, footfall.time)) == [(Char('K'), 500ms)]
}

test "with no shell, Ctrl-Z excuses no later key" {
  var plan = plan_to_gun(back_by: :timeout)
  plan.press_each(200ms, warm_up[..18])
  plan.press(100ms, ctrl_z)
  plan.press(2s, warm_up[18..19])
  plan.press(40ms, warm_up[19..20])
  plan.press_each(200ms, warm_up[20..])

  report = squeeze(final_screen(plan.play()))
  expect report.contains("YOU WON in 0:33.54 59 wpm 0 wrong keys 1 rushed key 1 warning")
  expect report.contains("│ the 1 WARNED by judge 1")
}

test "with no shell, Ctrl-Z in the countdown delays the gun by a second, and costs no record" {
  var plan = Plan { back_by: :timeout }
  plan.press(1s, "\r")
  plan.press(2800ms, ctrl_z)
  plan.press_each(200ms, "Keep")
  plan.wait(400ms)  // the rest of that second, and of the countdown
  plan.press_each(200ms, warm_up)

  report = squeeze(final_screen(plan.play()))
  expect report.contains("YOU WON in 0:32.80 60 wpm 0 wrong keys")
  expect report.contains("You set a first record")
}

// Ctrl-Z, after a Tab or not, and then any input, each after so many milliseconds.
type Suspension { follows_tab: Bool, strays: [(AnyInput, u8); 3] }

test "with no shell, nothing that's typed in the second after Ctrl-Z does anything" (
  stops: [Suspension; 3],
  slowness: Slowness,
  pass_ms: u8,
) {
  shrink_window()
  var plan = Plan { back_by: :timeout }
  for index, stop in stops {
    plan.press(200ms, short_passage[index..index + 1])
    if stop.follows_tab { plan.press(100ms, "\t") }
    plan.press(100ms, ctrl_z)
    for (stray, wait) in stop.strays { plan.press(1ms * Int(wait), stray.bytes) }
    plan.wait(40s)  // The slowest terminal has caught up by then.
  }

  var game = short_heat(0s)
  ending = with Stdout = slowness.terminal() { plan.run(edit game, 1ms * Int(pass_ms)) }
  heat = heat_of(game)
  expect ending == :interrupted
  expect heat.race.footfalls.map(footfall => footfall.key) == short_passage[..3].char_list()
  expect heat.is_paused() == stops[2].follows_tab
}

// `offsets` says how far into each beat Ctrl-Z is pressed, if it is, in 256ths.
test "a typist who keeps the beat through any Ctrl-Z never runs, with a shell or without" (
  offsets: [u8?; 16],
  beat_units: u8,
  has_shell: Bool,
) {
  shrink_window()
  (beat, lead_in) = (20ms + 2ms * Int(beat_units), 6)
  var plan = Plan { back_by: if has_shell { :fg } else { :timeout } }
  var back_at = 0s
  var suspended = 0s
  var expected = List<Duration>()
  for index, offset in List<u8?>.filled(lead_in, none) + offsets {
    // A key that comes just as the game is back may count or not, so none does. The beat's keys
    // come at even milliseconds, and Ctrl-Z at odd ones.
    wait = offset.map(part => 1ms * ((beat.ms() * Int(part) / 256) | 1))
    if wait is some(gap) and plan.now + gap != back_at {
      plan.press(gap, ctrl_z)
      if plan.now > back_at {
        back_at = plan.now + 1s
        suspended += 1s
        plan.fg_times.push(back_at)
      }
    }

    plan.press(beat * (index + 1) - plan.now, "#")
    if plan.now > back_at { expected.push(plan.now - suspended) }
  }

  plan.wait(1s)
  var game = short_heat(0s)
  _ = plan.run(edit game)
  footfalls = heat_of(game).race.footfalls
  expect footfalls.all(footfall => not footfall.stride.is_burst())
  expect footfalls.map(footfall => footfall.time) == expected
}

// That's what a terminal sends for Ctrl-\, once the game has let go of it.
test "SIGQUIT ends the game, unless Ctrl-Z has the clock stopped" {
  run_as_written()
  sim.set_max_delay(0ms)
  (at, quits) = each((500ms, true), (1500ms, false), (2500ms, true))
  Stdin.after(1s, ctrl_z)
  Signals.after(at, :quit)
  Stdin.after(3s, "q")
  expect (main.main() == 0) != quits
  expect Terminal.mode is :normal and Signals.exit_signal == if quits { some(:quit) } else { none }
}

test "a view that panics at Ctrl-Z doesn't leave the game deaf" {
  sim.allow_panics(1)
  var plan = Plan { back_by: :timeout }, state = 0
  plan.press(1s, ctrl_z)
  plan.wait(4s)
  ending = plan.run_view(
    edit state,
    (edit _draft, _, edit provider) => with ui.View = edit provider {
      ui.intercept_keys(event => event is :key(:char('z'), :ctrl) and panic("a bug"))
    },
  )

  expect ending == :interrupted
}
