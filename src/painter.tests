// The real game, on a terminal that's slow to take its frames.
import sim
import ./fake_terminal { SlowTerminal, Slowness, last_screen }
import ./main
import ./plan { Plan, ctrl_c, ctrl_z, plan_to_gun, short_heat, warm_up }
import ./player { final_screen }

with main

test "a steady typist walks cleanly on a terminal that can't keep up" {
  run_as_written()
  sim.set_max_delay(0ms)
  Env.arguments = ["--league", "olympic"]
  var plan = plan_to_gun()
  plan.press_each(100ms, warm_up)
  plan.press(2m, ctrl_c)
  with Stdout = SlowTerminal { byte_time: 125us } { _ = main.main() }
  screen = last_screen().text()
  expect screen.contains("YOU WON in 0:16.40") and screen.contains("0 rushed keys")
}

test "keys are timed as they arrive, and the screen catches up, however slow the terminal is" (
  slowness: Slowness,
  gaps: [u8; 12],
) {
  run_as_written()
  sim.set_max_delay(0ms)
  var plan = Plan {}, app = short_heat(0s)
  race = plan.type_short_race(gaps)
  plan.press(2m, ctrl_c)
  with Stdout = slowness.terminal() { _ = main.run_on_screen(edit app, none) }
  expect app.heat?.race == race
  expect last_screen().text() == final_screen(app)
}

test "Ctrl-Z waits for the frames on their way, and none lands in the shell" (slowness: Slowness) {
  run_as_written()
  Stdin.after(1s, "\r")
  Stdin.after(1100ms, ctrl_z)
  for second in 2..120 { Stdin.after(1s * second, ctrl_c) }  // None counts until the game is back.
  with Stdout = slowness.terminal() { expect main.main() == 130 }
  expect last_screen().text().contains("On your marks")

  after_leaving = Stdout.out.utf8_lossy().split_text("\x1b[?1049l").list()
  expect after_leaving[1..].map(output => output.cut_text("\x1b[?1049h").0) == ["", ""]
}
