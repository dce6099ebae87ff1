// Tab's pause, as the player sees it. suspension.tests has Ctrl-Z.
import ./app { countdown }
import ./league { League }
import ./player { Player, at_the_gun, in_lobby }
import ./wording

const paused = "PAUSED: type to go on"

// Presses Tab 200 ms after this key, and types the next key 10 s later.
fn pause_after(edit player: Player, key: Size) {
  player.walk_to(key)
  player.wait(200ms)
  player.press("\t")
  stopped = player.screen()
  expect stopped.contains(paused)
  for _ in 0..10 {
    player.wait(1s)
    expect player.screen() == stopped
  }

  player.step(0s)
}

test "Tab stops the clock with the race in view, and the next character is a step" {
  var player = at_the_gun(5, :club)
  player.walk_to(50)
  player.wait(200ms)
  running = player.screen()
  player.press("\t")
  for wait in [0s, 5s, 5s] {
    player.wait(wait)
    screen = player.screen()
    expect screen.contains(paused) and screen.contains("0:10.2   1st   114 to go   59 wpm")
    expect screen.lines()[1..18] == running.lines()[1..18]  // the track
    expect screen.lines()[20..] == running.lines()[20..]    // the passage
    expect not screen.contains("…")
  }

  player.step(0s)
  expect player.screen().contains("0:10.2   1st   113 to go")
  expect not player.screen().contains("PAUSED")
  expect player.finish().contains(
    "YOU WON in 0:32.80 60 wpm 0 wrong keys 0 rushed keys 0 warnings "
      + "No record: paused County would have found it clean"
  )
}

test "no rival moves during a pause, and the race goes on as if there had been none" {
  var player = at_the_gun(60, :club), unpaused = at_the_gun(60, :club)
  for key in [50, 100, 150] {
    pause_after(edit player, key)
    unpaused.walk_to(key + 1)
    expect player.screen() == unpaused.screen()
  }

  for screen in [player.finish(), unpaused.finish()] {
    expect ["3rd Chen 0:32.47", "4th You 0:32.80", "5th Dasha 0:33.46"].all(
      line => screen.contains(line)
    )
  }
}

test "the time up to Tab counts, and a pause of any length doesn't" {
  var player = at_the_gun(5, :club)
  player.walk_to(50)
  player.wait(1s)
  player.press("\t")
  player.wait(each(0s, 1m, 1000h))
  expect player.screen_words().starts_with("0:11.0 ")
  player.step(0s)
  expect player.finish().contains("YOU WON in 0:33.60 59 wpm")
}

test "a race can be paused before its first key" {
  var player = at_the_gun(5, :club)
  pause_after(edit player, 0)
  screen = player.finish()
  expect screen.contains("YOU WON in 0:32.80") and screen.contains("No record: paused")
}

test "a pause at every other key doesn't slow the rhythm" {
  var player = at_the_gun(5)
  for key in 10..30 by 2 { pause_after(edit player, key) }
  expect player.finish().contains("YOU WON in 0:32.80 60 wpm 0 wrong keys 0 rushed keys")
}

test "a steady typist isn't called running for pressing Tab just after a key" {
  var player = at_the_gun(5, each(League.all))
  tab_gap = each(0ms, 40ms)

  // Each of these is in plain sight of a different judge.
  for key in [19, 59, 104] {
    player.walk_to(key)
    player.wait(tab_gap)
    player.press("\t")
    player.step(10s)
    expect player.screen().lines()[17].contains("_".repeat(18))  // No bar reaches "run".
  }

  screen = player.finish()
  expect screen.contains("YOU WON in {wording.official_time(32200ms + tab_gap * 3)}")
  expect screen.contains(" 0 rushed keys 0 warnings")
  expect screen.contains("would have found it clean") == (player.app.league != :olympic)
}

test "Tab doesn't hide a key that's rushed even with its pause counted" {
  (pause, warnings, county) = each(
    (29ms, "1 warning", "given 1 warning"),
    (30ms, "0 warnings", "given 1 warning"),
    (46ms, "0 warnings", "given 1 warning"),
    (47ms, "0 warnings", "found it clean"),
  )
  var player = at_the_gun(5, :club)
  player.walk_to(19)
  player.wait(20ms)
  player.press("\t")
  player.step(pause)
  expect player.finish().contains("{warnings} No record: paused County would have {county}")
}

test "the race mentions Tab beside Esc only while it's running" {
  var player = in_lobby(5)
  player.press("\r")
  expect not player.screen().contains("Tab")
  player.wait(countdown)
  expect player.screen().contains("Tab pause   Esc give up")
  player.press("\t")
  expect not player.screen().contains("Tab") and player.screen().contains("Esc give up")
  player.walk_to(163)
  expect player.screen().contains("Tab pause   Esc give up")
  player.walk_to(164)
  expect not player.screen().contains("Tab")
}

test "a small window keeps its clock, and shows a pause along with the latest warning" {
  var player = at_the_gun(5)
  player.burst_at([18])
  player.session.resize((each(56, 69, 70), 12))
  expect not player.screen().lines()[0].contains("…")
  player.press("\t")
  player.wait(1m)
  player.session.resize((44, 12))
  expect player.screen().contains(paused) and player.screen().contains("WARNED by judge 1")
}

test "Tab does nothing in the countdown, or between the end of the race and the report" {
  var player = in_lobby(5, :club)
  player.press("\r")
  player.wait(countdown - 1ms)
  before = player.app
  player.press("\t")
  expect player.app == before
  player.wait(1ms)

  // With a burst, there's a photo that Tab could open. Three make a disqualification.
  for at in each(List<Size>(), [19], [19, 59, 104]) {
    player.walk_to(at)
    player.step(40ms)
  }

  if player.screen().contains("give up") { player.walk_to(164) }
  ended = player.app
  player.wait(500ms)
  player.press("\t")
  player.wait(999ms)
  expect not player.screen().contains("Results") and player.app == ended
  player.wait(1ms)
  expect player.screen().contains("Results") and not player.screen().contains("paused")
}
