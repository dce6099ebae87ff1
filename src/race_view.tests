import ./app { countdown }
import ./player { at_the_gun, in_lobby, watching }
import ./rivals { Pace }
import ./typist

test "nobody moves during the countdown" {
  var player = in_lobby(40)
  player.press("\rKeep")
  expect player.screen().contains("On your marks... 3")
  player.wait(countdown)
  expect player.screen().contains("WALK!")
  expect ui.highlighted_text(player.frame()) == "K"
}

test "the cursor waits for the right key, and q is only a letter" {
  var player = at_the_gun(40)
  player.press("Keeq\x7f\r")
  expect ui.highlighted_text(player.frame()) == "p" and not player.session.has_quit()
}

test "pasting gets you nowhere" {
  var player = at_the_gun(40)
  player.session.send_event(:paste("Keep one foot"))
  expect ui.highlighted_text(player.frame()) == "K"
}

test "the passage scrolls, and the scoreboard keeps up" {
  var player = at_the_gun(40)
  player.walk_to(100)
  screen = player.screen()
  expect screen.contains("to run.") and not screen.contains("Keep one")
  expect screen.contains("0:20.0   1st    64 to go   60 wpm")
}

test "the marks under the passage start where the judge starts watching" {
  var player = at_the_gun(5)
  player.walk_to(47)
  expect player.screen().contains("No judge is looking")
  player.walk_to(48)
  expect player.screen().contains("Judge 2 is watching you")
  expect player.screen().lines()[21].char_list().find('2') == 2 + 48
}

test "a warning is announced for a moment, and its card stays" {
  var player = at_the_gun(5)
  player.burst_at([18])
  expect player.screen().contains(`Ran "the": WARNED by judge 1`)
  player.wait(2s)
  screen = player.screen()
  expect not screen.contains("WARNED")
  expect screen.contains("Warnings [1] [ ] [ ]") and screen.contains("can't warn you twice")
}

test "a warning is announced before the first step" {
  var player = at_the_gun(300)
  for key in "keep one".chars {
    player.wait(200ms)
    player.press("{key}")
  }

  player.press(" ")
  expect player.screen().contains(`Ran "Keep": WARNED by judge 5`)
}

test "a warning is still announced when the rush goes on into the next word" {
  var player = at_the_gun(5)
  player.burst_at([19, 20, 21])
  expect player.screen().contains(`Ran "the": WARNED by judge 1`)
}

test "a later burst in the same word is announced too" {
  var player = at_the_gun(5)
  player.burst_at([22])
  player.step(3s)
  player.burst_at([24])
  expect player.screen().contains(`Ran "ground": seen again by judge 1`)
}

test "a small window keeps the passage and the warnings" {
  var player = at_the_gun(5)
  player.burst_at([18])
  expect player.screen().contains("█")
  player.session.resize((44, 12))
  screen = player.screen()
  expect screen.contains("Keep one foot") and screen.contains("Warnings [1] [ ] [ ]")
  expect screen.contains("Enlarge the window")
}

test "the screen says who is giving cover" {
  var player = at_the_gun(60)
  player.burst_at([18])
  screen = player.screen()
  expect screen.contains(`Ran "the": hidden by`) and screen.contains("hides you from judge 1")
  expect screen.contains("Warnings [ ] [ ] [ ]")
}

test "a disqualified leader isn't shown in first place" {
  var player = at_the_gun(5)
  player.burst_at([18, 64, 95])
  expect player.screen_words().starts_with("0:18.7 DQ 68 to go")
}

test "a race that's won can't be given up" {
  var player = at_the_gun(5)
  player.walk_to(164)
  expect not player.screen().contains("give up")
}

table Tempo | gap: Duration {
  rushed    | 50ms
  steady    | 200ms
  halting   | 1s
}

fn strike_all(edit race: Race, keys: [(Tempo, Bool)]) {
  for (tempo, is_right) in keys {
    race.strike(if is_right { race.passage[race.steps] } else { '#' }, race.last_time() + tempo.gap)
  }
}

test "every burst and warning is in the news for two seconds, and no longer" (
  start: u8,
  keys: [(Tempo, Bool); 10],
  since: u8,
  pace: Pace,
) {
  var race = typist.one_lap(pace)
  typist.walk_to(edit race, Int(start) / 2)
  strike_all(edit race, keys)

  wait = 10ms * Int(since)
  var player = watching(race, wait)
  screen = player.screen()
  cutoff = race.last_time() + wait - 2s
  expect screen.contains(`Ran "`)
    == race.footfalls.any(footfall => footfall.stride.is_burst() and footfall.time > cutoff)
  if race.warnings.last() is some(warning) and race.footfalls[warning.footfall].time > cutoff {
    expect screen.contains("WARNED by judge {warning.judge.number}")
  } else {
    expect not screen.contains("WARNED")
  }
}

// The figure and the chart under the track.
fn shown_rhythm(wait: Duration, keys: [(Tempo, Bool)]) -> List<List<Char>> {
  var race = typist.lonely_lap()
  typist.step(edit race, wait)
  strike_all(edit race, keys)
  var player = watching(race, 0s)
  player.screen().lines()[17..20].map(line => copy line.pad_end(27).char_list()[..27])
}

test "the wait after the gun doesn't show in the rhythm" (wait: u16, keys: [(Tempo, Bool); 12]) {
  shown = shown_rhythm(1ms * Int(wait), keys)
  expect shown == shown_rhythm(200ms, keys) and shown[2].has('█')
}

test "the race offers Tab from 70 columns, and has its chart from 72" {
  var player = at_the_gun(5, :club)
  player.walk_to(10)
  (columns, offers_tab, has_chart) =
    each((69, false, false), (70, true, false), (71, true, false), (72, true, true))
  player.session.resize((columns, 24))
  expect player.screen().contains("Tab pause") == offers_tab
  expect player.screen().contains("█".repeat(10)) == has_chart
}
