import ./app { Heat, countdown, final_pause }
import ./book { Book }
import ./league { League }
import ./player { Player, at_the_gun, in_lobby, report_words, watching }
import ./report
import ./rivals { Pace }
import ./track
import ./typist { Script }

test "the arrows choose the passage and the rivals" {
  var player = in_lobby(40)
  player.press("\x1b[B\x1b[C")
  expect player.screen().contains("The Last Bus")
  expect player.screen().contains("about 45 words")
  player.press("\r")
  expect player.screen().contains("A punctual archaeologist")
}

test "the other two arrows go back" {
  var player = in_lobby(40)
  player.press("\x1b[A\x1b[D")
  expect player.app == App { league: :olympic, pace: 35, passage: passages.all.size - 1 }
}

test "Tab goes round the leagues, and the lobby explains each one's limit" {
  var player = in_lobby(40, :club)
  for (name, limit) in [
    ("Club", "four times"),
    ("County", "three times"),
    ("Olympic", "twice"),
    ("Club", "four times"),
  ] {
    screen = player.screen_words()
    expect screen.contains("League {name}") and screen.contains("more than {limit} as fast")
    expect not screen.contains("…")
    player.press("\t")
  }
}

test "the race and the report name the league, which Tab can't change once it has begun" {
  (league, name) = each((League.club, "Club"), (:county, "County"), (:olympic, "Olympic"))
  var player = at_the_gun(5, league)
  player.press("\t")
  player.session.resize(each((80, 24), (44, 12)))
  expect player.screen().contains("Warnings [ ] [ ] [ ] in {name}")
  expect player.finish().contains("{name}: YOU WON") and player.app.league == league
}

test "nobody moves during the countdown" {
  var player = in_lobby(40)
  player.press("\rKeep")
  expect player.screen().contains("On your marks... 3")
  player.wait(countdown)
  expect player.screen().contains("WALK!")
  expect ui.highlighted_text(player.frame()) == "K"
}

test "the cursor waits for the right key, and q is only a letter" {
  var player = at_the_gun(40)
  player.press("Keeq\x7f\r")
  expect ui.highlighted_text(player.frame()) == "p" and not player.session.has_quit()
}

test "pasting gets you nowhere" {
  var player = at_the_gun(40)
  player.session.send_event(:paste("Keep one foot"))
  expect ui.highlighted_text(player.frame()) == "K"
}

test "the passage scrolls, and the scoreboard keeps up" {
  var player = at_the_gun(40)
  player.walk_to(100)
  screen = player.screen()
  expect screen.contains("to run.") and not screen.contains("Keep one")
  expect screen.contains("0:20.0   1st    64 to go   60 wpm")
}

test "Esc gives up" {
  var player = at_the_gun(40)
  player.press("Ke\x1b")
  expect player.app == App { league: :olympic, pace: 40 }
}

test "the marks under the passage start where the judge starts watching" {
  var player = at_the_gun(5)
  player.walk_to(47)
  expect player.screen().contains("No judge is looking")
  player.walk_to(48)
  expect player.screen().contains("Judge 2 is watching you")
  expect player.screen().lines()[21].char_list().find('2') == 2 + 48
}

test "a warning is announced for a moment, and its card stays" {
  var player = at_the_gun(5)
  player.burst_at([18])
  expect player.screen().contains(`Ran "the": WARNED by judge 1`)
  player.wait(2s)
  screen = player.screen()
  expect not screen.contains("WARNED")
  expect screen.contains("Warnings [1] [ ] [ ]") and screen.contains("can't warn you twice")
}

test "a warning is announced before the first step" {
  var player = at_the_gun(300)
  for key in "keep one".chars {
    player.wait(200ms)
    player.press("{key}")
  }

  player.press(" ")
  expect player.screen().contains(`Ran "Keep": WARNED by judge 5`)
}

test "a warning is still announced when the rush goes on into the next word" {
  var player = at_the_gun(5)
  player.burst_at([19, 20, 21])
  expect player.screen().contains(`Ran "the": WARNED by judge 1`)
}

test "a later burst in the same word is announced too" {
  var player = at_the_gun(5)
  player.burst_at([22])
  player.step(3s)
  player.burst_at([24])
  expect player.screen().contains(`Ran "ground": seen again by judge 1`)
}

test "a small window keeps the passage and the warnings" {
  var player = at_the_gun(5)
  player.burst_at([18])
  expect player.screen().contains("█")
  player.session.resize((44, 12))
  screen = player.screen()
  expect screen.contains("Keep one foot") and screen.contains("Warnings [1] [ ] [ ]")
  expect screen.contains("Enlarge the window")
}

test "the screen says who is giving cover" {
  var player = at_the_gun(60)
  player.burst_at([18])
  screen = player.screen()
  expect screen.contains(`Ran "the": hidden by`) and screen.contains("hides you from judge 1")
  expect screen.contains("Warnings [ ] [ ] [ ]")
}

fn after_race(pace: Int, bursts: [Size]) -> Player {
  var player = at_the_gun(pace)
  player.burst_at(bursts)
  _ = player.finish()
  player
}

test "the fastest steady rhythm wins" {
  var player = after_race(55, [])
  screen = player.screen()
  expect screen.contains("YOU WON in 0:32.80") and screen.contains("2nd  Amara 0:33.13")
  expect screen.contains("You never broke stride")
  player.press("\r")
  expect player.app == App { league: :olympic, pace: 57, passage: 1 }
}

test "the report names the words, even if the typist carries on after being disqualified" {
  var player = after_race(5, [18, 19, 29, 64, 95])
  screen = player.screen_words()
  expect screen.contains("DISQUALIFIED by judges 1, 2, 3") and screen.contains("DQ You")
  expect screen.contains("0 wrong keys 5 rushed keys 3 warnings")
  expect screen.contains("the 2 WARNED by judge 1")
  expect screen.contains("and 1 nobody was looking")
  expect screen.contains("The 1 WARNED by judge 2")
  expect screen.contains("zigzag 1 WARNED by judge 3")
}

test "a disqualified leader isn't shown in first place" {
  var player = at_the_gun(5)
  player.burst_at([18, 64, 95])
  expect player.screen_words().starts_with("0:18.7 DQ 68 to go")
}

test "a race that's won can't be given up" {
  var player = at_the_gun(5)
  player.walk_to(164)
  expect not player.screen().contains("give up")
}

test "a short window still lists the words" {
  var player = after_race(5, [18])
  player.session.resize((80, 12))
  expect player.screen_words().contains("the 1 WARNED by judge 1")
}

test "Tab shows a photo of the selected word" {
  var player = after_race(5, [18, 29])
  player.press("\x1b[B\t")
  expect player.screen()
    .contains(`"and" at 0:05.70: a step of 50 ms, against your rhythm of 200 ms`)
  expect player.screen().has('@')
  player.press("\t")
  expect player.screen().contains("Results")
}

test "the headline and the results agree about a lower place" {
  var player = after_race(60, [])
  screen = player.screen_words()
  expect screen.contains("You finished 4th in 0:32.80")

  lines = [
    "1st Amara 0:30.37", "2nd Bruno 0:31.53", "3rd Chen 0:32.47", "4th You 0:32.80",
    "5th Dasha 0:33.46", "6th Emil 0:34.89", "7th Farid 0:36.44",
  ]
  expect lines.all(line => screen.contains(line))
}

// The Last Bus in Olympic, with a key every 100 ms unless it's one of the odd ones.
const last_bus = Script { league: :olympic, passage: 1, gap: 100ms }

// The seventh key is the only burst, and the report's only line.
fn expect_warned_at_seventh_key(race: Race) {
  expect race.footfalls[6].stride.is_burst() and report.temptations(race).size == 1
  screen = report_words(race)
  expect screen.contains(" 1 rushed key 1 warning")
  expect screen.contains("│ punctual 1 WARNED by judge 5")
}

test "a late start costs time, but earns no warning" {
  (wait, headline) = each(
    (100ms, "YOU WON in 0:19.30 116 wpm"),
    (1s, "YOU WON in 0:20.20 111 wpm"),
    (30s, "YOU WON in 0:49.20 46 wpm"),
    (400s, "You finished 2nd in 6:59.20 5 wpm"),
  )
  race = Script { ..last_bus, wait, odd_gaps: [(2, 400ms), (3, 400ms)] }.race()
  expect report_words(race).contains("{headline} 0 wrong keys 0 rushed keys 0 warnings")
}

test "the sixth key can't be a burst" {
  race = Script { ..last_bus, gap: 200ms, odd_gaps: [(6, 50ms)] }.race()
  expect report_words(race).contains(" 0 rushed keys")
}

test "the seventh key can be a burst, even if the first was wrong" {
  (wrong_keys, count) = each((0, " 0 wrong keys"), (1, " 1 wrong key"))
  race = Script { ..last_bus, gap: 200ms, odd_gaps: [(7, 50ms)], wrong_keys }.race()
  expect_warned_at_seventh_key(race)
  expect report_words(race).contains(count)
}

test "three slow gaps at the start are the rhythm, after any wait" {
  odd_gaps: List<(Int, Duration)> = [(2, 400ms), (3, 400ms), (4, 400ms)]
  expect_warned_at_seventh_key(Script { ..last_bus, wait: each(100ms, 1s), odd_gaps }.race())
}

test "the seventh key is a burst only past the league's limit" {
  (gap, easiest_to_warn) = each((120ms, 3), (119ms, 2), (80ms, 2), (79ms, 1), (60ms, 1), (59ms, 0))
  league = each(League.all)
  race = Script { league, passage: 1, gap: 240ms, odd_gaps: [(7, gap)] }.race()
  if Int(league) >= easiest_to_warn {
    expect_warned_at_seventh_key(race)
  } else {
    expect report_words(race).contains(" 0 rushed keys 0 warnings")
  }
}

test "a finish brings the next league's opinion" {
  expect report_words(Script {}.race()).contains("County would have found it clean")

  club = report_words(typist.three_quick_keys(:club).race())
  expect club.contains("YOU WON in 0:32.42") and club.contains(" 0 rushed keys 0 warnings")
  expect club.contains("County would have given 1 warning ")

  county = report_words(typist.three_quick_keys(:county).race())
  expect county.contains("YOU WON in 0:32.42") and county.contains(" 1 rushed key 1 warning")
  expect county.contains("WARNED by judge 1")
  expect county.contains("Olympic would have disqualified you")

  twice = Script { league: :county, odd_gaps: [(20, 80ms), (60, 80ms)] }
  expect report_words(twice.race()).contains("Olympic would have given 2 warnings")
}

test "the next league's judges can't see through the same rivals either" {
  (pace, opinion) = each((5, "given 1 warning"), (60, "found it clean"))
  var race = typist.one_lap(pace, :club)
  typist.burst_at(edit race, [22])
  typist.walk_to(edit race, 168)
  expect report_words(race).contains("County would have {opinion}")
}

test "there's no second opinion in Olympic, or of a disqualification" {
  script =
    each(Script { league: :olympic }, Script { odd_gaps: [(20, 40ms), (60, 40ms), (105, 40ms)] })
  expect not report_words(script.race()).contains("would have")
}

test "a finish that can't be a record stands, and the report says why" {
  sloppy = report_words(Script { wrong_keys: 19 }.race())
  expect sloppy.contains("YOU WON in 0:36.60")
  expect sloppy.contains("No record: over 1 key in 10 wrong County")

  hasty = report_words(Script { gap: 38ms }.race())
  expect hasty.contains(" 308 wpm") and hasty.contains("No record: over 300 words a minute County")
}

test "the report has room for every reason at once" {
  var player = at_the_gun(5)
  player.press("#".repeat(19) + "\x1a")

  // A Session can't be resumed after Ctrl-Z, so a new one takes over.
  player.session = ui.Session.new((80, 24))
  player.wait(countdown)
  player.press(passages.all[0].text)
  player.wait(final_pause)
  expect player.screen()
    .contains("No record: paused, over 1 key in 10 wrong, over 300 words a minute")
}

const paused = "PAUSED: type to go on"

// Presses Tab 200 ms after this key, and types the next key 10 s later.
fn Player.pause_after(edit self, key: Size) {
  @walk_to(key)
  @wait(200ms)
  @press("\t")
  stopped = @screen()
  expect stopped.contains(paused)
  for _ in 0..10 {
    @wait(1s)
    expect @screen() == stopped
  }

  @step(0s)
}

test "Tab stops the clock with the race in view, and the next character is a step" {
  var player = at_the_gun(5, :club)
  player.walk_to(50)
  player.wait(200ms)
  running = player.screen()
  player.press("\t")
  for wait in [0s, 5s, 5s] {
    player.wait(wait)
    screen = player.screen()
    expect screen.contains(paused) and screen.contains("0:10.2   1st   114 to go   59 wpm")
    expect screen.lines()[1..18] == running.lines()[1..18]  // the track
    expect screen.lines()[20..] == running.lines()[20..]    // the passage
    expect not screen.contains("…")
  }

  player.step(0s)
  expect player.screen().contains("0:10.2   1st   113 to go")
  expect not player.screen().contains("PAUSED")
  expect player.finish().contains(
    "YOU WON in 0:32.80 60 wpm 0 wrong keys 0 rushed keys 0 warnings "
      + "No record: paused County would have found it clean"
  )
}

test "no rival moves during a pause, and the race goes on as if there had been none" {
  var player = at_the_gun(60, :club), unpaused = at_the_gun(60, :club)
  for key in [50, 100, 150] {
    player.pause_after(key)
    unpaused.walk_to(key + 1)
    expect player.screen() == unpaused.screen()
  }

  for screen in [player.finish(), unpaused.finish()] {
    expect ["3rd Chen 0:32.47", "4th You 0:32.80", "5th Dasha 0:33.46"].all(
      line => screen.contains(line)
    )
  }
}

test "the time up to Tab counts, and a pause of any length doesn't" {
  var player = at_the_gun(5, :club)
  player.walk_to(50)
  player.wait(1s)
  player.press("\t")
  player.wait(each(0s, 1m, 1000h))
  expect player.screen_words().starts_with("0:11.0 ")
  player.step(0s)
  expect player.finish().contains("YOU WON in 0:33.60 59 wpm")
}

test "a race can be paused before its first key" {
  var player = at_the_gun(5, :club)
  player.pause_after(0)
  screen = player.finish()
  expect screen.contains("YOU WON in 0:32.80") and screen.contains("No record: paused")
}

test "a pause at every other key doesn't slow the rhythm" {
  var player = at_the_gun(5)
  for key in 10..30 by 2 { player.pause_after(key) }
  expect player.finish().contains("YOU WON in 0:32.80 60 wpm 0 wrong keys 0 rushed keys")
}

test "a steady typist isn't called running for pressing Tab just after a key" {
  var player = at_the_gun(5, each(League.all))
  tab_gap = each(0ms, 40ms)

  // Each of these is in plain sight of a different judge.
  for key in [19, 59, 104] {
    player.walk_to(key)
    player.wait(tab_gap)
    player.press("\t")
    player.step(10s)
    expect player.screen().lines()[17].contains("_".repeat(18))  // No bar reaches "run".
  }

  screen = player.finish()
  expect screen.contains("YOU WON in {styles.result_time(32200ms + tab_gap * 3)}")
  expect screen.contains(" 0 rushed keys 0 warnings")
  expect screen.contains("would have found it clean") == (player.app.league != :olympic)
}

test "Tab doesn't hide a key that's rushed even with its pause counted" {
  (pause, warnings, county) = each(
    (29ms, "1 warning", "given 1 warning"),
    (30ms, "0 warnings", "given 1 warning"),
    (46ms, "0 warnings", "given 1 warning"),
    (47ms, "0 warnings", "found it clean"),
  )
  var player = at_the_gun(5, :club)
  player.walk_to(19)
  player.wait(20ms)
  player.press("\t")
  player.step(pause)
  expect player.finish().contains("{warnings} No record: paused County would have {county}")
}

test "the race mentions Tab beside Esc only while it's running" {
  var player = in_lobby(5)
  player.press("\r")
  expect not player.screen().contains("Tab")
  player.wait(countdown)
  expect player.screen().contains("Tab pause   Esc give up")
  player.press("\t")
  expect not player.screen().contains("Tab") and player.screen().contains("Esc give up")
  player.walk_to(163)
  expect player.screen().contains("Tab pause   Esc give up")
  player.walk_to(164)
  expect not player.screen().contains("Tab")
}

test "a small window keeps its clock, and shows a pause along with the latest warning" {
  var player = at_the_gun(5)
  player.burst_at([18])
  player.session.resize((each(56, 69, 70), 12))
  expect not player.screen().lines()[0].contains("…")
  player.press("\t")
  player.wait(1m)
  player.session.resize((44, 12))
  expect player.screen().contains(paused) and player.screen().contains("WARNED by judge 1")
}

test "Tab does nothing in the countdown, or between the end of the race and the report" {
  var player = in_lobby(5, :club)
  player.press("\r")
  player.wait(countdown - 1ms)
  before = player.app
  player.press("\t")
  expect player.app == before
  player.wait(1ms)

  // With a burst, there's a photo that Tab could open. Three make a disqualification.
  for at in each(List<Size>(), [19], [19, 59, 104]) {
    player.walk_to(at)
    player.step(40ms)
  }

  if player.screen().contains("give up") { player.walk_to(164) }
  ended = player.app
  player.wait(500ms)
  player.press("\t")
  player.wait(999ms)
  expect not player.screen().contains("Results") and player.app == ended
  player.wait(1ms)
  expect player.screen().contains("Results") and not player.screen().contains("paused")
}

table Tempo | gap: Duration {
  rushed    | 50ms
  steady    | 200ms
  halting   | 1s
}

fn strike_all(edit race: Race, keys: [(Tempo, Bool)]) {
  for (tempo, is_right) in keys {
    race.strike(if is_right { race.passage[race.steps] } else { '#' }, race.last_time() + tempo.gap)
  }
}

test "every burst and warning is in the news for two seconds, and no longer" (
  start: u8,
  keys: [(Tempo, Bool); 10],
  since: u8,
  pace: Pace,
) {
  var race = typist.one_lap(pace)
  typist.walk_to(edit race, Int(start) / 2)
  strike_all(edit race, keys)

  wait = 10ms * Int(since)
  var player = watching(race, wait)
  screen = player.screen()
  cutoff = race.last_time() + wait - 2s
  expect screen.contains(`Ran "`)
    == race.footfalls.any(footfall => footfall.stride.is_burst() and footfall.time > cutoff)
  if race.warnings.last() is some(warning) and race.footfalls[warning.footfall].time > cutoff {
    expect screen.contains("WARNED by judge {warning.judge.number}")
  } else {
    expect not screen.contains("WARNED")
  }
}

// The figure and the chart under the track.
fn shown_rhythm(wait: Duration, keys: [(Tempo, Bool)]) -> List<List<Char>> {
  var race = typist.lonely_lap()
  typist.step(edit race, wait)
  strike_all(edit race, keys)
  var player = watching(race, 0s)
  player.screen().lines()[17..20].map(line => copy line.pad_end(27).char_list()[..27])
}

test "the wait after the gun doesn't show in the rhythm" (wait: u16, keys: [(Tempo, Bool); 12]) {
  shown = shown_rhythm(1ms * Int(wait), keys)
  expect shown == shown_rhythm(200ms, keys) and shown[2].has('█')
}

test "the arrows reach every word of a long report" {
  text = passages.all[each(0..passages.all.size)].text
  var race = Race.new(text, 5, :olympic)
  while race.status() == :walking {
    watcher = track.judge_facing(race.field.walker_spot(race.steps))
    is_safe = watcher is none | some(:back_straight) | some(:finish_line)
    typist.step(edit race, if is_safe and race.steps % 3 == 0 { 50ms } else { 200ms })
  }

  found = report.temptations(race)
  var player = watching(race, final_pause)
  expect found.size > 15  // More than the list has room for.
  for line in found {
    row = "{line.word.spelling(race.passage)} {line.keys} {line.worst.verdict()}"
    expect player.screen_words().contains(row)
    player.press("\x1b[B")
  }
}

test "a narrow window has room for a long word and its verdict" {
  race = typist.ragged_race(passages.all[4].text, 5, 4)
  var player = watching(race, final_pause)
  player.session.resize((44, 12))
  first = report.temptations(race)[0]
  row = "Ornithologists {first.keys} {first.worst.verdict().first_bytes(10)}"
  expect player.screen_words().contains(row)

  player.session.resize((44, 24))
  expect player.screen_words().contains(row) and player.screen_words().contains("7th You")
}

// From the smallest window that the race screen is tested in.
type Columns = Int where 44 <= it <= 100
type Rows = Int where 12 <= it <= 30

test "the report shows each of its words and verdicts in any window" (
  size: (Columns, Rows),
  shows_photo: Bool,
  seed: u16,
  pace: Pace,
  league: League,
) {
  race = typist.ragged_race(passages.all[Int(seed) % passages.all.size].text, pace, seed, league)
  var player = watching(race, final_pause)
  player.session.resize(size)
  player.app.compare_with(Book.new())
  player.app.is_saving = false  // With that, the report has all the remarks that it can.
  if shows_photo { player.press("\t") }
  for line in report.temptations(race) {
    // The longest verdict takes a window of 50 columns. Its start is enough to tell what it is.
    verdict = line.worst.verdict()
    shown = if size.0 >= 50 { verdict[..] } else { verdict.first_bytes(10) }
    expect player.screen_words()
      .contains("│ {line.word.spelling(race.passage)} {line.keys} {shown}")
    player.press("\x1b[B")
  }
}

test "the longest word of any passage fits in the report" {
  longest = passages.all.flat_map(passage => passage.text.words().list()).max_by(word => word.size)
  word = longest else panic("there are no passages")
  var race = Race.new("Go on then {word}", 5, :olympic)
  typist.burst_at(edit race, [11])
  typist.walk_to(edit race, race.passage.size)
  var player = watching(race, final_pause)
  expect player.screen_words().contains("│ {word} 1 ")
}

test "r opens the book, and Esc or Enter only closes it" {
  var player = in_lobby(40)
  before = player.app
  player.press("r")
  expect player.screen_words().contains("Closing Time - - - │")
  expect player.screen().contains("None yet.")
  player.press(each("\r", "\x1b"))
  expect player.app == before
}

test "a full book fits the screen, with each record in its place" {
  var player = in_lobby(40), rows = List<Text>()
  for number, passage in passages.all {
    var row = "│ {passage.title}"
    for league in League.all {
      // The last league's times run to hours.
      gap = [50ms, 200ms, 30s][Int(league)]
      race = Script { league, passage: number, gap, odd_gaps: [(30, 0s), (90, 0s)] }.race()
      player.app.book.enter(race)
      speed = report.words_per_minute(race.steps, race.last_time()) else panic("it took no time")
      row.add(" {styles.result_time(race.last_time())} {speed} wpm")
    }

    rows.push(row)
  }

  words = player.app.book.weak_words()
  player.press("r")
  screen = player.screen_words()
  expect screen.contains("│ Club County Olympic │") and screen.contains(rows.join(" │ "))
  expect words.size == 10
  expect screen.contains(words.map(((word, count)) => "│ {word} {count} races │").join(" "))
  expect screen.ends_with("enter back") and not screen.contains("…")
}

// All but Enter and Esc, which leave the report.
table LateKey | bytes: Str {
  letter      | "e"
  space       | " "
  quit        | "q"
  backspace   | "\x7f"
  tab         | "\t"
  up          | "\x1b[A"
  down        | "\x1b[B"
  left        | "\x1b[D"
}

test "no key changes the result on the way to the report" (
  keys: [LateKey; 6],
  seed: u16,
  pace: Pace,
) {
  race = typist.ragged_race(passages.all[Int(seed) % passages.all.size].text, pace, seed)
  var player = watching(race, 0s)
  for key in keys {
    player.press(key.bytes)
    player.wait(final_pause / 3)
    expect player.app.heat?.race == race and not player.session.has_quit()
  }
}

test "every screen can be drawn at any size" (columns: u8, rows: u8) {
  var race = typist.lonely_lap()
  typist.burst_at(edit race, [20, 60])
  racing = Heat { race, gun: -race.last_time() }
  typist.burst_at(edit race, [100])
  ended = Heat { race, gun: -1m }
  heats: List<Heat?> = [none, racing, ended, Heat { ..ended, shows_photo: true }]
  for heat in heats {
    session = ui.Session.new((Int(columns), Int(rows)))
    var player = Player { app: App { pace: 5, heat }, session }
    _ = player.frame()
    player.press("r")
  }
}
