import ./app { App, countdown }
import ./book { Book }
import ./heat { report_delay }
import ./league { League }
import ./passages
import ./player { Player, at_the_gun, report_words, watching }
import ./rivals { Pace }
import ./track
import ./typist { Script }

fn after_race(pace: Int, bursts: [Size]) -> Player {
  var player = at_the_gun(pace)
  player.burst_at(bursts)
  _ = player.finish()
  player
}

test "the fastest steady rhythm wins" {
  var player = after_race(55, [])
  screen = player.screen()
  expect screen.contains("YOU WON in 0:32.80") and screen.contains("2nd  Amara 0:33.13")
  expect screen.contains("You never broke stride")
  player.press("\r")
  expect player.app == App { league: :olympic, pace: 57, passage: 1 }
}

test "the report names the words, even if the typist carries on after being disqualified" {
  var player = after_race(5, [18, 19, 29, 64, 95])
  screen = player.screen_words()
  expect screen.contains("DISQUALIFIED by judges 1, 2, 3") and screen.contains("DQ You")
  expect screen.contains("0 wrong keys 5 rushed keys 3 warnings")
  expect screen.contains("the 2 WARNED by judge 1")
  expect screen.contains("and 1 nobody was looking")
  expect screen.contains("The 1 WARNED by judge 2")
  expect screen.contains("zigzag 1 WARNED by judge 3")
}

test "Tab shows a photo of the selected word" {
  var player = after_race(5, [18, 29])
  player.press("\x1b[B\t")
  expect player.screen()
    .contains(`"and" at 0:05.70: a step of 50 ms, against your rhythm of 200 ms`)
  expect player.screen().has('@')
  player.press("\t")
  expect player.screen().contains("Results")
}

test "the headline and the results agree about a lower place" {
  var player = after_race(60, [])
  screen = player.screen_words()
  expect screen.contains("You finished 4th in 0:32.80")

  lines = [
    "1st Amara 0:30.37", "2nd Bruno 0:31.53", "3rd Chen 0:32.47", "4th You 0:32.80",
    "5th Dasha 0:33.46", "6th Emil 0:34.89", "7th Farid 0:36.44",
  ]
  expect lines.all(line => screen.contains(line))
}

// The Last Bus in Olympic, with a key every 100 ms unless it's one of the odd ones.
const last_bus = Script { league: :olympic, passage: 1, gap: 100ms }

// The seventh key is the only burst, and the report's only line.
fn expect_warned_at_seventh_key(race: Race) {
  expect race.footfalls[6].stride.is_burst() and tempting_words.temptations(race).size == 1
  screen = report_words(race)
  expect screen.contains(" 1 rushed key 1 warning")
  expect screen.contains("│ punctual 1 WARNED by judge 5")
}

test "a late start costs time, but earns no warning" {
  (wait, headline) = each(
    (100ms, "YOU WON in 0:19.30 116 wpm"),
    (1s, "YOU WON in 0:20.20 111 wpm"),
    (30s, "YOU WON in 0:49.20 46 wpm"),
    (400s, "You finished 2nd in 6:59.20 5 wpm"),
  )
  race = Script { ..last_bus, wait, odd_gaps: [(2, 400ms), (3, 400ms)] }.race()
  expect report_words(race).contains("{headline} 0 wrong keys 0 rushed keys 0 warnings")
}

test "the sixth key can't be a burst" {
  race = Script { ..last_bus, gap: 200ms, odd_gaps: [(6, 50ms)] }.race()
  expect report_words(race).contains(" 0 rushed keys")
}

test "the seventh key can be a burst, even if the first was wrong" {
  (wrong_keys, count) = each((0, " 0 wrong keys"), (1, " 1 wrong key"))
  race = Script { ..last_bus, gap: 200ms, odd_gaps: [(7, 50ms)], wrong_keys }.race()
  expect_warned_at_seventh_key(race)
  expect report_words(race).contains(count)
}

test "three slow gaps at the start are the rhythm, after any wait" {
  odd_gaps: List<(Int, Duration)> = [(2, 400ms), (3, 400ms), (4, 400ms)]
  expect_warned_at_seventh_key(Script { ..last_bus, wait: each(100ms, 1s), odd_gaps }.race())
}

test "the seventh key is a burst only past the league's limit" {
  (gap, easiest_to_warn) = each((120ms, 3), (119ms, 2), (80ms, 2), (79ms, 1), (60ms, 1), (59ms, 0))
  league = each(League.all)
  race = Script { league, passage: 1, gap: 240ms, odd_gaps: [(7, gap)] }.race()
  if Int(league) >= easiest_to_warn {
    expect_warned_at_seventh_key(race)
  } else {
    expect report_words(race).contains(" 0 rushed keys 0 warnings")
  }
}

test "a finish brings the next league's opinion" {
  expect report_words(Script {}.race()).contains("County would have found it clean")

  club = report_words(typist.three_quick_keys(:club).race())
  expect club.contains("YOU WON in 0:32.42") and club.contains(" 0 rushed keys 0 warnings")
  expect club.contains("County would have given 1 warning ")

  county = report_words(typist.three_quick_keys(:county).race())
  expect county.contains("YOU WON in 0:32.42") and county.contains(" 1 rushed key 1 warning")
  expect county.contains("WARNED by judge 1")
  expect county.contains("Olympic would have disqualified you")

  twice = Script { league: :county, odd_gaps: [(20, 80ms), (60, 80ms)] }
  expect report_words(twice.race()).contains("Olympic would have given 2 warnings")
}

test "the next league's judges can't see through the same rivals either" {
  (pace, opinion) = each((5, "given 1 warning"), (60, "found it clean"))
  var race = typist.one_lap(pace, :club)
  typist.burst_at(edit race, [22])
  typist.walk_to(edit race, 168)
  expect report_words(race).contains("County would have {opinion}")
}

test "there's no second opinion in Olympic, or of a disqualification" {
  script =
    each(Script { league: :olympic }, Script { odd_gaps: [(20, 40ms), (60, 40ms), (105, 40ms)] })
  expect not report_words(script.race()).contains("would have")
}

test "a finish that can't be a record stands, and the report says why" {
  sloppy = report_words(Script { wrong_keys: 19 }.race())
  expect sloppy.contains("YOU WON in 0:36.60")
  expect sloppy.contains("No record: over 1 key in 10 wrong County")

  hasty = report_words(Script { gap: 38ms }.race())
  expect hasty.contains(" 308 wpm") and hasty.contains("No record: over 300 words a minute County")
}

test "the report has room for every reason at once" {
  var player = at_the_gun(5)
  player.press("#".repeat(19) + "\x1a")

  // A Session can't be resumed after Ctrl-Z, so a new one takes over.
  player.session = ui.Session.new((80, 24))
  player.wait(countdown)
  player.press(passages.all[0].text)
  player.wait(report_delay)
  expect player.screen()
    .contains("No record: paused, over 1 key in 10 wrong, over 300 words a minute")
}

test "the arrows reach every word of a long report" {
  text = passages.all[each(0..passages.all.size)].text
  var race = Race.new(text, 5, :olympic)
  while race.status() == :walking {
    watcher = track.judge_facing(race.field.walker_spot(race.steps))
    is_safe = watcher is none | some(:back_straight) | some(:finish_line)
    typist.step(edit race, if is_safe and race.steps % 3 == 0 { 50ms } else { 200ms })
  }

  found = tempting_words.temptations(race)
  var player = watching(race, report_delay)
  expect found.size > 15  // More than the list has room for.
  for line in found {
    row = "{line.word.spelling(race.passage)} {line.keys} {line.worst.verdict()}"
    expect player.screen_words().contains(row)
    player.press("\x1b[B")
  }
}

test "a short window still lists the words" {
  var player = after_race(5, [18])
  player.session.resize((80, 12))
  expect player.screen_words().contains("the 1 WARNED by judge 1")
}

test "the report has the passage from 72 columns, and the results either way" {
  var player = watching(Script {}.race(), report_delay)
  (columns, has_passage) = each((71, false), (72, true))
  player.session.resize((columns, 24))
  expect player.screen().contains("Keep one foot") == has_passage
  expect player.screen_words().contains("1st You 0:32.80")
}

test "a narrow window has room for a long word and its verdict" {
  race = typist.ragged_race(passages.all[4].text, 5, 4)
  var player = watching(race, report_delay)
  player.session.resize((44, 12))
  first = tempting_words.temptations(race)[0]
  row = "Ornithologists {first.keys} {first.worst.verdict().first_bytes(10)}"
  expect player.screen_words().contains(row)

  player.session.resize((44, 24))
  expect player.screen_words().contains(row) and player.screen_words().contains("7th You")
}

// From the smallest window that the race screen is tested in.
type Columns = Int where 44 <= it <= 100
type Rows = Int where 12 <= it <= 30

test "the report shows each of its words and verdicts in any window" (
  size: (Columns, Rows),
  shows_photo: Bool,
  seed: u16,
  pace: Pace,
  league: League,
) {
  race = typist.ragged_race(passages.all[Int(seed) % passages.all.size].text, pace, seed, league)
  var player = watching(race, report_delay)
  player.session.resize(size)
  player.app.set_comparison(Book.new().compare(race))
  player.app.can_save = false  // With that, the report has all the remarks that it can.
  if shows_photo { player.press("\t") }
  for line in tempting_words.temptations(race) {
    // The longest verdict takes a window of 50 columns. Its start is enough to tell what it is.
    verdict = line.worst.verdict()
    shown = if size.0 >= 50 { verdict[..] } else { verdict.first_bytes(10) }
    expect player.screen_words()
      .contains("│ {line.word.spelling(race.passage)} {line.keys} {shown}")
    player.press("\x1b[B")
  }
}

test "the longest word of any passage fits in the report" {
  longest = passages.all.flat_map(passage => passage.text.words().list()).max_by(word => word.size)
  word = longest else panic("there are no passages")
  var race = Race.new("Go on then {word}", 5, :olympic)
  typist.burst_at(edit race, [11])
  typist.walk_to(edit race, race.passage.size)
  var player = watching(race, report_delay)
  expect player.screen_words().contains("│ {word} 1 ")
}
