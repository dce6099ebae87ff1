import ./player { in_lobby }
import ./typist { Script }
import ./units
import ./wording

test "r opens the book, and Esc or Enter only closes it" {
  var player = in_lobby(40)
  before = player.app
  player.press("r")
  expect player.screen_words().contains("Closing Time - - - │")
  expect player.screen().contains("None yet.")
  player.press(each("\r", "\x1b"))
  expect player.app == before
}

test "a full book fits the screen, with each record in its place" {
  var player = in_lobby(40), rows = List<Text>()
  for number, passage in passages.all {
    var row = "│ {passage.title}"
    for league in League.all {
      // The last league's times run to hours.
      gap = [50ms, 200ms, 30s][Int(league)]
      race = Script { league, passage: number, gap, odd_gaps: [(30, 0s), (90, 0s)] }.race()
      player.app.book.enter(race)
      speed = units.words_per_minute(race.steps, race.last_time()) else panic("it took no time")
      row.add(" {wording.official_time(race.last_time())} {speed} wpm")
    }

    rows.push(row)
  }

  words = player.app.book.weak_words()
  player.press("r")
  screen = player.screen_words()
  expect screen.contains("│ Club County Olympic │") and screen.contains(rows.join(" │ "))
  expect words.size == 10
  expect screen.contains(words.map(((word, count)) => "│ {word} {count} races │").join(" "))
  expect screen.ends_with("enter back") and not screen.contains("…")
}
