import ./heat { Heat, report_delay }
import ./league { League }
import ./passages
import ./player { Player, at_the_gun, heat_with_gun, watching }
import ./rivals { Pace }
import ./typist

test "the race and the report name the league, which Tab can't change once it has begun" {
  (league, name) = each((League.club, "Club"), (:county, "County"), (:olympic, "Olympic"))
  var player = at_the_gun(5, league)
  player.press("\t")
  player.session.resize(each((80, 24), (44, 12)))
  expect player.screen().contains("Warnings [ ] [ ] [ ] in {name}")
  expect player.finish().contains("{name}: YOU WON") and player.app.league == league
}

test "Esc gives up" {
  var player = at_the_gun(40)
  player.press("Ke\x1b")
  expect player.app == App { league: :olympic, pace: 40 }
}

// All but Enter and Esc, which leave the report.
table LateKey | bytes: Str {
  letter      | "e"
  space       | " "
  quit        | "q"
  backspace   | "\x7f"
  tab         | "\t"
  up          | "\x1b[A"
  down        | "\x1b[B"
  left        | "\x1b[D"
}

test "no key changes the result on the way to the report" (
  keys: [LateKey; 6],
  seed: u16,
  pace: Pace,
) {
  race = typist.ragged_race(passages.all[Int(seed) % passages.all.size].text, pace, seed)
  var player = watching(race, 0s)
  for key in keys {
    player.press(key.bytes)
    player.wait(report_delay / 3)
    expect player.app.heat?.race == race and not player.session.has_quit()
  }
}

test "every screen can be drawn at any size" (columns: u8, rows: u8) {
  var race = typist.lonely_lap()
  typist.burst_at(edit race, [20, 60])
  racing = heat_with_gun(race, -race.last_time())
  typist.burst_at(edit race, [100])
  ended = heat_with_gun(race, -1m)
  heats: List<Heat?> = [none, racing, ended, Heat { ..ended, shows_photo: true }]
  for heat in heats {
    session = ui.Session.new((Int(columns), Int(rows)))
    var player = Player { app: App { pace: 5, heat }, session }
    _ = player.frame()
    player.press("r")
  }
}
