import ./player { heat_with_gun }
import ./typist { burst_at, lonely_lap, step, walk_to }

fn lobby_after(race: Race) -> App {
  var app = App { pace: 40, heat: heat_with_gun(race, 0s) }
  app.leave_heat()
  app
}

test "the pace stops at its limits, and the passages go round" {
  var app = App { pace: 7 }
  app.change_pace(-5)
  app.change_passage(-1)
  expect app == App { pace: 5, passage: passages.all.size - 1 }
  app.change_pace(1000)
  app.change_passage(1)
  expect app == App { pace: 300 }
}

test "a finish brings the next passage, and rivals of the player's speed" {
  var race = lonely_lap()
  (gap, pace) = each((200ms, 57), (1ms, 300), (1m, 5), (0s, 40))
  while race.status() == :walking { step(edit race, gap) }
  expect lobby_after(race) == App { pace, passage: 1 }
}

test "a disqualification brings the same passage again" {
  var race = lonely_lap()
  burst_at(edit race, [20, 60, 100])
  expect lobby_after(race) == App { pace: 57 }
}

test "giving up changes nothing" {
  var race = lonely_lap()
  walk_to(edit race, 50)
  expect lobby_after(race) == App { pace: 40 }
}
