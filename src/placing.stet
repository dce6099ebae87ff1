// The player's place, during a race and after it, and the list of results.
import ./race { Race }
import ./rivals { Field, Rival }

// A line of the results. The player has no `rival`, and has no `time` unless they finished.
pub data Standing { rival: Rival?, time: Duration? }

// The player's place, if they finished. A dead heat goes to the player.
pub fn final_place(race: Race) -> Int? {
  claim never panics
  claim (result is none) == (race.status() != :finished)
  claim if result is some(place) {
    place == 7 - Rival.all.count(rival => race.last_time() <= race.field.finish_time(rival))
  }

  claim if result is some(place) {
    (place == 1) == every rival in Rival.all { race.last_time() <= race.field.finish_time(rival) }
  }

  if race.status() != :finished { return none }
  1 + Rival.all.count(rival => race.field.finish_time(rival) < race.last_time())
}

pub fn standings(race: Race) -> List<Standing> {
  claim never panics

  // Everyone is listed once, with their own time.
  claim result.size == Rival.all.size + 1
  claim every rival: Rival {
    any line in result {
      line.rival == some(rival) and line.time == some(race.field.finish_time(rival))
    }
  }

  // The player is on the line for their place, or else is last and has no time.
  claim match final_place(race) {
    some(place) => result[place - 1] == Standing { rival: none, time: race.last_time() }
    none => result.last() == Standing { rival: none, time: none }
  }

  // Nobody is listed above someone who beat them.
  claim every below in 0..result.size {
    every above in 0..below { not beats(result[below], result[above]) }
  }

  var lines = rival_standings(race.field)
  proof faster_come_first(lines, race.last_time())
  prove lines.count(line => is_under(line, race.last_time()))
    == Rival.all.count(rival => race.field.finish_time(rival) < race.last_time())
  if final_place(race) is some(place) {
    lines.insert(place - 1, Standing { rival: none, time: race.last_time() })
  } else {
    lines.push(Standing { rival: none, time: none })
  }

  lines
}

fn rival_standings(field: Field) -> List<Standing> {
  claim never panics
  claim result.size == Rival.all.size
  claim every line in result { line.rival is not none and line.time is not none }
  claim every rival: Rival {
    any line in result {
      line.rival == some(rival) and line.time == some(field.finish_time(rival))
    }
  }

  claim is_fastest_first(result)
  claim every time: Duration {
    result.count(line => is_under(line, time))
      == Rival.all.count(rival => field.finish_time(rival) < time)
  }

  order = Rival.all.sorted_by(rival => field.finish_time(rival))
  lines = order.map(rival => Standing { rival, time: field.finish_time(rival) })
  prove every time: Duration {
    lines.count(line => is_under(line, time))
      == Rival.all.count(rival => field.finish_time(rival) < time)
  } by {
    counts_agree(lines, order, field, time)
    prove order.count(rival => field.finish_time(rival) < time)
      == Rival.all.count(rival => field.finish_time(rival) < time)
  }

  lines
}

// Counting the lines under a time is counting the rivals that they were made from.
proof fn counts_agree(lines: [Standing], order: [Rival], field: Field, time: Duration) {
  require lines.size == order.size,
    every at, line in lines { line.time == some(field.finish_time(order[at])) }
  claim lines.count(line => is_under(line, time))
    == order.count(rival => field.finish_time(rival) < time)

  if not lines.is_empty() {
    counts_agree(lines[..lines.size - 1], order[..order.size - 1], field, time)
  }
}

spec fn is_under(line: Standing, limit: Duration) -> Bool {
  line.time is some(time) and time < limit
}

spec fn is_fastest_first(lines: [Standing]) -> Bool {
  every below in 0..lines.size {
    every above in 0..below {
      lines[above].time is some(time) and lines[below].time is some(later) and time <= later
    }
  }
}

// Any time beats none, a shorter one beats a longer, and the player wins a dead heat.
spec fn beats(line: Standing, other: Standing) -> Bool {
  time = line.time else return false
  other_time = other.time else return true
  time < other_time or (time == other_time and line.rival is none)
}

// In finishing order, the rivals who beat a time are the first ones.
proof fn faster_come_first(lines: [Standing], time: Duration) {
  require is_fastest_first(lines)
  claim every at, line in lines {
    is_under(line, time) == (at < lines.count(other => is_under(other, time)))
  }

  if not lines.is_empty() { faster_come_first(lines[..lines.size - 1], time) }
}

// The player's place at this time. They have none if they've been disqualified.
pub fn place_at(race: Race, time: Duration) -> Int? {
  claim never panics
  claim if race.status() == :walking {
    result == some(7 - Rival.all.count(rival => race.field.steps(rival, time) <= race.steps))
  } else {
    result == final_place(race)
  }

  if race.status() != :walking { return final_place(race) }
  1 + Rival.all.count(rival => race.field.steps(rival, time) > race.steps)
}
