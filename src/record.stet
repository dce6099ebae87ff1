// Which finishes may set a record.
import ./race { Race }
import ./report

// In words a minute.
const top_speed = 300

// Why a finish sets no record.
pub table Bar | reason: Str {
  paused      | "paused by Ctrl-Z"
  inaccurate  | "over 1 key in 10 wrong"
  too_fast    | "over 300 words a minute"
}

fn Bar.applies(self, race: Race) -> Bool {
  match self {
    :paused => race.was_paused
    :inaccurate => (race.footfalls.size - race.steps) * 10 > race.footfalls.size

    // A race that took no time has no speed to show, and is faster than any that has.
    :too_fast => not (report.words_per_minute(race.steps, race.last_time()) is some(speed)
      and speed <= top_speed)
  }
}

pub fn bars(race: Race) -> List<Bar> { Bar.all.filter(bar => bar.applies(race)) }
