// Which finishes may set a record, and how one compares with another.
import ./race { Race }
import ./units

// In words a minute.
const top_speed = 300

// Why a finish sets no record.
pub table Bar | reason: Str {
  stopped     | "paused"
  inaccurate  | "over 1 key in 10 wrong"
  too_fast    | "over 300 words a minute"
}

fn Bar.applies(self, race: Race) -> Bool {
  match self {
    :stopped => race.was_stopped
    :inaccurate => (race.footfalls.size - race.steps) * 10 > race.footfalls.size

    // A race that took no time has no speed to show, and is faster than any that has.
    :too_fast => not (units.words_per_minute(race.steps, race.last_time()) is some(speed)
      and speed <= top_speed)
  }
}

pub fn bars(race: Race) -> List<Bar> { Bar.all.filter(bar => bar.applies(race)) }

// The rule, in the words of the player. `shown` is the speed in the report.
pub spec fn is_eligible(race: Race) -> Bool {
  race.steps == race.passage.size
    and race.warnings.size < 3
    and not race.was_stopped
    and (race.footfalls.size - race.steps) * 10 <= race.footfalls.size
    and units.words_per_minute(race.steps, race.last_time()) is some(shown)
    and shown <= 300
}

// A finish as the report showed it. `speed` is in words a minute.
pub data Record { hundredths: Size, speed: Int }

pub fn Record.time(self) -> Duration { 10ms * @hundredths }

pub spec fn is_earned(record: Record, race: Race) -> Bool {
  is_eligible(race)
    and record.hundredths == race.last_time().micros() / 10_000
    and units.words_per_minute(race.steps, race.last_time()) == some(record.speed)
}

// What this race would put in the book, if it's the best so far.
pub fn of(race: Race) -> Record? {
  claim (result is not none) == is_eligible(race)
  claim if result is some(record) { is_earned(record, race) }

  if race.status() != :finished or not bars(race).is_empty() { return none }
  Record {
    hundredths: units.hundredths(race.last_time()),
    speed: try units.words_per_minute(race.steps, race.last_time()),
  }
}

// A margin is in hundredths of a second.
pub type Comparison = first | beat(Int) | equalled | missed(Int)

pub fn Record.compare(self, standing: Record?) -> Comparison {
  best = standing else return :first
  margin = best.hundredths - @hundredths
  if margin > 0 { :beat(margin) } else if margin < 0 { :missed(-margin) } else { :equalled }
}
