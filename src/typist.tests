// A typist for the tests.
import random
import ./book { Book }
import ./league { League }
import ./passages
import ./race { Race }
import ./rivals { Pace }

// The gap between keys at 60 words a minute.
pub const steady_gap = 200ms

// Exactly one lap. The judges watch these steps: 5 has 0 to 4, 1 has 13 to 31, 2 has 52 to 76,
// 3 has 97 to 115, 4 has 124 to 144, and 5 again has 152 to the end.
pub fn one_lap(pace: Pace, league: League = :olympic) -> Race {
  Race.new("the cat, ".repeat(18) + "stops.", pace, league)
}

// The rivals are too slow to give any cover after the first few steps.
pub fn lonely_lap(league: League = :olympic) -> Race { one_lap(5, league) }

// Types the character that's due, this long after the last key.
pub fn step(edit race: Race, gap: Duration) {
  race.strike(race.passage[race.steps], race.last_time() + gap)
}

pub fn walk_to(edit race: Race, steps: Size) {
  for _ in race.steps..steps { step(edit race, steady_gap) }
}

// Walks up to each of these steps, and takes it four times too fast.
pub fn burst_at(edit race: Race, steps: [Size]) {
  for at in steps {
    walk_to(edit race, at)
    step(edit race, steady_gap / 4)
  }
}

// A race against the slowest rivals. The defaults make the plain race, which takes 0:32.80.
pub data Script {
  league: League = :club,
  passage: Size = 0,
  wait: Duration = 200ms,  // from the gun to the first key
  gap: Duration = steady_gap,
  odd_gaps: List<(Int, Duration)> = [],  // Each is a key, counted from 1, and its own gap.
  wrong_keys: Size = 0,                  // They come before the passage.
}

// Each key, and its gap.
pub fn Script.keys(self) -> List<(Char, Duration)> {
  text = "#".repeat(@wrong_keys) + passages.all[@passage].text
  var keys = text.char_list().map(key => (key, @gap))
  keys[0].1 = @wait
  for (number, gap) in @odd_gaps { keys[number - 1].1 = gap }
  keys
}

pub fn Script.race(self) -> Race {
  var race = Race.new(passages.all[@passage].text, 5, @league)
  for (key, gap) in @keys() { race.strike(key, race.last_time() + gap) }
  race
}

// A new book with these races in it.
pub fn book_of(scripts: [Script]) -> Book {
  var book = Book.new()
  for script in scripts { book.enter(script.race()) }
  book
}

// One burst for County's judges, and three for Olympic's.
pub fn three_quick_keys(league: League) -> Script {
  Script { league, odd_gaps: [(20, 60ms), (60, 80ms), (105, 80ms)] }
}

// Types to the end at about the rivals' pace, with rushes, slow gaps and wrong keys.
pub fn ragged_race(passage: Str, pace: Pace, seed: u16, league: League = :olympic) -> Race {
  var race = Race.new(passage, pace, league), rng = random.new(seed)
  (rush_chance, beat) = (0.02 * F64(1 + rng.below(10)), 12s / pace * 9 / 10)
  while race.status() == :walking {
    // Three warnings would end most races early, so the rushes start at a random step.
    may_rush = race.steps >= Int(seed) % passage.size
    percent = if may_rush and rng.chance(rush_chance) {
      rng.below(50)
    } else {
      rng.between(80, 140)
    }

    delay = if rng.chance(0.01) { beat * 5 } else { 0s }
    key = if rng.chance(0.1) { Char('#') } else { race.passage[race.steps] }
    race.strike(key, race.last_time() + beat * percent / 100 + delay)
  }

  race
}
