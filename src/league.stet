// How strict the judges are.

// From the easiest. A key is a burst if it's more than `limit` times as fast as the rhythm.
pub table League | title: Str | limit: Int | limit_in_words: Str {
  club           | "Club"     | 4          | "four times"
  county         | "County"   | 3          | "three times"
  olympic        | "Olympic"  | 2          | "twice"
}

// The next league up.
pub fn League.stricter(self) -> League? { League.all.get(Int(self) + 1) }
