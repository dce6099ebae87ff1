// How the screens write times and places, and what more than one of them says.
import ./units

// The race clock, as the race shows it.
pub fn running_time(time: Duration) -> Text {
  require time >= 0s

  tenths = time.ms() / 100
  "{tenths / 600}:{(tenths / 10 % 60).zero_pad(2)}.{tenths % 10}"
}

expect running_time(61250ms) == "1:01.2"

// A time in the report or the book.
pub fn official_time(time: Duration) -> Text {
  require time >= 0s

  hundredths = units.hundredths(time)
  "{hundredths / 6000}:{(hundredths / 100 % 60).zero_pad(2)}.{(hundredths % 100).zero_pad(2)}"
}

expect [0s, 61059999us, 1h].map(official_time) == ["0:00.00", "1:01.05", "60:00.00"]

// There are only seven walkers, so this needn't know about 21st.
pub fn ordinal(place: Int) -> Text {
  match place {
    1 => "1st"
    2 => "2nd"
    3 => "3rd"
    else => "{place}th"
  }
}

expect [1, 2, 3, 7].map(ordinal) == ["1st", "2nd", "3rd", "7th"]

pub const not_saving = "Results aren't being saved"
