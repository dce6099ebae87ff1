// The styles and formats that the screens share.
import extra/tui { Style }
import ./bursts { Burst }
import ./units

pub const plain = Style {}
pub const strong = Style { bold: true }
pub const muted = Style { dim: true }
pub const safe = Style { color: :green, bold: true }
pub const caution = Style { color: :yellow, bold: true }
pub const alarm = Style { color: :red, bold: true }
pub const red_card = Style { color: :red, bold: true, reverse: true }
pub const walker = Style { color: :cyan, bold: true }

pub fn of_burst(burst: Burst) -> Style {
  if burst.is_warned { alarm } else { caution }
}

// The clock during a race.
pub fn stopwatch(time: Duration) -> Text {
  require time >= 0s

  tenths = time.ms() / 100
  "{tenths / 600}:{(tenths / 10 % 60).zero_pad(2)}.{tenths % 10}"
}

expect stopwatch(61250ms) == "1:01.2"

// A time in the report or the book.
pub fn official_time(hundredths: Int) -> Text {
  require hundredths >= 0

  "{hundredths / 6000}:{(hundredths / 100 % 60).zero_pad(2)}.{(hundredths % 100).zero_pad(2)}"
}

pub fn result_time(time: Duration) -> Text { official_time(units.hundredths(time)) }

expect [0s, 61059999us, 1h].map(result_time) == ["0:00.00", "1:01.05", "60:00.00"]

// There are only seven walkers, so this needn't know about 21st.
pub fn ordinal(place: Int) -> Text {
  match place {
    1 => "1st"
    2 => "2nd"
    3 => "3rd"
    else => "{place}th"
  }
}

expect [1, 2, 3, 7].map(ordinal) == ["1st", "2nd", "3rd", "7th"]

pub const not_saving = "Results aren't being saved"
