// The units in which speeds and times are shown and kept.
import ./rivals

// To the nearest whole word. It's none until some time has passed.
pub fn words_per_minute(steps: Size, time: Duration) -> Int? {
  if time <= 0s { none } else { (1m * steps / rivals.word_length + time / 2) / time }
}

// Times are given in hundredths of a second, which are cut and not rounded.
pub fn hundredths(time: Duration) -> Int {
  claim if time >= 0s { result * 10_000 <= time.micros() < (result + 1) * 10_000 }

  time.micros() / 10_000
}
