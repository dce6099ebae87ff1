// Reads real time from the machine, and keeps the game clock. clocks.stet explains them.
import ./clocks { Now, Stopwatch }

pub type GameClock {
  origin: MonotonicTime,  // when real time began
  game: Stopwatch = Stopwatch { zero: 0s },
}

pub fn GameClock.new() -> GameClock { GameClock { origin: Clock.monotonic() } }

fn GameClock.real_time(self) -> Duration { Clock.monotonic() - @origin }

pub fn GameClock.now(self) -> Now {
  real = @real_time()
  Now { real, game: @game.read(real) }
}

pub fn GameClock.is_stopped(self) -> Bool { @game.is_stopped() }

pub fn GameClock.stop(edit self) { @game.stop(@real_time()) }

pub fn GameClock.restart(edit self) { @game.restart(@real_time()) }
