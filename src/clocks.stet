// There are three clocks, and each runs off the one before.
//
// - Real time starts with the program, and never stops.
// - The game clock is real time without the *suspensions*. One lasts from Ctrl-Z until the game is
//   back. All that the player sees goes by this clock, so a suspension holds up the countdown too.
// - The race clock is the game clock without the *pauses*, and reads zero at the gun. A pause lasts
//   from Tab until the next character. Rivals, footfalls and results go by this clock.
//
// Either is a *stop*, since it stops the race clock. A stop after the gun costs the record, and the
// report then says "paused" for both kinds. The time that the race clock was stopped between two
// keys counts toward whether the second is a burst, and toward nothing else.
//
// In the code, `now` is a `Now`, and `time` is a reading of the race clock.

// One moment, by the first two clocks.
pub data Now { real: Duration, game: Duration }

// How long the game has been suspended since an earlier moment.
pub fn Now.suspended_since(self, earlier: Now) -> Duration {
  (@real - @game) - (earlier.real - earlier.game)
}

// The game clock or the race clock. Its fields, and the `outer` that its methods take, are readings
// of the clock that it runs off.
pub data Stopwatch {
  zero: Duration,  // when it would have read zero, had it run without a stop to its present reading
  stopped_at: Duration? = none,
}

pub fn Stopwatch.read(self, outer: Duration) -> Duration { (@stopped_at else outer) - @zero }

pub fn Stopwatch.is_stopped(self) -> Bool { @stopped_at is not none }

// How long its present stop has lasted. That's zero if it's running.
pub fn Stopwatch.stopped_for(self, outer: Duration) -> Duration { outer - (@stopped_at else outer) }

pub fn Stopwatch.stop(edit self, outer: Duration) {
  require not @is_stopped()

  @stopped_at = outer
}

// It goes on from the reading at which it stopped.
pub fn Stopwatch.restart(edit self, outer: Duration) {
  @zero += @stopped_for(outer)
  @stopped_at = none
}

test "a stopwatch leaves out the time that it's stopped" {
  var clock = Stopwatch { zero: 3s }
  expect clock.read(1s) == -2s
  clock.stop(5s)
  expect clock.read(9s) == 2s and clock.stopped_for(9s) == 4s
  clock.restart(9s)
  expect clock.read(10s) == 3s and clock.stopped_for(10s) == 0s
}
