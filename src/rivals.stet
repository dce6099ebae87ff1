// The other walkers. Where they are depends only on the time, so a race needs no ticks to run.
import ./sight { Point }
import ./track { Lane, Scene }

pub const slowest_pace = 5
pub const fastest_pace = 300

// In words a minute. As is usual in typing, a word is any five characters.
pub type Pace = Int where slowest_pace <= it <= fastest_pace

pub const word_length = 5

// `speed` is a percentage of the field's pace. `surge` is how many percent faster than that the
// rival starts, and slower they finish. The surges keep the field passing one another, so cover
// comes and goes.
pub table Rival | title: Str | lane: Lane | speed: Int | surge: Surge {
  amara         | "Amara"    | :inner     | 108        | -14
  bruno         | "Bruno"    | :middle    | 104        | 10
  chen          | "Chen"     | :middle    | 101        | -12
  dasha         | "Dasha"    | :inner     | 98         | 6
  emil          | "Emil"     | :inner     | 94         | -10
  farid         | "Farid"    | :middle    | 90         | 20
}

// With any more than this, a rival would walk backward at one end of the race.
pub type Surge = Int where -100 <= it <= 100

// The rivals in a race of `distance` steps.
pub data Field { pace: Pace, distance: Size }

pub fn Field.finish_time(self, rival: Rival) -> Duration {
  claim never panics
  claim (result > 0s) == (@distance > 0)

  // At one word a minute, a step takes 12 seconds. A longer race than this could overflow the
  // clock.
  claim if @distance <= 100_000_000 {
    result.micros() == 12_000_000 * @distance * 100 / (@pace * rival.speed)
  }

  1m * @distance * 100 / (word_length * @pace * rival.speed)
}

// How many steps a rival has taken at this time after the gun.
pub fn Field.steps(self, rival: Rival, time: Duration) -> Int {
  claim never panics
  claim 0 <= result <= @distance
  claim if time <= 0s { result == 0 }
  claim if @distance > 0 { (result == @distance) == (time >= @finish_time(rival)) }

  if time <= 0s { return 0 }
  if time >= @finish_time(rival) { return @distance }

  elapsed = Int(i128(time.micros()) * whole / @finish_time(rival).micros())
  Int(covered(rival.surge, elapsed) * @distance / (100 * whole * whole))
}

// Parts of a race are counted in billionths. With floats, a proof couldn't rule out a rounding
// that takes a rival backward, or over the line too soon.
const whole = 1_000_000_000

// How much of the distance is behind a rival once this part of their time has gone, out of
// `100 * whole * whole`.
fn covered(surge: Surge, elapsed: Int) -> i128 {
  require 0 <= elapsed < whole
  claim never panics
  claim 0 <= result < 100 * whole * whole

  i128(elapsed) * (100 * whole + surge * (whole - elapsed))
}

pub proof fn rivals_never_go_back(field: Field, rival: Rival, earlier: Duration, later: Duration) {
  require earlier <= later
  claim field.steps(rival, earlier) <= field.steps(rival, later)
}

// Rivals leave the track as they finish, and then screen nobody.
pub fn Field.position(self, rival: Rival, time: Duration) -> Point? {
  claim never panics
  claim if @distance > 0 { (result is none) == (time >= @finish_time(rival)) }
  claim if result is some(point) {
    point == track.spot(rival.lane, @distance - @steps(rival, time))
  }

  steps_left = @distance - @steps(rival, time)
  if steps_left == 0 { none } else { track.spot(rival.lane, steps_left) }
}

pub fn Field.positions(self, time: Duration) -> List<Point> {
  Rival.all.filter_map(rival => @position(rival, time))
}

pub fn Field.walker_spot(self, steps: Size) -> Point { track.spot(:outer, @distance - steps) }

// Where everyone is at this time, if the player has taken this many steps.
pub fn Field.scene(self, steps: Size, time: Duration) -> Scene {
  claim never panics
  claim terminates
  claim result.walker == track.spot(:outer, @distance - steps)
  claim result.walker.y <= 120

  // It has each rival who's still on the track, and nobody else.
  claim every rival: Rival {
    if @position(rival, time) is some(body) { result.rivals.has(body) }
  }

  claim every body in result.rivals {
    any rival in Rival.all { @position(rival, time) == some(body) }
  }

  Scene { walker: @walker_spot(steps), rivals: @positions(time) }
}
