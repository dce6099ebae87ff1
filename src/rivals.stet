// The other walkers. Where they are depends only on the time, so a race needs no ticks to run.
import ./sight { Point }
import ./track { Lane, Scene }

pub const slowest_pace = 5
pub const fastest_pace = 300

// In words a minute. As is usual in typing, a word is any five characters.
pub type Pace = Int where slowest_pace <= it <= fastest_pace

pub const word_length = 5

// `speed` is a percentage of the field's pace. `surge` is how much faster than that the rival
// starts, and slower they finish. The surges keep the field passing one another, so cover comes
// and goes.
pub table Rival | title: Str | lane: Lane | speed: Int | surge: F64 {
  amara         | "Amara"    | :inner     | 108        | -0.14
  bruno         | "Bruno"    | :middle    | 104        | 0.1
  chen          | "Chen"     | :middle    | 101        | -0.12
  dasha         | "Dasha"    | :inner     | 98         | 0.06
  emil          | "Emil"     | :inner     | 94         | -0.1
  farid         | "Farid"    | :middle    | 90         | 0.2
}

// The rivals in a race of `distance` steps.
pub data Field { pace: Pace, distance: Size }

pub fn Field.finish_time(self, rival: Rival) -> Duration {
  1m * @distance * 100 / (word_length * @pace * rival.speed)
}

// How many steps a rival has taken at this time after the gun.
pub fn Field.steps(self, rival: Rival, time: Duration) -> Int {
  if time <= 0s { return 0 }
  if time >= @finish_time(rival) { return @distance }

  elapsed = time.float_seconds() / @finish_time(rival).float_seconds()
  covered = elapsed + rival.surge * elapsed * (1.0 - elapsed)
  (covered * F64(@distance)).floor().to_int() else panic("a part of the distance is a number")
}

// Rivals leave the track as they finish, and then screen nobody.
pub fn Field.position(self, rival: Rival, time: Duration) -> Point? {
  steps_left = @distance - @steps(rival, time)
  if steps_left == 0 { none } else { track.spot(rival.lane, steps_left) }
}

pub fn Field.positions(self, time: Duration) -> List<Point> {
  Rival.all.filter_map(rival => @position(rival, time))
}

pub fn Field.walker_spot(self, steps: Size) -> Point { track.spot(:outer, @distance - steps) }

// Where everyone is at this time, if the player has taken this many steps.
pub fn Field.scene(self, steps: Size, time: Duration) -> Scene {
  Scene { walker: @walker_spot(steps), rivals: @positions(time) }
}
