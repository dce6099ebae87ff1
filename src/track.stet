// The stadium: two straights and two bends, walked counterclockwise, with the judges on the
// infield.
import math { pi }
import ./sight { Direction, Coordinate, Point, Sight, Viewpoint }

pub const step_length = 10
pub const lane_width = 20

const straight_steps = 48

// A bend takes as many steps in every lane, so walkers who are level stay side by side.
const bend_steps = 36

const half_lap = straight_steps + bend_steps

// The bends are centered this far to the east and west.
pub const bend_center = straight_steps * step_length / 2

// The finish line is this many steps along the home straight, which is the southern one.
const finish_step = 44

// The player has the outer lane, so that any rival can come between them and a judge.
pub table Lane | radius: Int {
  inner        | 80
  middle       | 100
  outer        | 120
}

// In the order that they're passed after the finish line.
pub table Judge | number: Int | x: Coordinate | y: Coordinate | facing: Direction {
  east_bend     | 1           | 240           | 0             | :east
  back_straight | 2           | 0             | 0             | :north
  west_bend     | 3           | -240          | 0             | :west
  home_straight | 4           | -140          | 20            | :south
  finish_line   | 5           | 140           | 20            | :south
}

pub fn Judge.viewpoint(self) -> Viewpoint {
  Viewpoint { eye: Point { x: @x, y: @y }, facing: @facing }
}

// Where everyone is at one moment.
pub data Scene { walker: Point, rivals: List<Point> }

pub fn Judge.sight_of(self, scene: Scene) -> Sight {
  @viewpoint().look_at(scene.walker, scene.rivals)
}

// The judge whose field of view holds this point. On the track, no two of those overlap.
pub fn judge_facing(point: Point) -> Judge? {
  Judge.all.first_where(judge => judge.viewpoint().faces(point))
}

// Where a walker is with this many steps left. Every race ends on the same line, so a longer
// passage starts further back.
pub fn spot(lane: Lane, steps_left: Int) -> Point {
  step = (finish_step - steps_left).floor_mod(2 * half_lap)
  point = spot_on_first_half(lane, step % half_lap)
  if step < half_lap { point } else { Point { x: -point.x, y: -point.y } }
}

// The home straight and the east bend.
fn spot_on_first_half(lane: Lane, step: Int) -> Point {
  if step < straight_steps {
    return Point { x: step * step_length - bend_center, y: lane.radius }
  }

  angle = pi * F64(step - straight_steps) / F64(bend_steps)
  radius = F64(lane.radius)
  Point { x: bend_center + nearest(radius * angle.sin()), y: nearest(radius * angle.cos()) }
}

pub fn nearest(distance: F64) -> Int { distance.round().to_int() else panic("the track is finite") }
