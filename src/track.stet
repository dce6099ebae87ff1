// The stadium: two straights and two bends, walked counterclockwise, with the judges on the
// infield.
import math { pi }
import ./sight { Coordinate, Direction, Point, Sight, Viewpoint }

pub const step_length = 10
pub const lane_width = 20

const straight_steps = 48

// A bend takes as many steps in every lane, so walkers who are level stay side by side.
const bend_steps = 36

const half_lap = straight_steps + bend_steps
const lap_steps = 2 * half_lap

// The bends are centered this far to the east and west.
pub const bend_center = straight_steps * step_length / 2

// The finish line is this many steps along the home straight, which is the southern one.
const finish_step = 44

// The player has the outer lane, so that any rival can come between them and a judge.
pub table Lane | radius: Int {
  inner        | 80
  middle       | 100
  outer        | 120
}

// In the order that they're passed after the finish line.
pub table Judge | number: Int | x: Coordinate | y: Coordinate | facing: Direction {
  east_bend     | 1           | 240           | 0             | :east
  back_straight | 2           | 0             | 0             | :north
  west_bend     | 3           | -240          | 0             | :west
  home_straight | 4           | -140          | 20            | :south
  finish_line   | 5           | 140           | 20            | :south
}

pub fn Judge.viewpoint(self) -> Viewpoint {
  Viewpoint { eye: Point { x: @x, y: @y }, facing: @facing }
}

// Where everyone is at one moment.
pub data Scene { walker: Point, rivals: List<Point> }

pub fn Judge.sight_of(self, scene: Scene) -> Sight {
  @viewpoint().look_at(scene.walker, scene.rivals)
}

// The judge whose field of view holds this point. Two of those overlap only well south of the
// track.
pub fn judge_facing(point: Point) -> Judge? {
  claim if point.y < 160 {
    every judge: Judge { (result == some(judge)) == judge.viewpoint().faces(point) }
  }

  Judge.all.first_where(judge => judge.viewpoint().faces(point))
}

// Where a walker is with this many steps left. Every race ends on the same line, so a longer
// passage starts further back.
pub fn spot(lane: Lane, steps_left: Int) -> Point {
  claim never panics
  claim if steps_left == 0 { result == Point { x: 200, y: lane.radius } }

  laps[Int(lane)].spots[steps_left.floor_mod(lap_steps)]
}

// Nobody leaves their lane, jumps, stands still or goes the wrong way, even between laps.
pub proof fn steps_go_round(lane: Lane, steps_left: Size) {
  claim is_in_lane(spot(lane, steps_left), lane)
  claim is_step(spot(lane, steps_left + 1), spot(lane, steps_left))

  // One step back is the next spot in the table, which wraps round between laps.
  prove (steps_left + 1) % lap_steps == (steps_left % lap_steps + 1) % lap_steps
}

// A lane's spots, by the steps left in the lap.
type Lap { lane: Lane, spots: List<Point> }
  where spots.size == lap_steps and every left in 0..lap_steps {
    is_in_lane(spots[left], lane) and is_step(spots[(left + 1) % lap_steps], spots[left])
  }

// The build works these out and checks each spot, since a proof can't follow trigonometry.
const laps: List<Lap> =
  Lane.all.map(lane => Lap { lane, spots: List.filled_by(lap_steps, left => survey(lane, left)) })

// Less than a tenth of a step from the middle of the lane.
pub fn is_in_lane(point: Point, lane: Lane) -> Bool {
  into_bend = max(point.x.abs() - bend_center, 0)
  (lane.radius - 1).pow(2) < into_bend.pow(2) + point.y.pow(2) < (lane.radius + 1).pow(2)
}

// About a step's length, and counterclockwise on the screen.
fn is_step(from: Point, to: Point) -> Bool {
  6 * 6 <= (to.x - from.x).pow(2) + (to.y - from.y).pow(2) <= 12 * 12
    and from.x * to.y < from.y * to.x
}

fn survey(lane: Lane, steps_left: Int) -> Point {
  step = (finish_step - steps_left).floor_mod(lap_steps)
  point = spot_on_first_half(lane, step % half_lap)
  if step < half_lap { point } else { Point { x: -point.x, y: -point.y } }
}

// The home straight and the east bend.
fn spot_on_first_half(lane: Lane, step: Int) -> Point {
  if step < straight_steps {
    return Point { x: step * step_length - bend_center, y: lane.radius }
  }

  angle = pi * F64(step - straight_steps) / F64(bend_steps)
  radius = F64(lane.radius)
  Point { x: bend_center + nearest(radius * angle.sin()), y: nearest(radius * angle.cos()) }
}

pub fn nearest(distance: F64) -> Int { distance.round().to_int() else panic("the track is finite") }
