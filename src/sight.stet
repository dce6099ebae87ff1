// What a judge can see. The geometry is in whole numbers, so that no verdict hangs on rounding.

// A distance from the middle of the stadium, in tenths of a step. The stadium is well inside this.
pub type Coordinate = Int where -1000 <= it <= 1000

// As on the screen, x grows to the east and y to the south.
pub data Point { x: Coordinate, y: Coordinate }

pub type Direction = north | east | south | west

// Where a judge stands. Their field of view is 45 degrees to either side of where they face.
pub data Viewpoint { eye: Point, facing: Direction }

pub type Sight = out_of_view | screened | clear

// How far a rival reaches to either side, with their elbows out. Much wider, and the pack becomes
// a wall that hides a whole race.
const body_radius = 12

data Vector { x: Int, y: Int }

table unit(direction: Direction) -> Vector {
  :north => Vector { x: 0, y: -1 }
  :east  => Vector { x: 1, y: 0 }
  :south => Vector { x: 0, y: 1 }
  :west  => Vector { x: -1, y: 0 }
}

fn Point.to(self, other: Point) -> Vector { Vector { x: other.x - @x, y: other.y - @y } }

fn dot(a: Vector, b: Vector) -> Int { a.x * b.x + a.y * b.y }

fn cross(a: Vector, b: Vector) -> Int { a.x * b.y - a.y * b.x }

pub fn Viewpoint.faces(self, target: Point) -> Bool {
  // The target is at least as far ahead as it is to one side.
  claim result == match @facing {
    :north => @eye.y - target.y >= (target.x - @eye.x).abs()
    :east => target.x - @eye.x >= (target.y - @eye.y).abs()
    :south => target.y - @eye.y >= (target.x - @eye.x).abs()
    :west => @eye.x - target.x >= (target.y - @eye.y).abs()
  }

  line = @eye.to(target)
  cross(unit(@facing), line).abs() <= dot(unit(@facing), line)
}

// Whether a rival is between the eye and the target, and within reach of the line that joins them.
pub fn blocks(rival: Point, eye: Point, target: Point) -> Bool {
  line = eye.to(target)
  length_squared = dot(line, line)

  // Both of these are scaled by the line's length, which saves a square root.
  along = dot(line, eye.to(rival))
  aside = cross(line, eye.to(rival))
  0 < along < length_squared and aside * aside <= body_radius * body_radius * length_squared
}

pub fn Viewpoint.look_at(self, target: Point, rivals: [Point]) -> Sight {
  claim (result == :out_of_view) == not @faces(target)
  claim (result == :clear)
    == (@faces(target) and every rival in rivals { not blocks(rival, @eye, target) })

  if not @faces(target) { return :out_of_view }
  if rivals.any(rival => blocks(rival, @eye, target)) { :screened } else { :clear }
}

// The proofs below say that a rival reaches 1.2 steps, as README.md promises. That's `body_radius`,
// stated again so that a change to it fails them. It's squared, to save a square root.
const reach_squared = 12 * 12

// No judge sees through a rival, or past their elbows. The rival is anywhere between the two, and
// the point `near / far` of the way along the line of sight is within their reach.
pub proof fn elbows_are_opaque(
  judge: Viewpoint,
  rival: Point,
  walker: Point,
  rivals: [Point],
  near: Int,
  far: Int,
) {
  spec (eye, line) = (judge.eye, judge.eye.to(walker))
  spec miss_x = (rival.x - eye.x) * far - line.x * near
  spec miss_y = (rival.y - eye.y) * far - line.y * near

  require rivals.has(rival) and 0 < near < far
  require miss_x * miss_x + miss_y * miss_y <= reach_squared * far * far
  require 0 < dot(line, eye.to(rival)) < dot(line, line)

  claim judge.look_at(walker, rivals) != :clear

  nearest_is_square_on(line.x, line.y, miss_x, miss_y, cross(line, eye.to(rival)), far)
}

// No other rival gives cover. One who does can reach a point strictly between the eye and the
// target, which is `near / far` of the way along.
pub proof fn cover_ends_at_the_elbows(rival: Point, eye: Point, target: Point) {
  spec (x, y) = (target.x - eye.x, target.y - eye.y)
  spec near = x * (rival.x - eye.x) + y * (rival.y - eye.y)
  spec far = x * x + y * y
  spec miss_x = (rival.x - eye.x) * far - x * near
  spec miss_y = (rival.y - eye.y) * far - y * near

  require blocks(rival, eye, target)

  claim 0 < near < far
  claim miss_x * miss_x + miss_y * miss_y <= reach_squared * far * far

  square_on_is_in_reach(x, y, miss_x, miss_y, cross(eye.to(target), eye.to(rival)), far)
}

// The miss is square on to the line, so its length is the line's times `aside`.
proof fn square_on_is_in_reach(x: Int, y: Int, miss_x: Int, miss_y: Int, aside: Int, far: Int) {
  require miss_x == -y * aside, miss_y == x * aside, far == x * x + y * y
  require far > 0, aside * aside <= reach_squared * far
  claim miss_x * miss_x + miss_y * miss_y <= reach_squared * far * far
}

// No point of a line is nearer than the one that's square on, which is the one that `blocks` takes.
proof fn nearest_is_square_on(x: Int, y: Int, miss_x: Int, miss_y: Int, aside: Int, scale: Int) {
  require scale > 0 and aside * scale == x * miss_y - y * miss_x
  require miss_x * miss_x + miss_y * miss_y <= reach_squared * scale * scale
  claim aside * aside <= reach_squared * (x * x + y * y)

  length = x * x + y * y
  miss = miss_x * miss_x + miss_y * miss_y
  along = x * miss_x + y * miss_y
  across = x * miss_y - y * miss_x

  // Pythagoras, with each side scaled by the line's length.
  prove across * across + along * along == length * miss
  prove along * along >= 0 and length >= 0 and scale * scale > 0
  cancel_scale(aside * aside, scale * scale, length, miss)
}

// Divides both sides by `scale`. Each of these numbers is a square.
proof fn cancel_scale(aside: Int, scale: Int, length: Int, miss: Int) {
  require scale > 0, length >= 0, miss <= reach_squared * scale, aside * scale <= length * miss
  claim aside <= reach_squared * length
}
