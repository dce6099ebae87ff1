// What a judge can see. The geometry is in whole numbers, so that no verdict hangs on rounding.

// A distance from the middle of the stadium, in tenths of a step. The stadium is well inside this.
pub type Coordinate = Int where -1000 <= it <= 1000

// As on the screen, x grows to the east and y to the south.
pub data Point { x: Coordinate, y: Coordinate }

pub type Direction = north | east | south | west

// Where a judge stands. Their field of view is 45 degrees to either side of where they face.
pub data Viewpoint { eye: Point, facing: Direction }

pub type Sight = out_of_view | screened | clear

// How far a rival reaches to either side, with their elbows out. Much wider, and the pack becomes
// a wall that hides a whole race.
const body_radius = 12

data Vector { x: Int, y: Int }

table unit(direction: Direction) -> Vector {
  :north => Vector { x: 0, y: -1 }
  :east  => Vector { x: 1, y: 0 }
  :south => Vector { x: 0, y: 1 }
  :west  => Vector { x: -1, y: 0 }
}

fn Point.to(self, other: Point) -> Vector { Vector { x: other.x - @x, y: other.y - @y } }

fn dot(a: Vector, b: Vector) -> Int { a.x * b.x + a.y * b.y }

fn cross(a: Vector, b: Vector) -> Int { a.x * b.y - a.y * b.x }

pub fn Viewpoint.faces(self, target: Point) -> Bool {
  line = @eye.to(target)
  cross(unit(@facing), line).abs() <= dot(unit(@facing), line)
}

// Whether a rival is between the eye and the target, and within reach of the line that joins them.
pub fn blocks(rival: Point, eye: Point, target: Point) -> Bool {
  line = eye.to(target)
  length_squared = dot(line, line)

  // Both of these are scaled by the line's length, which saves a square root.
  along = dot(line, eye.to(rival))
  aside = cross(line, eye.to(rival))
  0 < along < length_squared and aside * aside <= body_radius * body_radius * length_squared
}

pub fn Viewpoint.look_at(self, target: Point, rivals: [Point]) -> Sight {
  claim (result == :out_of_view) == not @faces(target)
  claim (result == :clear)
    == (@faces(target) and every rival in rivals { not blocks(rival, @eye, target) })

  if not @faces(target) { return :out_of_view }
  if rivals.any(rival => blocks(rival, @eye, target)) { :screened } else { :clear }
}

// No judge sees through a rival. Here the rival is `near` paces of (dx, dy) from the judge, and the
// walker is further along the same line.
pub proof fn rivals_are_opaque(
  judge: Viewpoint,
  rival: Point,
  walker: Point,
  rivals: [Point],
  dx: Int,
  dy: Int,
  near: Int,
  far: Int,
) {
  require rivals.has(rival) and 0 < near < far and (dx != 0 or dy != 0)
  require rival.x == judge.eye.x + dx * near and rival.y == judge.eye.y + dy * near
  require walker.x == judge.eye.x + dx * far and walker.y == judge.eye.y + dy * far
  claim judge.look_at(walker, rivals) != :clear

  blocks_on_the_line(rival, judge.eye, walker)
}

proof fn blocks_on_the_line(rival: Point, eye: Point, target: Point) {
  require cross(eye.to(target), eye.to(rival)) == 0
  require 0 < dot(eye.to(target), eye.to(rival)) < dot(eye.to(target), eye.to(target))
  claim blocks(rival, eye, target)
}
