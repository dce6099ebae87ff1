const judge = Viewpoint { eye: Point { x: 0, y: 0 }, facing: :south }
const walker = Point { x: 0, y: 100 }

fn sight_past(x: Coordinate, y: Coordinate) -> Sight { judge.look_at(walker, [Point { x, y }]) }

test "a judge sees 45 degrees to either side, and nothing behind" {
  expect judge.look_at(Point { x: each(-100, 0, 100), y: 100 }, []) == :clear
  expect judge.look_at(Point { x: each(-101, 101), y: 100 }, []) == :out_of_view
  expect judge.look_at(Point { x: 0, y: -100 }, []) == :out_of_view
}

test "a rival screens the walker as far as their elbows reach" {
  expect sight_past(each(-12, 0, 12), 80) == :screened
  expect sight_past(each(-13, 13), 80) == :clear
}

test "a rival behind the walker or behind the judge is no cover" {
  expect sight_past(0, each(-50, 110)) == :clear
}

// A small area, so that generated rivals are often in the way.
type Nearby = Int where -60 <= it <= 60

test "blocking agrees with trigonometry" (xs: [Nearby; 3], ys: [Nearby; 3]) {
  [eye, target, rival] = List.filled_by(3, i => Point { x: xs[i], y: ys[i] }) else panic("three")
  (range, bearing) = polar(eye, target)
  (rival_range, rival_bearing) = polar(eye, rival)
  along = rival_range * (rival_bearing - bearing).cos()
  aside = rival_range * (rival_bearing - bearing).sin()

  // Whole coordinates this small are either exactly on an edge, or much further from it than this.
  rounding = 1e-9
  expect blocks(rival, eye, target)
    == (rounding < along < range - rounding and aside.abs() < 12.0 + rounding)
}

fn polar(from: Point, to: Point) -> (F64, F64) {
  (x, y) = (F64(to.x - from.x), F64(to.y - from.y))
  ((x * x + y * y).sqrt(), y.atan2(x))
}
