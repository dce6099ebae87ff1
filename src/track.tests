const lap = 168

test "every race ends on the finish line, heading east" {
  expect spot(:outer, each(0, lap, 2 * lap)) == Point { x: 200, y: 120 }
  expect spot(:outer, 1) == Point { x: 190, y: 120 }
}

test "each step moves a walker about one step's length" {
  lane = each(Lane.all)
  for left in 0..=lap {
    (here, before) = (spot(lane, left), spot(lane, left + 1))
    expect 6 * 6 <= (here.x - before.x).pow(2) + (here.y - before.y).pow(2) <= 12 * 12
  }
}

test "no two judges watch the same spot, so one key can't earn two warnings" {
  for left in 0..lap {
    expect Judge.all.count(judge => judge.viewpoint().faces(spot(:outer, left))) <= 1
  }
}

test "a lap passes the judges in order, with a blind spot after each" {
  var numbers = List.filled_by(lap, step => judge_facing(spot(:outer, -step))?.number else 0)
  numbers.dedup()
  expect numbers == [5, 0, 1, 0, 2, 0, 3, 0, 4, 0, 5]
}

test "wherever a judge watches, a rival within four steps can give cover" {
  lane = each(Lane.inner, Lane.middle)
  for left in 0..lap {
    walker = spot(:outer, left)
    judge = judge_facing(walker) else continue
    nearby = List.filled_by(9, offset => spot(lane, left + offset - 4))
    expect nearby.any(rival => judge.sight_of(Scene { walker, rivals: [rival] }) == :screened)

    distant = [spot(lane, left - 10), spot(lane, left + 10)]
    expect judge.viewpoint().look_at(walker, distant) == :clear
  }
}
