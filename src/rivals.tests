const field = Field { pace: 60, distance: 270 }

test "a rival's time follows from the pace" {
  expect field.finish_time(:farid) == 60s
  expect field.finish_time(:amara) == 50s
}

test "everyone waits for the gun" { expect field.steps(each(Rival.all), each(-3s, 0s)) == 0 }

test "a fast starter is caught by a strong finisher" {
  expect field.steps(:farid, 5s) > field.steps(:amara, 5s)
  expect field.steps(:farid, 40s) < field.steps(:amara, 40s)
}

test "a rival stays on the track until exactly their finish time" (pace: Pace, extra: u8) {
  rival = each(Rival.all)
  any_field = Field { pace, distance: Int(extra) + 1 }
  finish = any_field.finish_time(rival)
  expect any_field.position(rival, finish - 1us) is not none
  expect any_field.position(rival, finish) is none
}

test "rivals never go backward or skip a step" {
  rival = each(Rival.all)
  for tick in 0..700 {
    expect 0 <= field.steps(rival, 100ms * (tick + 1)) - field.steps(rival, 100ms * tick) <= 1
  }
}

test "the track empties as the rivals finish" {
  expect [0s, 50s, 1000h].map(time => field.positions(time).size) == [6, 5, 0]
}
