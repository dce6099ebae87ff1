import ./passages

const field = Field { pace: 60, distance: 270 }

test "a rival's time follows from the pace" {
  expect field.finish_time(:farid) == 60s
  expect field.finish_time(:amara) == 50s
}

test "everyone waits for the gun" { expect field.steps(each(Rival.all), each(-3s, 0s)) == 0 }

test "a fast starter is caught by a strong finisher" {
  expect field.steps(:farid, 5s) > field.steps(:amara, 5s)
  expect field.steps(:farid, 40s) < field.steps(:amara, 40s)
}

test "a rival stays on the track until exactly their finish time" (pace: Pace, extra: u8) {
  rival = each(Rival.all)
  any_field = Field { pace, distance: Int(extra) + 1 }
  finish = any_field.finish_time(rival)
  expect any_field.position(rival, finish - 1us) is not none
  expect any_field.position(rival, finish) is none
}

test "rivals never go backward or skip a step" {
  rival = each(Rival.all)
  for tick in 0..700 {
    expect 0 <= field.steps(rival, 100ms * (tick + 1)) - field.steps(rival, 100ms * tick) <= 1
  }
}

test "the track empties as the rivals finish" {
  expect [0s, 50s, 1000h].map(time => field.positions(time).size) == [6, 5, 0]
}

// The race plan as a formula in floats, which may round a step to the next microsecond.
test "rivals follow their plans on every passage" (pace: Pace, moment: u16) {
  for passage in passages.all {
    real = Field { pace, distance: passage.text.size }
    for rival in Rival.all {
      time = real.finish_time(rival) * Int(moment) / 65_536
      gone = time.float_seconds() / real.finish_time(rival).float_seconds()
      planned = (gone + F64(rival.surge) / 100.0 * gone * (1.0 - gone)) * F64(real.distance)
      expect F64(real.steps(rival, time - 1us))
        <= planned.floor()
        <= F64(real.steps(rival, time + 1us))
    }
  }
}

test "nobody finishes early in the longest race there could be" {
  (longest, rival) = (Field { pace: each(5, 300), distance: 1 << 48 }, each(Rival.all))
  expect longest.position(rival, longest.finish_time(rival) - 1us) is not none
}
