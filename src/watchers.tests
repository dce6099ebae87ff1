import ./rivals { Pace }

test "the walker is told that they're in sight exactly when they are" (pace: Pace, lead: i8) {
  field = Field { pace, distance: 168 }
  for steps in 0..168 {
    time = 12s * (steps + lead / 8) / pace
    for judge in Judge.all {
      expect (exposure(field, steps, time) == :in_sight(judge))
        == (judge.sight_of(field.scene(steps, time)) == :clear)
    }
  }
}
