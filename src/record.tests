import ./typist { Script }

test "one keystroke in ten may be wrong, and no more" {
  expect bars(Script { wrong_keys: 18 }.race()).is_empty()
  expect bars(Script { wrong_keys: 19 }.race()) == [:inaccurate]

  // This passage has 180 characters, so 20 wrong keys are exactly one in ten.
  (wrong_keys, is_barred) = each((20, false), (21, true))
  var race = Race.new("a".repeat(180), 5, :club)
  for key in ("#".repeat(wrong_keys) + "a".repeat(180)).chars {
    race.strike(key, race.last_time() + 200ms)
  }

  expect bars(race).has(:inaccurate) == is_barred
}

test "a speed that's shown as 300 is allowed, and no more" {
  expect bars(Script { gap: 39ms }.race()).is_empty()
  expect bars(Script { gap: 38ms }.race()) == [:too_fast]
  expect bars(Script { wait: 0s, gap: 0s }.race()) == [:too_fast]
}
