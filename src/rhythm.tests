fn is_burst_after(recent_ms: [Int], gap_ms: Int, league: League = :olympic) -> Bool {
  measure(1ms * gap_ms, recent_ms.map(ms => 1ms * ms), league).is_burst()
}

test "an Olympic burst is more than twice as fast as the beat" {
  expect not is_burst_after([200; 9], 100)
  expect is_burst_after([200; 9], 99)
  expect is_burst_after([200; 9], 0)
}

test "each league has its own limit" {
  (league, fastest_legal) = each((League.club, 60), (:county, 80), (:olympic, 120))
  expect not is_burst_after([240; 9], fastest_legal, league)
  expect is_burst_after([240; 9], fastest_legal - 1, league)
}

test "nothing is a burst until there's a rhythm" {
  expect not is_burst_after([], 1)
  expect not is_burst_after([200; 4], 1)
  expect is_burst_after([200; 5], 1)
}

test "a steady rhythm is legal at any speed" (gap: u16, league: League) {
  expect not is_burst_after([Int(gap); 9], gap, league)
}

test "one slow gap doesn't make the old pace look like running" {
  expect not is_burst_after([200, 200, 200, 200, 200, 200, 200, 200, 60_000], 200)
}

test "one quick key doesn't excuse the next" {
  expect is_burst_after([200, 200, 200, 200, 200, 200, 200, 200, 50], 50)
}

test "an evenly split rhythm favors the walker" {
  expect not is_burst_after([400, 100, 400, 100, 400, 100], 100)
}
