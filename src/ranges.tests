fn span(low: Offset, high: Offset) -> Range { Range { low, high } }

test "the limit is exact, even when it isn't a whole number of ticks" {
  // 100 ms is 429,496,729.6 ticks.
  expect span(-429_496_729, 429_496_729).placement(100) == :inside
  expect span(429_496_729, 429_496_730).placement(100) == :unsure
  expect span(-429_496_730, -429_496_729).placement(100) == :unsure
  expect span(429_496_730, 429_496_730).placement(100) == :outside
  expect span(-429_496_730, -429_496_730).placement(100) == :outside
}

test "the limit itself is allowed" {
  expect span(-ticks_per_second, ticks_per_second).placement(1000) == :inside
  expect span(0, 0).placement(0) == :inside
}

test "a range that sticks out on both sides isn't outside" {
  expect span(-1, 1).placement(0) == :unsure
}

test combined {
  []                                       => none
  [span(1, 9)]                             => span(1, 9)
  [span(1, 9), span(4, 12), span(-50, 50)] => span(4, 9)
  [span(1, 4), span(4, 12)]                => span(4, 4)
  [span(8, 12), span(1, 4), span(-50, 50)] => span(4, 8)
}

test shows_move {
  []                                       => false
  [span(1, 9)]                             => false
  [span(1, 4), span(4, 12)]                => false
  [span(1, 4), span(5, 12)]                => true
  [span(5, 12), span(-50, 50), span(1, 4)] => true
}
