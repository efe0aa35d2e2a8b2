import ./samples { exchange_at, ordinary_day, rollover }

fn stamps(first: u64, second: u64, third: u64, fourth: u64) -> Exchange {
  Exchange {
    monitor_sent: first,
    server_received: second,
    server_sent: third,
    monitor_received: fourth,
  }
}

test "the range is as wide as the network's delay, wherever the rollover falls" {
  // With no shift, the first timestamp is 0, which is a time like any other.
  exchange = stamps(0, 17, 19, 9).shifted(u64.wrap(-each(0..25)))
  expect exchange.measure() == :possible(Range { low: 10, high: 17 })
}

test "a server that's behind has a negative offset" {
  expect stamps(100, 53, 55, 110).measure() == :possible(Range { low: -55, high: -47 })
}

test "with no delay, the range is one point" {
  expect stamps(10, 13, 18, 15).measure() == :possible(Range { low: 3, high: 3 })
}

test "timing that's impossible by one tick is set aside, wherever the rollover falls" {
  shift = u64.wrap(-each(0..25))
  expect stamps(10, 20, 20, 9).shifted(shift).measure() == :impossible(:monitor_ran_backward)
  expect stamps(10, 20, 19, 15).shifted(shift).measure() == :impossible(:server_ran_backward)
  expect stamps(10, 14, 20, 15).shifted(shift).measure() == :impossible(:held_too_long)
}

test "a range that's 68 years away stays in one piece" {
  expect stamps(0, (1 << 63) + 1, (1 << 63) + 1, 4).measure()
    == :possible(Range { low: (1 << 63) - 3, high: (1 << 63) + 1 })
}

test "an exchange straddles the rollover if its timestamps lie on both sides" {
  expect exchange_at(rollover, [-3, -2, -1, 0]).straddles_rollover()
  expect exchange_at(rollover, [-3, 7, 8, -1]).straddles_rollover()
  expect exchange_at(rollover, [1, -8, -7, 4]).straddles_rollover()
  expect not exchange_at(rollover, [-4, -3, -2, -1]).straddles_rollover()
  expect not exchange_at(rollover, [0, 1, 2, 3]).straddles_rollover()
  expect not exchange_at(ordinary_day, [1, -8, -7, 4]).straddles_rollover()
  expect not exchange_at(1 << 63, [-2, -1, 1, 2]).straddles_rollover()
}
