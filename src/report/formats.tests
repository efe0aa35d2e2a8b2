test range_text {
  none                                     => "none"
  Range { low: 0, high: 0 }                => "0.000 to 0.000"
  Range { low: -1, high: 1 }               => "-0.001 to 0.001"
  Range { low: 1, high: 1 }                => "0.000 to 0.001"
  Range { low: -1, high: -1 }              => "-0.001 to 0.000"
  Range { low: -(1 << 31), high: 1 << 32 } => "-500.000 to 1000.000"
  Range { low: -(1 << 63), high: 1 << 63 } => "-2147483648000.000 to 2147483648000.000"
}

// Reads milliseconds with three places, and returns millionths of a tick.
fn read_back(printed: Str) -> i128 {
  expect printed.cut('.').1?.size == 3
  i128(printed.replace(".", "").to_int() else panic("not a number")) * (1 << 32)
}

test "a printed range holds the exact one, with under a microsecond to spare" (
  a: ranges.Offset,
  b: ranges.Offset,
) {
  range = Range { low: min(a, b), high: max(a, b) }
  text = range_text(range)
  [low, "to", high] = text.words().list() else panic("not a range")
  expect 0 <= range.low * 1_000_000 - read_back(low) < (1 << 32)
  expect 0 <= read_back(high) - range.high * 1_000_000 < (1 << 32)
}
