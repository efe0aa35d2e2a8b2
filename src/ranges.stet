// Exact ranges of clock offsets.

pub const ticks_per_second = 1 << 32

// How far a server's clock is ahead of a monitor's, in ticks. It's negative if the server is
// behind.
pub type Offset = i128 where -0x1_0000_0000_0000_0000 < it < 0x1_0000_0000_0000_0000

// Both ends are included.
pub data Range { low: Offset, high: Offset } where low <= high

pub fn Range.holds(self, offset: Offset) -> Bool { @low <= offset <= @high }

pub fn Range.overlaps(self, other: Range) -> Bool { @low <= other.high and other.low <= @high }

// The allowed range reaches this many milliseconds either way. The most is 31 years, since a slow
// exchange can't tell an offset of over 34 years from one in another era.
pub type Limit = Int where 0 <= it <= 1_000_000_000_000

pub type Placement = inside | outside | unsure

pub spec fn is_allowed(offset: Int, limit: Limit) -> Bool {
  -limit * (1 << 32) <= offset * 1000 <= limit * (1 << 32)
}

// Says whether a range is wholly inside the allowed one, wholly outside it, or neither.
pub fn Range.placement(self, limit: Limit) -> Placement {
  claim (result == :inside) == (is_allowed(@low, limit) and is_allowed(@high, limit))
  claim (result == :outside)
    == (not is_allowed(@low, limit) and not is_allowed(@high, limit) and not @holds(0))

  // Offsets are whole ticks, so rounding the limit down to one changes no comparison.
  edge = i128(limit) * ticks_per_second / 1000
  if @low > edge or @high < -edge { return :outside }
  if -edge <= @low and @high <= edge { :inside } else { :unsure }
}

// Combines one monitor's ranges for a server, and returns none if there are none. If they overlap,
// the result is the part that they share. Otherwise a clock moved between exchanges, and the result
// is the least stretch that it must have crossed.
pub fn combined(ranges: [Range]) -> Range? {
  claim (result is none) == ranges.is_empty()
  claim if result is some(whole) {
    every range in ranges { whole.overlaps(range) }
  }

  // A steady clock is never lost, and nothing is kept that an exchange has ruled out.
  claim every offset: Offset {
    if result is some(whole) and ranges.all(range => range.holds(offset)) {
      whole.holds(offset)
        and every range in ranges { range.low <= whole.low and whole.high <= range.high }
    }
  }

  highest_low = (try ranges.max_by(range => range.low)).low
  lowest_high = (try ranges.min_by(range => range.high)).high
  Range { low: min(highest_low, lowest_high), high: max(highest_low, lowest_high) }
}

// A clock that was allowed at each exchange is never placed outside, however it drifted.
pub proof fn drift_is_not_blamed(ranges: [Range], limit: Limit) {
  require every range in ranges { range.placement(limit) != :outside }

  claim if combined(ranges) is some(whole) { whole.placement(limit) != :outside }
}
