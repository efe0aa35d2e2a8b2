// Exact ranges of clock offsets.

pub const ticks_per_second = 1 << 32

// How far a server's clock is ahead of a monitor's, in ticks. It's negative if the server is
// behind.
pub type Offset = i128 where -0x1_0000_0000_0000_0000 < it < 0x1_0000_0000_0000_0000

// Both ends are included.
pub data Range { low: Offset, high: Offset } where low <= high

pub fn Range.holds(self, offset: Offset) -> Bool { @low <= offset <= @high }

pub fn Range.overlaps(self, other: Range) -> Bool { @low <= other.high and other.low <= @high }

// The allowed range reaches this many milliseconds either way. The most is 31 years, since a slow
// exchange can't tell an offset of over 34 years from one in another era.
pub type Limit = Int where 0 <= it <= 1_000_000_000_000

pub type Placement = inside | outside | unsure

pub spec fn is_allowed(offset: Int, limit: Limit) -> Bool {
  -limit * (1 << 32) <= offset * 1000 <= limit * (1 << 32)
}

pub spec fn is_too_fast(offset: Int, limit: Limit) -> Bool { offset * 1000 > limit * (1 << 32) }

pub spec fn is_too_slow(offset: Int, limit: Limit) -> Bool { offset * 1000 < -limit * (1 << 32) }

// Says whether a range is wholly inside the allowed one, wholly outside it, or neither.
pub fn Range.placement(self, limit: Limit) -> Placement {
  claim (result == :inside) == (is_allowed(@low, limit) and is_allowed(@high, limit))
  claim (result == :outside)
    == (not is_allowed(@low, limit) and not is_allowed(@high, limit) and not @holds(0))

  // Offsets are whole ticks, so rounding the limit down to one changes no comparison.
  edge = i128(limit) * ticks_per_second / 1000
  if @low > edge or @high < -edge { return :outside }
  if -edge <= @low and @high <= edge { :inside } else { :unsure }
}

// Whether one end of `whole` is the highest low of the ranges, and the other is their lowest high.
// With no ranges, it has to be none.
pub spec fn is_combination(whole: Range?, ranges: [Range]) -> Bool {
  ends = whole else return ranges.size == 0
  (is_highest_low(ends.low, ranges) and is_lowest_high(ends.high, ranges))
    or (is_lowest_high(ends.low, ranges) and is_highest_low(ends.high, ranges))
}

spec fn is_highest_low(end: Offset, ranges: [Range]) -> Bool {
  ranges.any(range => range.low == end) and ranges.all(range => range.low <= end)
}

spec fn is_lowest_high(end: Offset, ranges: [Range]) -> Bool {
  ranges.any(range => range.high == end) and ranges.all(range => range.high >= end)
}

// One of a monitor's ranges lies wholly beyond the limit, and each of them reaches beyond it on a
// side where one does.
pub spec fn show_outside(ranges: [Range], limit: Limit) -> Bool {
  fast = ranges.any(range => is_too_fast(range.low, limit))
  slow = ranges.any(range => is_too_slow(range.high, limit))
  (fast or slow) and ranges.all(range => {
    (fast and is_too_fast(range.high, limit)) or (slow and is_too_slow(range.low, limit))
  })
}

// One of a monitor's ranges lies wholly within the limit, and none lies wholly beyond it.
pub spec fn show_inside(ranges: [Range], limit: Limit) -> Bool {
  ranges.any(range => is_allowed(range.low, limit) and is_allowed(range.high, limit))
    and ranges.all(
      range => not is_too_fast(range.low, limit) and not is_too_slow(range.high, limit)
    )
}

// Combines one monitor's ranges for a server, and returns none if there are none. If they overlap,
// the result is the part that they share. Otherwise a clock moved between exchanges, and the result
// is the least stretch that it must have crossed.
pub fn combined(ranges: [Range]) -> Range? {
  claim is_combination(result, ranges)
  claim (result is none) == ranges.is_empty()
  claim if result is some(whole) {
    every range in ranges { whole.overlaps(range) }
  }

  // A steady clock is never lost, and nothing is kept that an exchange has ruled out.
  claim every offset: Offset {
    if result is some(whole) and ranges.all(range => range.holds(offset)) {
      whole.holds(offset)
        and every range in ranges { range.low <= whole.low and whole.high <= range.high }
    }
  }

  highest_low = (try ranges.max_by(range => range.low)).low
  lowest_high = (try ranges.min_by(range => range.high)).high
  Range { low: min(highest_low, lowest_high), high: max(highest_low, lowest_high) }
}

// One of a monitor's ranges ends before another begins. Ranges that touch share an offset.
pub spec fn some_pair_shows_move(ranges: [Range]) -> Bool {
  ranges.any(one => ranges.any(other => one.high < other.low))
}

// Whether any two of the ranges share no offset.
pub fn shows_move(ranges: [Range]) -> Bool {
  claim result == some_pair_shows_move(ranges)

  first_to_end = ranges.min_by(range => range.high) else return false
  ranges.any(range => range.low > first_to_end.high)
}

// Where one monitor's ranges place a server. Two ranges can combine to one that's inside though the
// clock was outside at both, so a vote for either side needs a range that's wholly on that side.
pub fn vote(ranges: [Range], limit: Limit) -> Placement {
  claim (result == :outside) == show_outside(ranges, limit)
  claim (result == :inside) == show_inside(ranges, limit)

  whole = combined(ranges) else return :unsure
  outside = ranges.filter(range => range.placement(limit) == :outside)
  if ranges.any(range => range.placement(limit) == :inside) {
    return if outside.is_empty() { :inside } else { :unsure }
  }

  // Ranges on both sides of the limit combine to one that spans it.
  is_on_both_sides = outside.any(range => range.low > 0) and outside.any(range => range.high < 0)
  if is_on_both_sides or whole.placement(limit) == :outside { :outside } else { :unsure }
}

// A clock that was allowed at each exchange is never placed outside, however it drifted.
pub proof fn drift_is_not_blamed(ranges: [Range], limit: Limit) {
  require every range in ranges { range.placement(limit) != :outside }

  claim vote(ranges, limit) != :outside
}

// A monitor never votes against what one of its own exchanges showed for certain.
pub proof fn no_exchange_is_overruled(ranges: [Range], seen: Range, limit: Limit) {
  require ranges.has(seen), seen.placement(limit) != :unsure

  claim vote(ranges, limit) == seen.placement(limit) or vote(ranges, limit) == :unsure
}

// A clock that was outside at each exchange is never placed inside, however it moved.
pub proof fn drift_is_not_excused(ranges: [Range], truths: [Offset], limit: Limit) {
  require truths.size == ranges.size, every i, range in ranges { range.holds(truths[i]) }
  require truths.all(truth => not is_allowed(truth, limit))

  claim vote(ranges, limit) != :inside
}
