// Writes times and ranges as the report shows them.
import time
import ../ranges { Range, ticks_per_second }

const seconds_from_1900_to_1970 = 2_208_988_800

// Writes a number of minutes since 1900 as a time such as 2027-01-08 07:00.
pub fn time_text(minutes: Size) -> Text {
  moment = Moment.checked_from_seconds(minutes * 60 - seconds_from_1900_to_1970)
    else panic("no period ends after 2104")
  clock = time.time_of_day(moment)
  "{time.date(moment)} {clock.hour.zero_pad(2)}:{clock.minute.zero_pad(2)}"
}

type Milliseconds = Decimal(3)

// Rounds outward to microseconds, so that what's printed holds all of the exact range.
fn ends_in_micros(range: Range) -> (Int, Int) {
  claim result.0 * (1 << 32) <= range.low * 1_000_000 < (result.0 + 1) * (1 << 32)
  claim (result.1 - 1) * (1 << 32) < range.high * 1_000_000 <= result.1 * (1 << 32)

  low = (range.low * 1_000_000).floor_div(ticks_per_second)
  high = -(-range.high * 1_000_000).floor_div(ticks_per_second)
  (Int(low), Int(high))
}

pub fn range_text(known: Range?) -> Text {
  range = known else return "none"
  (low, high) = ends_in_micros(range)
  "{Milliseconds.units(low)} to {Milliseconds.units(high)}"
}
