// Writes the timestamps of a log's line from what they mean, for tests of the whole command.
//
// A time is UTC, and is written as "2036-02-07 06:28:16", or as "07:10" if it's on 2027-01-08.
// Lengths are in milliseconds, and have to be whole ticks, as the multiples of 15.625 are.
import time

pub const rollover = "2036-02-07 06:28:16"

// The counter's least step, in milliseconds.
pub const tick = 1000.0 / 4_294_967_296.0

// The timestamp that NTP writes for "unknown".
pub const zero = "00000000.00000000"

// For tests in which only the rest of the line matters.
pub const exact: Text = asked("07:10")
pub const fast: Text = asked("07:10", offset_ms: 500)

// An exchange with a server that's `offset_ms` ahead, which takes as long each way. So its range
// reaches 15.625 ms either side of that offset, unless the round trip or the hold is given. The
// request leaves `early_ms` before the time `at`.
pub fn asked(
  at: Str,
  offset_ms: F64 = 0,
  round_trip_ms: F64 = 31.25,
  held_ms: F64 = 0,
  early_ms: F64 = 0,
) -> Text {
  received = offset_ms + (round_trip_ms - held_ms) / 2
  readings(at, [0, received, received + held_ms, round_trip_ms].map(ms => ms - early_ms))
}

// An exchange whose range has these ends.
pub fn spanning(at: Str, low_ms: F64, high_ms: F64) -> Text {
  readings(at, [0, high_ms, high_ms, high_ms - low_ms])
}

// Timestamps that are each so many milliseconds after the time `at`.
pub fn readings(at: Str, later_ms: [F64]) -> Text { later_ms.map(ms => stamp(at, ms)).join(" ") }

const seconds_from_1900_to_1970 = 2_208_988_800

pub fn stamp(at: Str, later_ms: F64 = 0) -> Text {
  ticks = (later_ms / tick).to_int() else panic("not a length")
  if F64(ticks) * tick != later_ms { panic("not a whole number of ticks") }
  seconds = moment(at).seconds() + seconds_from_1900_to_1970 + ticks.floor_div(1 << 32)
  "{seconds.floor_mod(1 << 32).hex(8)}.{ticks.floor_mod(1 << 32).hex(8)}"
}

fn moment(at: Str) -> Moment {
  date = if at.has(' ') { "" } else { "2027-01-08T" }
  seconds = if at.count(":") == 2 { "" } else { ":00" }
  time.parse("{date}{at.replace(" ", "T")}{seconds}Z") else panic("not a time")
}

test "an exchange is written as a monitor would save it" {
  expect fast == "eeeb0a48.00000000 eeeb0a48.84000000 eeeb0a48.84000000 eeeb0a48.08000000"
  expect asked(rollover, round_trip_ms: 62.5, held_ms: 31.25, early_ms: tick)
    == "ffffffff.ffffffff 00000000.03ffffff 00000000.0bffffff 00000000.0fffffff"
  expect spanning("07:10:01", -250, -125)
    == "eeeb0a49.00000000 eeeb0a48.e0000000 eeeb0a48.e0000000 eeeb0a49.20000000"
}
