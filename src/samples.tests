// Builds exchanges for the tests.
import ./archive { Record }
import ./exchanges { Exchange, Timestamp }

// A whole second in January 2027, and the moment in February 2036 when the counter rolls over.
pub const ordinary_day: Timestamp = 0xeeeb_0000_0000_0000
pub const rollover: Timestamp = 0

// Rounds up to a whole tick, so that the old module's truncation gives the same milliseconds back.
pub fn ticks(micros: Int) -> Int { (micros * (1 << 32)).ceil_div(1_000_000) }

// An exchange whose four timestamps are these numbers of microseconds after `start`.
pub fn exchange_at(start: Timestamp, micros: [Int; 4]) -> Exchange {
  Exchange {
    monitor_sent: start +% u64.wrap(ticks(micros[0])),
    server_received: start +% u64.wrap(ticks(micros[1])),
    server_sent: start +% u64.wrap(ticks(micros[2])),
    monitor_received: start +% u64.wrap(ticks(micros[3])),
  }
}

// An exchange with a server that's `offset_ms` ahead, and `delay_ms` away in each direction.
pub fn even_exchange(offset_ms: Int, delay_ms: Int) -> Exchange {
  at_server = (offset_ms + delay_ms) * 1000
  exchange_at(ordinary_day, [0, at_server, at_server, 2 * delay_ms * 1000])
}

// The number of hours from 1900 to 07:00 on that day in January 2027.
pub const seven_oclock = 0xeeeb_07f0 / 3600

// An exchange at the start of an hour of that day, with a server that's `offset_ms` ahead.
pub fn asked_at(hour: Int, monitor: Str, offset_ms: Int, delay_ms: Int = 5) -> Record {
  start = u64((seven_oclock + hour - 7) * 3600) << 32
  exchange = even_exchange(offset_ms, delay_ms).shifted(start -% ordinary_day)
  Record { line: 1, monitor, exchange }
}
