// One request from a monitor to a server and its reply, and what that shows about the server's
// clock.
import ./ranges { Range }

// An NTP timestamp, which counts ticks of 2^-32 s since 1900, and rolls over every 136 years.
pub type Timestamp = u64

// The first and last are read from the monitor's clock, and the middle two from the server's.
pub data Exchange {
  monitor_sent: Timestamp,
  server_received: Timestamp,
  server_sent: Timestamp,
  monitor_received: Timestamp,
}

pub table Flaw         | message: Str {
  monitor_ran_backward | "the reply arrived before the request was sent"
  server_ran_backward  | "the server replied before it had the request"
  held_too_long        | "the server held the request for longer than the round trip"
}

pub type Measurement = possible(Range) | impossible(Flaw)

// The ticks from one timestamp to another, going the shorter way round the counter.
fn elapsed(from: Timestamp, to: Timestamp) -> Int { Int.wrap(to -% from) }

// Returns every offset that fits the exchange. Nothing says how the network's delay was split
// between the two directions, so the range is as wide as that delay.
pub fn Exchange.measure(self) -> Measurement {
  round_trip = elapsed(@monitor_sent, @monitor_received)
  held = elapsed(@server_received, @server_sent)
  if round_trip < 0 { return :impossible(:monitor_ran_backward) }
  if held < 0 { return :impossible(:server_ran_backward) }
  if held > round_trip { return :impossible(:held_too_long) }

  // Timestamps only give an offset modulo 136 years. Placing the range by its middle, and not by
  // each end, keeps it in one piece, and as near to zero as it can be.
  delay = round_trip - held
  half = delay / 2
  middle = elapsed(@monitor_sent +% u64(half), @server_received)
  high = i128(middle) + half
  :possible(Range { low: high - delay, high })
}

// Whether the counter rolls over between the first timestamp and any of the others.
pub fn Exchange.straddles_rollover(self) -> Bool {
  [@server_received, @server_sent, @monitor_received].any(
    other => (elapsed(@monitor_sent, other) < 0) != (other < @monitor_sent)
  )
}

// NTP writes zero for "unknown". It's still measured as a time, or a shift could change an offset.
pub fn Exchange.has_zero(self) -> Bool {
  // The code and its claims both call this, so they would share a slip in it.
  claim result
    == (@monitor_sent == 0 or @server_received == 0 or @server_sent == 0 or @monitor_received == 0)

  [@monitor_sent, @server_received, @server_sent, @monitor_received].has(0)
}

pub fn Exchange.shifted(self, ticks: u64) -> Exchange {
  // The claim below would say nothing if this left an exchange as it was.
  claim result.monitor_sent == reading(@monitor_sent + ticks)
  claim result.server_received == reading(@server_received + ticks)
  claim result.server_sent == reading(@server_sent + ticks)
  claim result.monitor_received == reading(@monitor_received + ticks)

  Exchange {
    monitor_sent: @monitor_sent +% ticks,
    server_received: @server_received +% ticks,
    server_sent: @server_sent +% ticks,
    monitor_received: @monitor_received +% ticks,
  }
}

pub proof fn shifting_changes_nothing(exchange: Exchange, ticks: u64) {
  claim exchange.shifted(ticks).measure() == exchange.measure()
}

// What the counter shows at a time that's counted with no rollover.
spec fn reading(time: Int) -> Int { time.floor_mod(1 << 64) }

// Whether these are the timestamps of a request that left at `start`, took `outward` ticks to reach
// a server that was `offset` ahead, stayed for `held`, and took `homeward` to come back.
spec fn is_timed_as(
  exchange: Exchange,
  offset: Int,
  outward: Int,
  held: Int,
  homeward: Int,
) -> Bool {
  start = exchange.monitor_sent
  outward >= 0
    and held >= 0
    and homeward >= 0
    and outward + held + homeward < (1 << 63)
    and exchange.server_received == reading(start + outward + offset)
    and exchange.server_sent == reading(start + outward + held + offset)
    and exchange.monitor_received == reading(start + outward + held + homeward)
}

// An exchange that really happened is kept, and its range is exactly what the delays leave open.
// Its middle has to be within 2^63 ticks of zero, which is 68 years.
pub proof fn real_exchange_is_measured(
  exchange: Exchange,
  offset: Int,
  outward: Int,
  held: Int,
  homeward: Int,
) {
  require is_timed_as(exchange, offset, outward, held, homeward)
  require -(1 << 64) <= (offset - homeward) + (offset + outward) <= (1 << 64) - 2

  claim exchange.measure() is :possible(range)
    and range.low == offset - homeward
    and range.high == offset + outward
}

// A real exchange straddles the rollover exactly when one of its clocks was read in another era
// than the first timestamp's.
pub proof fn real_straddle_is_noticed(
  exchange: Exchange,
  offset: Int,
  outward: Int,
  held: Int,
  homeward: Int,
) {
  require is_timed_as(exchange, offset, outward, held, homeward)
  require -(1 << 62) < offset < (1 << 62), outward + held + homeward < (1 << 62)

  claim exchange.straddles_rollover()
    == any since in [outward + offset, outward + held + offset, outward + held + homeward] {
      not (0 <= exchange.monitor_sent + since < (1 << 64))
    }
}

// An exchange that's kept could really have happened, with any offset in its range.
pub proof fn kept_exchange_is_possible(exchange: Exchange, range: Range, offset: ranges.Offset) {
  require exchange.measure() == :possible(range), range.holds(offset)

  claim is_timed_as(
    exchange,
    offset,
    outward: range.high - offset,
    held: reading(exchange.server_sent - exchange.server_received),
    homeward: offset - range.low,
  )
}
