// These tests call the real C code. They pin its mistakes, which the report exists to show.
import ./samples { even_exchange, exchange_at, ordinary_day, rollover }

test "unpacking reads four timestamps in network byte order" (exchange: Exchange) {
  var record = List<u8>()
  record.put_be64(exchange.monitor_sent)
  record.put_be64(exchange.server_received)
  record.put_be64(exchange.server_sent)
  record.put_be64(exchange.monitor_received)
  expect Legacy.unpack(record) == exchange
}

test "a server is accepted up to the limit, either way" {
  sign = each(1, -1)
  expect Legacy.judge([even_exchange(sign * 100, 5)], 100)
    == OldVerdict { average_ms: sign * 100, is_accepted: true }
  expect Legacy.judge([even_exchange(sign * 101, 5)], 100)
    == OldVerdict { average_ms: sign * 101, is_accepted: false }
}

test "truncation hides most of a millisecond" {
  exchange = exchange_at(ordinary_day, [0, 100_950, 100_950, 100])
  expect Legacy.judge([exchange], 100) == OldVerdict { average_ms: 100, is_accepted: true }
}

test "large errors cancel in the average" {
  expect Legacy.judge([even_exchange(400, 5), even_exchange(-400, 5)], 100)
    == OldVerdict { average_ms: 0, is_accepted: true }
}

test "a perfect clock seems 68 years off when the counter rolls over in mid-exchange" {
  exchange = exchange_at(rollover, [-5000, 5000, 5000, 15_000])
  expect Legacy.judge([exchange], 100)
    == OldVerdict { average_ms: -(1 << 31) * 1000, is_accepted: false }
}
