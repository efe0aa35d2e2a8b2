// The pool's older C module, which is in legacy/. legacy.c connects it to this port.
import ./exchanges { Exchange }

pub const record_size = 32

pub data OldVerdict { average_ms: Int, is_accepted: Bool }

pub port Legacy {
  // Reads an exchange's four timestamps, which are in network byte order.
  unpack(record: [u8]) readonly -> Exchange
    require record.size == record_size

  // Judges one server by the average of its offsets, with all of the old mistakes.
  judge(exchanges: [Exchange], limit_ms: Int) readonly -> OldVerdict
    require exchanges.size > 0, limit_ms >= 0
}
