// One request from a monitor to a server, and its reply.

// An NTP timestamp, which counts ticks of 2^-32 s since 1900, and rolls over every 136 years.
pub type Timestamp = u64

// The first and last are read from the monitor's clock, and the middle two from the server's.
pub data Exchange {
  monitor_sent: Timestamp,
  server_received: Timestamp,
  server_sent: Timestamp,
  monitor_received: Timestamp,
}
