// The C side of legacy.stet. It only converts between Stet's types and the old module's.
// files: legacy
// cc: -Ilegacy legacy/pool_offset.c
#include "pool_offset.h"
#include "stet.h"

static uint64_t joined(struct pool_timestamp time) {
  return (uint64_t)time.seconds << 32 | time.fraction;
}

static struct pool_timestamp split(uint64_t ticks) {
  return (struct pool_timestamp){.seconds = ticks >> 32, .fraction = (uint32_t)ticks};
}

static Exchange legacy_unpack(Bytes record) {
  struct pool_exchange exchange = pool_unpack(record.data);
  return (Exchange){
      .monitor_sent = joined(exchange.monitor_sent),
      .server_received = joined(exchange.server_received),
      .server_sent = joined(exchange.server_sent),
      .monitor_received = joined(exchange.monitor_received),
  };
}

static OldVerdict legacy_judge(ExchangeList exchanges, int64_t limit_ms) {
  struct pool_score score = {0};
  for (size_t i = 0; i < exchanges.size; i++) {
    struct pool_exchange exchange = {
        .monitor_sent = split(exchanges.data[i].monitor_sent),
        .server_received = split(exchanges.data[i].server_received),
        .server_sent = split(exchanges.data[i].server_sent),
        .monitor_received = split(exchanges.data[i].monitor_received),
    };
    pool_add(&score, &exchange);
  }

  return (OldVerdict){
      .average_ms = pool_average_ms(&score),
      .is_accepted = pool_accepts(&score, limit_ms),
  };
}
