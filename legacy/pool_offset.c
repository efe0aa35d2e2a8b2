#include "pool_offset.h"

static uint32_t unpack_word(const unsigned char *bytes) {
  return (uint32_t)bytes[0] << 24 | (uint32_t)bytes[1] << 16 | (uint32_t)bytes[2] << 8 | bytes[3];
}

static struct pool_timestamp unpack_timestamp(const unsigned char *bytes) {
  return (struct pool_timestamp){unpack_word(bytes), unpack_word(bytes + 4)};
}

struct pool_exchange pool_unpack(const unsigned char record[POOL_RECORD_SIZE]) {
  return (struct pool_exchange){
      unpack_timestamp(record),
      unpack_timestamp(record + 8),
      unpack_timestamp(record + 16),
      unpack_timestamp(record + 24),
  };
}

/* Known mistake: this drops everything below a millisecond.
 * Known mistake: the seconds wrap to 0 in February 2036, which this takes for 1900. */
static int64_t to_ms(struct pool_timestamp time) {
  return (int64_t)time.seconds * 1000 + (int64_t)((uint64_t)time.fraction * 1000 >> 32);
}

/* Known mistake: this takes the delay to be the same both ways, and never asks
 * whether the timing is possible. */
void pool_add(struct pool_score *score, const struct pool_exchange *exchange) {
  int64_t outward = to_ms(exchange->server_received) - to_ms(exchange->monitor_sent);
  int64_t homeward = to_ms(exchange->server_sent) - to_ms(exchange->monitor_received);
  score->total_ms += (uint64_t)((outward + homeward) / 2);
  score->count++;
}

/* Known mistake: this division, like the halving above, truncates toward zero. */
int64_t pool_average_ms(const struct pool_score *score) {
  return (int64_t)score->total_ms / score->count;
}

int pool_accepts(const struct pool_score *score, int64_t limit_ms) {
  int64_t average = pool_average_ms(score);
  return -limit_ms <= average && average <= limit_ms;
}
