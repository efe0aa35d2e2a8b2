/* The pool's older way of judging a server's clock.
 *
 * Its unpacking is sound. Its arithmetic is not, and is kept as it was so that
 * its verdicts can be compared with the new ones. Don't mend it. */
#ifndef POOL_OFFSET_H
#define POOL_OFFSET_H

#include <stdint.h>

#define POOL_RECORD_SIZE 32

/* An NTP timestamp: seconds since 1900, and a fraction in units of 2^-32 s. */
struct pool_timestamp {
  uint32_t seconds;
  uint32_t fraction;
};

struct pool_exchange {
  struct pool_timestamp monitor_sent;
  struct pool_timestamp server_received;
  struct pool_timestamp server_sent;
  struct pool_timestamp monitor_received;
};

/* A running total for one server, over all monitors. Start it at zero. */
struct pool_score {
  uint64_t total_ms; /* two's complement, and wraps when it's full */
  int64_t count;
};

/* Reads four timestamps in network byte order. */
struct pool_exchange pool_unpack(const unsigned char record[POOL_RECORD_SIZE]);

void pool_add(struct pool_score *score, const struct pool_exchange *exchange);

/* These two need a score with at least one exchange. */
int64_t pool_average_ms(const struct pool_score *score);
int pool_accepts(const struct pool_score *score, int64_t limit_ms);

#endif
