/* The fleet's older module. It decodes the dump of a temperature logger, and accepts a load when
 * its mean reading is in range.
 *
 * A dump's numbers are little-endian:
 *
 *   4 bytes  "TLOG"
 *   u8       version, which is 1
 *   u8       number of probes, at least 1
 *   u32      number of records
 *   then each record, later than the one before it:
 *     u32    minutes since 1970-01-01 00:00 UTC
 *     i16    for each probe, tenths of a degree Celsius, or TLOG_NO_READING
 *   u32      CRC-32 (as in zlib) of everything before it
 */
#ifndef TLOG_H
#define TLOG_H

#include <stddef.h>
#include <stdint.h>

/* What a logger records for a probe that didn't answer. */
#define TLOG_NO_READING INT16_MIN

enum tlog_status {
  TLOG_OK,
  TLOG_NOT_A_DUMP,
  TLOG_UNKNOWN_VERSION,
  TLOG_NO_PROBES,
  TLOG_WRONG_SIZE,
  TLOG_BAD_CHECKSUM,
  TLOG_OUT_OF_ORDER
};

/* A dump that tlog_open has checked. It points into the caller's bytes, and owns nothing. */
struct tlog {
  const uint8_t *records;
  uint32_t record_count;
  unsigned probe_count;
};

struct tlog_verdict {
  int has_mean; /* 0 if the dump has no readings, and then the load is refused */
  int16_t mean; /* rounded to the nearest tenth, with halves away from zero */
  int accepted;
};

/* Checks the whole dump. Use `log` only if this returns TLOG_OK. */
enum tlog_status tlog_open(struct tlog *log, const uint8_t *dump, size_t size);

/* Records and probes count from 0, and have to exist. */
uint32_t tlog_minute(const struct tlog *log, uint32_t record);
int16_t tlog_reading(const struct tlog *log, uint32_t record, unsigned probe);

/* Averages every reading of every probe, and accepts a mean from `low` to `high` inclusive. */
struct tlog_verdict tlog_judge(const struct tlog *log, int16_t low, int16_t high);

#endif
