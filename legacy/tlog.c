#include "tlog.h"

#include <string.h>

enum { HEADER_SIZE = 10, CHECKSUM_SIZE = 4, MINUTE_SIZE = 4, READING_SIZE = 2 };

static uint32_t read_u32(const uint8_t *at) {
  return (uint32_t)at[0] | (uint32_t)at[1] << 8 | (uint32_t)at[2] << 16 | (uint32_t)at[3] << 24;
}

static uint32_t checksum(const uint8_t *bytes, size_t size) {
  uint32_t crc = 0xffffffff;
  for (size_t i = 0; i < size; i++) {
    crc ^= bytes[i];
    for (int bit = 0; bit < 8; bit++) crc = (crc >> 1) ^ (crc & 1 ? 0xedb88320 : 0);
  }
  return ~crc;
}

static size_t record_size(const struct tlog *log) {
  return MINUTE_SIZE + (size_t)READING_SIZE * log->probe_count;
}

enum tlog_status tlog_open(struct tlog *log, const uint8_t *dump, size_t size) {
  if (size < 4 || memcmp(dump, "TLOG", 4) != 0) return TLOG_NOT_A_DUMP;
  if (size < HEADER_SIZE + CHECKSUM_SIZE) return TLOG_WRONG_SIZE;
  if (dump[4] != 1) return TLOG_UNKNOWN_VERSION;

  log->probe_count = dump[5];
  log->record_count = read_u32(dump + 6);
  log->records = dump + HEADER_SIZE;
  if (log->probe_count == 0) return TLOG_NO_PROBES;

  size_t checked_size = size - CHECKSUM_SIZE;
  if ((uint64_t)log->record_count * record_size(log) != checked_size - HEADER_SIZE) {
    return TLOG_WRONG_SIZE;
  }
  if (checksum(dump, checked_size) != read_u32(dump + checked_size)) return TLOG_BAD_CHECKSUM;

  for (uint32_t record = 1; record < log->record_count; record++) {
    if (tlog_minute(log, record) <= tlog_minute(log, record - 1)) return TLOG_OUT_OF_ORDER;
  }
  return TLOG_OK;
}

uint32_t tlog_minute(const struct tlog *log, uint32_t record) {
  return read_u32(log->records + record * record_size(log));
}

int16_t tlog_reading(const struct tlog *log, uint32_t record, unsigned probe) {
  const uint8_t *at = log->records + record * record_size(log) + MINUTE_SIZE + probe * READING_SIZE;
  int32_t bits = at[0] | at[1] << 8;
  return (int16_t)(bits < 0x8000 ? bits : bits - 0x10000);
}

struct tlog_verdict tlog_judge(const struct tlog *log, int16_t low, int16_t high) {
  int64_t sum = 0, count = 0;
  for (uint32_t record = 0; record < log->record_count; record++) {
    for (unsigned probe = 0; probe < log->probe_count; probe++) {
      int16_t reading = tlog_reading(log, record, probe);
      if (reading == TLOG_NO_READING) continue;
      sum += reading;
      count++;
    }
  }

  struct tlog_verdict verdict = {0, 0, 0};
  if (count == 0) return verdict;
  verdict.has_mean = 1;
  verdict.mean = (int16_t)((2 * sum + (sum < 0 ? -count : count)) / (2 * count));
  verdict.accepted = low <= verdict.mean && verdict.mean <= high;
  return verdict;
}
