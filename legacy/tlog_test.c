/* Tests the module by itself. test/legacy.sh runs this with the compiler's memory checks on. */
#include <assert.h>
#include <stdlib.h>
#include <string.h>

#include "tlog.h"

/* Two probes. At minute 100 they read 2.0 and -1.5, and at minute 400 only the first reads, 9.0. */
static const uint8_t sample[] = {
  'T', 'L', 'O', 'G', 1, 2, 2, 0, 0, 0,
  100, 0, 0, 0, 20, 0, 0xf1, 0xff,
  0x90, 1, 0, 0, 90, 0, 0x00, 0x80,
  0x1d, 0x1a, 0xa3, 0x9c,
};

static void test_decoding(void) {
  struct tlog log;
  assert(tlog_open(&log, sample, sizeof sample) == TLOG_OK);
  assert(log.probe_count == 2 && log.record_count == 2);
  assert(tlog_minute(&log, 0) == 100 && tlog_minute(&log, 1) == 400);
  assert(tlog_reading(&log, 0, 0) == 20 && tlog_reading(&log, 0, 1) == -15);
  assert(tlog_reading(&log, 1, 0) == 90 && tlog_reading(&log, 1, 1) == TLOG_NO_READING);
}

static void test_verdict(void) {
  struct tlog log;
  assert(tlog_open(&log, sample, sizeof sample) == TLOG_OK);
  assert(tlog_judge(&log, 0, 40).mean == 32);
  assert(tlog_judge(&log, 32, 32).accepted);
  assert(!tlog_judge(&log, 0, 31).accepted);
  assert(!tlog_judge(&log, 33, 40).accepted);
}

/* Opens a copy of exactly that size, so that a read past its end is caught. */
static enum tlog_status open_copy(size_t size, size_t position, uint8_t flipped_bits) {
  uint8_t *dump = malloc(size);
  assert(dump);
  memcpy(dump, sample, size);
  dump[position] ^= flipped_bits;

  struct tlog log;
  enum tlog_status status = tlog_open(&log, dump, size);
  free(dump);
  return status;
}

static void test_damage(void) {
  for (size_t size = 1; size < sizeof sample; size++) assert(open_copy(size, 0, 0) != TLOG_OK);
  for (size_t position = 0; position < sizeof sample; position++) {
    for (int bits = 1; bits < 256; bits++) {
      assert(open_copy(sizeof sample, position, (uint8_t)bits) != TLOG_OK);
    }
  }
}

int main(void) {
  test_decoding();
  test_verdict();
  test_damage();
  return 0;
}
