// The C side of logger.stet, which passes a dump to the older module and copies out its answers.
// files: legacy
// cc: -Ilegacy legacy/tlog.c
#include "stet.h"
#include "tlog.h"

static ReadingList readings_of(const struct tlog *log, unsigned probe) {
  ReadingList readings = {0};
  for (uint32_t record = 0; record < log->record_count; record++) {
    int16_t tenths = tlog_reading(log, record, probe);
    if (tenths == TLOG_NO_READING) continue;
    stet_push(&readings, (Reading){.at = tlog_minute(log, record), .celsius = {tenths}});
  }
  return readings;
}

static StetOutcome logger_decode(Bytes bytes, Degrees low, Degrees high, StetOutcome ok(Dump result)) {
  struct tlog log;
  switch (tlog_open(&log, bytes.data, bytes.size)) {
    case TLOG_OK: break;
    case TLOG_NOT_A_DUMP: return fail_with_Damage(Damage_not_a_dump);
    case TLOG_UNKNOWN_VERSION: return fail_with_Damage(Damage_unknown_version);
    case TLOG_NO_PROBES: return fail_with_Damage(Damage_no_probes);
    case TLOG_WRONG_SIZE: return fail_with_Damage(Damage_wrong_size);
    case TLOG_BAD_CHECKSUM: return fail_with_Damage(Damage_bad_checksum);
    case TLOG_OUT_OF_ORDER: return fail_with_Damage(Damage_out_of_order);
  }

  Dump dump = {0};
  for (unsigned probe = 0; probe < log.probe_count; probe++) {
    stet_push(&dump.probes, readings_of(&log, probe));
  }

  // The type Celsius keeps both ends of the range within 16 bits.
  struct tlog_verdict verdict = tlog_judge(&log, (int16_t)low.units, (int16_t)high.units);
  dump.mean_verdict.mean = (DegreesOrNone){.is_some = verdict.has_mean, .value = {verdict.mean}};
  dump.mean_verdict.is_accepted = verdict.accepted;
  return ok(dump);
}
