// Writes loggers' dumps for the tests, in the format that legacy/tlog.h describes.
import crc

pub const no_reading: i16 = -32768

// A record is its minute, and each probe's reading in tenths of a degree.
pub fn dump_of(probe_count: u8, records: [(Int, List<i16>)]) -> List<u8> {
  var bytes = concat(["TLOG", [1, probe_count], u32(records.size).le_bytes()])
  for (minute, readings) in records {
    bytes.extend(u32(minute).le_bytes())
    for tenths in readings { bytes.extend(u16.wrap(tenths).le_bytes()) }
  }

  concat([bytes, crc.crc32(0, bytes).le_bytes()])
}

// One probe's records, `step` minutes apart from minute 0 on.
pub fn records_every(step: Int, tenths: [i16]) -> List<(Int, List<i16>)> {
  List.filled_by(tenths.size, index => (index * step, List.filled(1, tenths[index])))
}
