// These tests call the real C module, in its sandbox.
import ./dumps { dump_of, no_reading, records_every }
import ./units { Degrees, Reading }

fn verdict_on(readings: [i16]) -> MeanVerdict {
  Logger.decode(dump_of(1, records_every(1, readings)), 0, 4).mean_verdict
}

test "each probe gets its own readings, without those that it missed" {
  dump = Logger.decode(dump_of(2, [(100, [20, -15]), (400, [90, no_reading])]), 0, 4)
  expect dump.probes.size == 2
  expect dump.probes[0] == [Reading { at: 100, celsius: 2 }, Reading { at: 400, celsius: 9 }]
  expect dump.probes[1] == [Reading { at: 100, celsius: -1.5 }]
}

test "any reading at any minute is decoded" (minute: u32, tenths: i16) {
  readings = Logger.decode(dump_of(1, [(Int(minute), [tenths])]), 0, 4).probes[0]
  if tenths == no_reading {
    expect readings.is_empty()
  } else {
    expect readings == [Reading { at: minute, celsius: Degrees.units(tenths) }]
  }
}

test "the old verdict accepts a rounded mean that's in range, whatever it hides" {
  expect verdict_on([-200, 240]) == MeanVerdict { mean: 2, is_accepted: true }
  expect verdict_on([40, 40, 41]) == MeanVerdict { mean: 4, is_accepted: true }
  expect verdict_on([40, 41]) == MeanVerdict { mean: 4.1, is_accepted: false }
  expect verdict_on([0, no_reading]) == MeanVerdict { mean: 0, is_accepted: true }
  expect verdict_on([0, -1]) == MeanVerdict { mean: -0.1, is_accepted: false }
  expect verdict_on([no_reading]) == MeanVerdict { mean: none, is_accepted: false }
}

test "each kind of damage is named" {
  good = dump_of(1, [(5, [20])])
  expect Logger.decode([], 0, 4) fails :not_a_dump
  expect Logger.decode(concat(["TLOG", [2], good[5..]]), 0, 4) fails :unknown_version
  expect Logger.decode(dump_of(0, []), 0, 4) fails :no_probes
  expect Logger.decode(good[..good.size - 1], 0, 4) fails :wrong_size
  expect Logger.decode(concat([good, [0]]), 0, 4) fails :wrong_size
  expect Logger.decode(concat([good[..14], [21], good[15..]]), 0, 4) fails :bad_checksum
  expect Logger.decode(dump_of(1, [(5, [20]), (each(4, 5), [20])]), 0, 4) fails :out_of_order
}

test "the old verdict averages every reading of every probe" (pairs: List<(i16, i16)>) {
  records =
    List.filled_by(pairs.size, index => (index, List.filled(1, pairs[index].0) + [pairs[index].1]))
  judged = Logger.decode(dump_of(2, records), 0, 4).mean_verdict

  readings = records.flat_map(record => record.1).filter(tenths => tenths != no_reading)
  total = readings.sum(tenths => Int(tenths))
  if readings.is_empty() {
    expect judged == MeanVerdict { mean: none, is_accepted: false }
  } else {
    tenths = (F64(total) / F64(readings.size)).round().to_int() else panic("a mean is finite")
    expect judged == MeanVerdict { mean: Degrees.units(tenths), is_accepted: 0 <= tenths <= 40 }
  }
}
