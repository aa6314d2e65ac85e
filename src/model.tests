// A slow, plain version of the rules, which goes minute by minute and calls none of the real code.
// Temperatures are in tenths of a degree, and losses in thousandths of a minute.

// These are the berries of fixtures.tests, but with limits that short trips reach.
pub const allowed_gap = 6
pub const allowed_minutes = 60

pub data Sample { minute: Int, tenths: Int }

// What one probe went through. The stretch is (from, to, lost).
pub data Totals {
  lost: Int,
  measured: Int,
  unknown: Int,
  warm: Int,
  frozen: Int,
  stretch: (Int, Int, Int)?,
}

fn rate(tenths: Int) -> Int {
  if tenths <= 0 { return 1_000 }
  if tenths <= 100 { return 1_000 + 20 * tenths }
  3_000 + 60 * (min(tenths, 200) - 100)
}

fn temperature(samples: [Sample], departed: Int, arrived: Int, minute: Int) -> Int? {
  before = samples.last_where(sample => sample.minute <= minute)
  after = samples.first_where(sample => sample.minute > minute)
  if (after?.minute else arrived) - (before?.minute else departed) > allowed_gap { return none }

  // Distances are from the middle of the minute, and doubled to keep them whole.
  samples.min_by(sample => ((2 * sample.minute - (2 * minute + 1)).abs(), sample.minute))?.tenths
}

// The samples have to be those within the trip.
pub fn totals_of(samples: [Sample], departed: Int, arrived: Int) -> Totals {
  minutes = List.filled_by(
    arrived - departed,
    offset => temperature(samples, departed, arrived, departed + offset),
  )
  known = minutes.filter_map(tenths => tenths)
  lost = known.sum(tenths => rate(tenths))
  Totals {
    lost,
    measured: known.size,
    unknown: minutes.count(tenths => tenths is none),
    warm: known.count(tenths => tenths > 40),
    frozen: known.count(tenths => tenths <= -10),
    stretch: if known.is_empty() {
      none
    } else {
      stretch_of(minutes, departed, lost.ceil_div(known.size))
    },
  }
}

// Tries every start and every end.
fn stretch_of(minutes: [Int?], departed: Int, average: Int) -> (Int, Int, Int)? {
  var stretches = List<(Int, Int, Int)>()
  for start in 0..minutes.size {
    var lost = 0
    for last in start..minutes.size {
      lost += rate(minutes[last] else break)
      stretches.push((departed + start, departed + last + 1, lost))
    }
  }

  stretches.min_by(((from, to, lost)) => (average * (to - from) - lost, from - to, from))
}

pub fn verdict_of(probes: [List<Sample>], departed: Int, arrived: Int) -> Str {
  totals = probes.map(samples => totals_of(samples, departed, arrived))
  all_samples = probes.flat_map(samples => samples)
  if totals.any(probe => probe.lost > allowed_minutes * 1_000) { return "reject" }
  if all_samples.any(sample => sample.tenths <= -10) { return "reject" }
  if totals.any(probe => probe.unknown > 0) { return "review" }
  if all_samples.any(sample => sample.tenths > 200) { return "review" }
  "pass"
}
