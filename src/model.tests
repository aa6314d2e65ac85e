// A slow, plain version of the rules, which goes minute by minute and calls none of the real code.
// Temperatures are in tenths of a degree, and losses in thousandths of a minute.

pub data Point { tenths: Int, rate: Int }

// The table's points are coldest first.
pub data Rules { points: List<Point>, allowed_gap: Int, allowed_loss: Int, threshold: Int }

// These are the limits of the berries in fixtures.tests.
const range_high = 40
const freezes_at = -10

pub data Sample { minute: Int, tenths: Int }

fn real_samples(samples: [Sample]) -> List<Sample> {
  samples.filter(sample => sample.tenths != 850)
}

pub data Stretch { from: Int, to: Int, lost: Int, warmest: Int }

pub data Spell { from: Int, to: Int, warmest: Int, extra: Int, is_partial: Bool }

// What one probe went through.
pub data Totals {
  lost: Int,
  measured: Int,
  unknown: Int,
  warm: Int,
  frozen: Int,
  coldest: Int?,
  warmest: Int?,
  glitches: Int,
  stretch: Stretch?,
  spells: List<Spell>,
}

// This is the mean of the rates on either side, weighted by how near they are.
fn Rules.rate(self, tenths: Int) -> Int {
  below = @points.last_where(point => point.tenths <= tenths) else return @points[0].rate
  above = @points.first_where(point => point.tenths > tenths) else return below.rate
  weighted = below.rate * (above.tenths - tenths) + above.rate * (tenths - below.tenths)
  weighted.ceil_div(above.tenths - below.tenths)
}

fn Rules.temperature(self, samples: [Sample], departed: Int, arrived: Int, minute: Int) -> Int? {
  before = samples.last_where(sample => sample.minute <= minute)
  after = samples.first_where(sample => sample.minute > minute)
  if (after?.minute else arrived) - (before?.minute else departed) > @allowed_gap { return none }

  // Minutes before the first sample take that one.
  before?.tenths else samples.first()?.tenths
}

// The samples have to be those within the trip.
pub fn Rules.totals_of(self, samples: [Sample], departed: Int, arrived: Int) -> Totals {
  real = real_samples(samples)
  minutes = List.filled_by(
    arrived - departed,
    offset => @temperature(real, departed, arrived, departed + offset),
  )
  known = minutes.filter_map(tenths => tenths)
  lost = known.sum(tenths => @rate(tenths))
  Totals {
    lost,
    measured: known.size,
    unknown: minutes.count(tenths => tenths is none),
    warm: known.count(tenths => tenths > range_high),
    frozen: known.count(tenths => tenths <= freezes_at),
    coldest: real.map(sample => sample.tenths).min(),
    warmest: real.map(sample => sample.tenths).max(),
    glitches: samples.size - real.size,
    stretch: if known.is_empty() {
      none
    } else {
      @stretch_of(minutes, departed, lost.ceil_div(known.size))
    },
    spells: @spells_of(minutes, departed),
  }
}

fn Rules.spells_of(self, minutes: [Int?], departed: Int) -> List<Spell> {
  var spells = List<Spell>()
  for offset, temperature in minutes {
    tenths = temperature else continue
    if tenths <= range_high { continue }

    minute = departed + offset
    if spells.last()?.to != minute {
      spells.push(Spell { from: minute, to: minute, warmest: tenths, extra: 0, is_partial: false })
    }

    edit spell = spells[spells.size - 1]
    spell.to += 1
    spell.warmest = max(spell.warmest, tenths)
    spell.extra += @rate(tenths) - @rate(range_high)
    nearby = minutes[max(offset - 1, 0)..min(offset + 2, minutes.size)]
    if nearby.any(other => other is none) or @is_past_table(tenths) { spell.is_partial = true }
  }

  spells
}

fn Rules.is_past_table(self, tenths: Int) -> Bool { @points.all(point => tenths > point.tenths) }

// Tries every start and every end.
fn Rules.stretch_of(self, minutes: [Int?], departed: Int, average: Int) -> Stretch? {
  var stretches = List<Stretch>()
  for start in 0..minutes.size {
    var lost = 0, warmest = Int.min_value()
    for last in start..minutes.size {
      tenths = minutes[last] else break
      lost += @rate(tenths)
      warmest = max(warmest, tenths)
      stretches.push(Stretch { from: departed + start, to: departed + last + 1, lost, warmest })
    }
  }

  stretches.min_by(stretch => {
    length = stretch.to - stretch.from
    (average * length - stretch.lost, -length, stretch.from)
  })
}

pub fn Rules.verdict_of(self, probes: [List<Sample>], totals: [Totals]) -> Str {
  all_samples = probes.flat_map(samples => real_samples(samples))
  if totals.any(probe => probe.lost > @allowed_loss) { return "reject" }
  if all_samples.any(sample => sample.tenths <= freezes_at) { return "reject" }
  if totals.any(probe => probe.unknown > 0) { return "review" }
  if all_samples.any(sample => @is_past_table(sample.tenths)) { return "review" }

  "pass"
}

// The number of the probe that the list names, if the mean accepted the load.
pub fn Rules.hiding_probe(self, totals: [Totals]) -> Int? {
  var named: Int? = none, most_extra = -1
  for index, probe in totals {
    extra = probe.spells.sum(spell => spell.extra)
    qualifies = (probe.warm > 0 and extra >= @threshold)
      or (probe.lost > @allowed_loss and not (probe.lost - extra > @allowed_loss))
      or probe.spells.any(spell => @is_past_table(spell.warmest))
    if qualifies and extra > most_extra {
      named = index + 1
      most_extra = extra
    }
  }

  named
}
