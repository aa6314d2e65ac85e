import ./aging { Life, Row }
import ./fixtures { assessed, berries, every_half_hour, readings_at }
import ./dumps { dump_of, no_reading }
import ./hiding { hiding_probe }
import ./logger { Logger }
import ./model { Point, Rules, Sample }
import ./units { Degrees }

fn cold() -> Readings { every_half_hour([0, 0, 0, 0, 0]) }

// A second probe that has nothing wrong with it mustn't make up for this one.
fn verdict_with(readings: Readings) -> Verdict {
  assessed(if each(true, false) { [cold(), readings] } else { [readings, cold()] }).verdict
}

test "a load may lose just what's allowed, and no more" {
  expect verdict_with(every_half_hour([7.5, 7.5, 7.5, 7.5, 7.5])) == :pass
  expect verdict_with(every_half_hour([7.5, 7.5, 7.6, 7.5, 7.5])) == :reject
}

test "one freezing reading rejects a load, unless it's from outside the trip" {
  expect verdict_with(every_half_hour([0, 0, -0.9, 0, 0])) == :pass
  expect verdict_with(every_half_hour([0, 0, -1, 0, 0])) == :reject
  expect verdict_with(readings_at([(60, -1)])) == :reject
  expect verdict_with(every_half_hour([0, 0, 0, 0, 0, -20])) == :pass
}

test "a silence at the start, in the middle or at the end holds a load for review" {
  expect verdict_with(readings_at([(30, 0), (60, 0), (90, 0)])) == :pass
  expect verdict_with(readings_at([(31, 0), (60, 0), (90, 0)])) == :review
  expect verdict_with(readings_at([(29, 0), (60, 0), (90, 0)])) == :review
  expect verdict_with(readings_at([(30, 0), (60, 0), (89, 0)])) == :review
  expect verdict_with(readings_at([])) == :review
}

test "a silence doesn't save a load that's known to be spoiled" {
  expect verdict_with(every_half_hour([20, 20, 20])) == :reject
}

test "a reading that's too warm for the table holds a load for review" {
  expect verdict_with(every_half_hour([0, 0, 0, 0, 20])) == :pass
  expect verdict_with(every_half_hour([0, 0, 0, 0, 20.1])) == :review
}

test "a glitch doesn't hold a load, but a tenth of a degree to either side of it does" {
  (celsius, verdict) = each(
    (Degrees(84.9), Verdict.review),
    (Degrees(85), Verdict.pass),
    (Degrees(85.1), Verdict.review),
  )
  expect verdict_with(readings_at([(30, 0), (50, celsius), (60, 0), (90, 0)])) == verdict
}

test "a probe that gives only glitches for longer than the allowed gap never passes" {
  expect verdict_with(readings_at([(30, 0), (40, 85), (50, 85), (61, 0), (90, 0)])) == :review
  expect verdict_with(every_half_hour([0, 85, 85, 85, 85])) == :review
  expect verdict_with(every_half_hour([85, 85, 85, 85, 0])) == :review
  expect verdict_with(every_half_hour([85, 85, 85, 85, 85])) == :review
}

test "the old verdict has no say in the new one" {
  expect assessed([cold()], is_accepted: false).verdict == :pass
}

test "the probe that lost the most speaks for the load, or the first of those that tie" {
  spoiled = every_half_hour([0, 0, 20, 0, 0])
  worse = every_half_hour([0, 20, 20, 0, 0])
  expect assessed([cold(), spoiled, worse, worse]).most_aged().number == 3
}

// These sit on each limit and just past it. Most are harmless, so that some loads pass.
table Level     | tenths: i16 {
  ideal         | 0
  cold          | 13
  top_of_range  | 40
  warm          | 41
  hot           | 127
  end_of_table  | 200
  past_table    | 201
  almost_frozen | -9
  frozen        | -10
  missed        | no_reading
  glitch        | 850
}

type Wait = Int where 1 <= it <= 7
type Margin = Int where -7 <= it <= 7
data Record { wait: Wait, first: Level, second: Level }
type Records = List<Record> where it.size <= 20

// The trip starts `lead` minutes before the first record, and ends `tail` minutes after the last.
data Journey { records: Records, lead: Margin, tail: Margin }

// Returns the model's totals for each probe.
fn expect_as_modeled(journey: Journey, rules: Rules) -> List<model.Totals> {
  var rows = List<(Int, List<i16>)>(), now = 10
  for record in journey.records {
    rows.push((now, [record.first.tenths, record.second.tenths]))
    now += record.wait
  }

  departed = 10 - journey.lead
  arrived = max((rows.last()?.0 else 10) + journey.tail, departed + 1)
  dump = Logger.decode(dump_of(2, rows), 0, 4)
  assessment = assess(dump, Trip { departed, arrived }, product_of(rules))

  probes = List.filled_by(2, probe => {
    samples = rows.map(((minute, readings)) => Sample { minute, tenths: readings[probe] })
    samples.filter(sample => sample.tenths != no_reading and departed <= sample.minute <= arrived)
  })

  totals = probes.map(samples => rules.totals_of(samples, departed, arrived))
  expect assessment.verdict.name == rules.verdict_of(probes, totals)
  expect assessment.probes.map(probe => totals_of(probe.exposure)) == totals
  expect assessment.most_aged().number == if totals[1].lost > totals[0].lost { 2 } else { 1 }

  // Few of these journeys have a good mean, so each is given one.
  accepted = Assessment { ..assessment, mean_verdict: MeanVerdict { mean: 2, is_accepted: true } }
  expect hiding_probe(accepted, product_of(rules))?.number == rules.hiding_probe(totals)
  totals
}

test "a decoded dump is assessed as the plain model says" (journey: Journey) {
  points: List<Point> = [
    Point { tenths: 0, rate: 1_000 },
    Point { tenths: 100, rate: 3_000 },
    Point { tenths: 200, rate: 9_000 },
  ]

  _ = expect_as_modeled(journey, Rules {
    points,
    allowed_gap: 6,
    allowed_loss: 60_000,
    threshold: 3_000,
  })
}

// Small rises make flat tables and ties, and nearly all of them leave a rate to be rounded.
type Rise = Int where 0 <= it <= 5_000
type Width = Int where 1 <= it <= 120
type Slopes = List<(Width, Rise)> where it.size <= 5
type Gap = Int where 0 <= it <= 9

test "the model agrees for any table and gap, with the limit on either side of the loss" (
  journey: Journey,
  slopes: Slopes,
  lowest_rate: Rise,
  allowed_gap: Gap,
  threshold: u16,
) {
  // The table ends at the level that's named for that.
  var tenths = Level.end_of_table.tenths - slopes.sum(slope => Int(slope.0))
  var rate = Int(lowest_rate)
  var points: List<Point> = [Point { tenths, rate }]
  for (width, rise) in slopes {
    tenths += width
    rate += rise
    points.push(Point { tenths, rate })
  }

  // A table can't start above the range, so one that would is given a flat start.
  if points[0].tenths > Level.top_of_range.tenths {
    points.insert(0, Point { tenths: Level.top_of_range.tenths, rate: lowest_rate })
  }

  rules = Rules { points, allowed_gap, allowed_loss: 0, threshold }
  totals = expect_as_modeled(journey, rules)
  most_lost = max(totals[0].lost, totals[1].lost)
  _ = expect_as_modeled(journey, Rules { ..rules, allowed_loss: most_lost })
  if most_lost > 0 {
    _ = expect_as_modeled(journey, Rules { ..rules, allowed_loss: most_lost - 1 })
  }
}

fn product_of(rules: Rules) -> Product {
  rows = rules.points.map(point => Row {
    celsius: Degrees.units(point.tenths),
    rate: Life.units(point.rate),
  })

  Product {
    ..berries(),
    allowed_gap: rules.allowed_gap,
    allowed_loss: Life.units(rules.allowed_loss),
    hidden_spell_threshold: Life.units(rules.threshold),
    aging: aging.Table(rows),
  }
}

fn totals_of(exposure: Exposure) -> model.Totals {
  model.Totals {
    lost: exposure.lost.units,
    measured: exposure.measured,
    unknown: exposure.unknown,
    warm: exposure.warm,
    frozen: exposure.frozen,
    coldest: exposure.coldest.map(celsius => celsius.units),
    warmest: exposure.warmest.map(celsius => celsius.units),
    glitches: exposure.glitches,
    stretch: exposure.costliest.map(stretch => model.Stretch {
      from: stretch.from,
      to: stretch.to,
      lost: stretch.lost.units,
      warmest: stretch.warmest.units,
    }),
    spells: exposure.spells.map(spell => model.Spell {
      from: spell.from,
      to: spell.to,
      warmest: spell.warmest.units,
      extra: spell.extra.units,
      is_partial: spell.is_partial,
    }),
  }
}
