// Compares the real code, from the decoder to the verdict, with the plain version in model.tests.
import ./aging { Life, Row }
import ./dumps { dump_of, no_reading }
import ./exposure { Exposure }
import ./fixtures { berries }
import ./hiding { hiding_probe }
import ./logger { Logger, MeanVerdict }
import ./model { Point, Rules, Sample }
import ./product { Product }
import ./timeline { Trip }
import ./units { Degrees }
import ./verdict { Assessment, assess }

// These sit on each limit and just past it. Most are harmless, so that some loads pass.
table Level     | tenths: i16 {
  ideal         | 0
  cold          | 13
  top_of_range  | 40
  warm          | 41
  hot           | 127
  end_of_table  | 200
  past_table    | 201
  almost_frozen | -9
  frozen        | -10
  missed        | no_reading
  glitch        | 850
}

type Wait = Int where 1 <= it <= 7
type Margin = Int where -7 <= it <= 7
data Record { wait: Wait, first: Level, second: Level }
type Records = List<Record> where it.size <= 20

// The trip starts `lead` minutes before the first record, and ends `tail` minutes after the last.
data Journey { records: Records, lead: Margin, tail: Margin }

// Returns the model's totals for each probe.
fn expect_as_modeled(journey: Journey, rules: Rules) -> List<model.Totals> {
  var rows = List<(Int, List<i16>)>(), now = 10
  for record in journey.records {
    rows.push((now, [record.first.tenths, record.second.tenths]))
    now += record.wait
  }

  departed = 10 - journey.lead
  arrived = max((rows.last()?.0 else 10) + journey.tail, departed + 1)
  dump = Logger.decode(dump_of(2, rows), 0, 4)
  assessment = assess(dump, Trip { departed, arrived }, product_of(rules))

  probes = List.filled_by(2, probe => {
    samples = rows.map(((minute, readings)) => Sample { minute, tenths: readings[probe] })
    samples.filter(sample => sample.tenths != no_reading and departed <= sample.minute <= arrived)
  })

  totals = probes.map(samples => rules.totals_of(samples, departed, arrived))
  expect assessment.verdict.name == rules.verdict_of(probes, totals)
  expect assessment.probes.map(probe => totals_of(probe.exposure)) == totals
  expect assessment.most_aged().number == if totals[1].lost > totals[0].lost { 2 } else { 1 }

  // Few of these journeys have a good mean, so each is given one.
  accepted = Assessment { ..assessment, mean_verdict: MeanVerdict { mean: 2, is_accepted: true } }
  expect hiding_probe(accepted, product_of(rules))?.number == rules.hiding_probe(totals)
  totals
}

test "a decoded dump is assessed as the plain model says" (journey: Journey) {
  points: List<Point> = [
    Point { tenths: 0, rate: 1_000 },
    Point { tenths: 100, rate: 3_000 },
    Point { tenths: 200, rate: 9_000 },
  ]

  _ = expect_as_modeled(journey, Rules {
    points,
    allowed_gap: 6,
    allowed_loss: 60_000,
    threshold: 3_000,
  })
}

// Small rises make flat tables and ties, and nearly all of them leave a rate to be rounded.
type Rise = Int where 0 <= it <= 5_000
type Width = Int where 1 <= it <= 120
type Slopes = List<(Width, Rise)> where it.size <= 5
type Gap = Int where 0 <= it <= 9

test "the model agrees for any table and gap, with the limit on either side of the loss" (
  journey: Journey,
  slopes: Slopes,
  lowest_rate: Rise,
  allowed_gap: Gap,
  threshold: u16,
) {
  // The table ends at the level that's named for that.
  var tenths = Level.end_of_table.tenths - slopes.sum(slope => Int(slope.0))
  var rate = Int(lowest_rate)
  var points: List<Point> = [Point { tenths, rate }]
  for (width, rise) in slopes {
    tenths += width
    rate += rise
    points.push(Point { tenths, rate })
  }

  // A table can't start above the range, so one that would is given a flat start.
  if points[0].tenths > Level.top_of_range.tenths {
    points.insert(0, Point { tenths: Level.top_of_range.tenths, rate: lowest_rate })
  }

  rules = Rules { points, allowed_gap, allowed_loss: 0, threshold }
  totals = expect_as_modeled(journey, rules)
  most_lost = max(totals[0].lost, totals[1].lost)
  _ = expect_as_modeled(journey, Rules { ..rules, allowed_loss: most_lost })
  if most_lost > 0 {
    _ = expect_as_modeled(journey, Rules { ..rules, allowed_loss: most_lost - 1 })
  }
}

fn product_of(rules: Rules) -> Product {
  rows = rules.points.map(point => Row {
    celsius: Degrees.units(point.tenths),
    rate: Life.units(point.rate),
  })

  Product {
    ..berries(),
    allowed_gap: rules.allowed_gap,
    allowed_loss: Life.units(rules.allowed_loss),
    hidden_spell_threshold: Life.units(rules.threshold),
    aging: aging.Table(rows),
  }
}

fn totals_of(exposure: Exposure) -> model.Totals {
  model.Totals {
    lost: exposure.lost.units,
    measured: exposure.measured,
    unknown: exposure.unknown,
    warm: exposure.warm,
    frozen: exposure.frozen,
    coldest: exposure.coldest.map(celsius => celsius.units),
    warmest: exposure.warmest.map(celsius => celsius.units),
    glitches: exposure.glitches,
    stretch: exposure.costliest.map(stretch => model.Stretch {
      from: stretch.from,
      to: stretch.to,
      lost: stretch.lost.units,
      warmest: stretch.warmest.units,
    }),
    spells: exposure.spells.map(spell => model.Spell {
      from: spell.from,
      to: spell.to,
      warmest: spell.warmest.units,
      extra: spell.extra.units,
      is_partial: spell.is_partial,
    }),
  }
}
