import ./aging { Life }
import ./fixtures { berries, every_half_hour, readings_at, two_hours }
import ./dumps { dump_of, no_reading }
import ./logger { Logger }
import ./model { Sample }

fn cold() -> Readings { every_half_hour([0, 0, 0, 0, 0]) }

fn assessed(take probes: List<Readings>, is_accepted: Bool = true) -> Assessment {
  assess(Dump { probes, mean_verdict: MeanVerdict { mean: 2, is_accepted } }, two_hours, berries())
}

// A second probe that has nothing wrong with it mustn't make up for this one.
fn verdict_with(readings: Readings) -> Verdict {
  assessed(if each(true, false) { [cold(), readings] } else { [readings, cold()] }).verdict
}

test "a load may lose just what's allowed, and no more" {
  expect verdict_with(every_half_hour([7.5, 7.5, 7.5, 7.5, 7.5])) == :pass
  expect verdict_with(every_half_hour([7.5, 7.5, 7.6, 7.5, 7.5])) == :reject
}

test "one freezing reading rejects a load, unless it's from outside the trip" {
  expect verdict_with(every_half_hour([0, 0, -0.9, 0, 0])) == :pass
  expect verdict_with(every_half_hour([0, 0, -1, 0, 0])) == :reject
  expect verdict_with(readings_at([(60, -1)])) == :reject
  expect verdict_with(every_half_hour([0, 0, 0, 0, 0, -20])) == :pass
}

test "a silence at the start, in the middle or at the end holds a load for review" {
  expect verdict_with(readings_at([(30, 0), (60, 0), (90, 0)])) == :pass
  expect verdict_with(readings_at([(31, 0), (60, 0), (90, 0)])) == :review
  expect verdict_with(readings_at([(29, 0), (60, 0), (90, 0)])) == :review
  expect verdict_with(readings_at([(30, 0), (60, 0), (89, 0)])) == :review
  expect verdict_with(readings_at([])) == :review
}

test "a silence doesn't save a load that's known to be spoiled" {
  expect verdict_with(every_half_hour([20, 20, 20])) == :reject
}

test "a reading that's too warm for the table holds a load for review" {
  expect verdict_with(every_half_hour([20, 0, 0, 0, 0])) == :pass
  expect verdict_with(every_half_hour([20.1, 0, 0, 0, 0])) == :review
}

test "the old verdict has no say in the new one" {
  expect assessed([cold()], is_accepted: false).verdict == :pass
}

test "a warm spell is hidden if the mean accepted it and it did harm" {
  spoiled = every_half_hour([0, 0, 20, 0, 0])
  worse = every_half_hour([0, 20, 20, 0, 0])
  expect assessed([cold(), spoiled, worse, worse]).hidden_warm_spell(berries())?.number == 3
  expect assessed([cold(), spoiled, worse, worse]).most_aged().number == 3
  expect assessed([every_half_hour([25, 0, 0, 0, 0])]).hidden_warm_spell(berries())?.number == 1

  expect assessed([spoiled], is_accepted: false).hidden_warm_spell(berries()) is none
  expect assessed([every_half_hour([0, 0, 10, 0, 0])]).hidden_warm_spell(berries()) is none
  expect assessed([every_half_hour([0, 0, -5, 0, 0])]).hidden_warm_spell(berries()) is none
}

test "a trip that was only too long hid no warm spell" {
  product = Product { ..berries(), allowed_loss: 100 }
  dump = Dump { probes: [cold()], mean_verdict: MeanVerdict { mean: 0, is_accepted: true } }
  assessment = assess(dump, two_hours, product)
  expect assessment.verdict == :reject and assessment.hidden_warm_spell(product) is none
}

// These sit on each limit and just past it. Most are harmless, so that some loads pass.
table Level     | tenths: i16 {
  ideal         | 0
  cold          | 13
  top_of_range  | 40
  warm          | 41
  hot           | 127
  end_of_table  | 200
  past_table    | 201
  almost_frozen | -9
  frozen        | -10
  missed        | no_reading
}

type Wait = Int where 1 <= it <= 7
type Margin = Int where -7 <= it <= 7
data Record { wait: Wait, first: Level, second: Level }
type Records = List<Record> where it.size <= 20

test "a decoded dump is assessed as the plain model says" (
  records: Records,
  lead: Margin,
  tail: Margin,
) {
  var rows = List<(Int, List<i16>)>(), now = 10
  for record in records {
    rows.push((now, [record.first.tenths, record.second.tenths]))
    now += record.wait
  }

  departed = 10 - lead
  arrived = max((rows.last()?.0 else 10) + tail, departed + 1)
  product = Product {
    ..berries(),
    allowed_gap: model.allowed_gap,
    allowed_loss: Life(model.allowed_minutes),
  }

  assessment = assess(Logger.decode(dump_of(2, rows), 0, 4), Trip { departed, arrived }, product)

  probes = List.filled_by(2, probe => {
    samples = rows.map(((minute, readings)) => Sample { minute, tenths: readings[probe] })
    samples.filter(sample => sample.tenths != no_reading and departed <= sample.minute <= arrived)
  })

  expect assessment.verdict.name == model.verdict_of(probes, departed, arrived)
  expect assessment.probes.map(probe => totals_of(probe.exposure))
    == probes.map(samples => model.totals_of(samples, departed, arrived))
}

fn totals_of(exposure: Exposure) -> model.Totals {
  model.Totals {
    lost: exposure.lost.units,
    measured: exposure.measured,
    unknown: exposure.unknown,
    warm: exposure.warm,
    frozen: exposure.frozen,
    stretch: exposure.costliest.map(
      stretch => (Int(stretch.from), Int(stretch.to), stretch.lost.units)
    ),
  }
}
