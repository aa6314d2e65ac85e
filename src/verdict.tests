import ./fixtures { berries, every_half_hour, readings_at, two_hours }

fn cold() -> Readings { every_half_hour([0, 0, 0, 0, 0]) }

fn assessed(take probes: List<Readings>, is_accepted: Bool = true) -> Assessment {
  assess(Dump { probes, mean_verdict: MeanVerdict { mean: 2, is_accepted } }, two_hours, berries())
}

// A second probe that has nothing wrong with it mustn't make up for this one.
fn verdict_with(readings: Readings) -> Verdict {
  assessed(if each(true, false) { [cold(), readings] } else { [readings, cold()] }).verdict
}

test "a load may lose just what's allowed, and no more" {
  expect verdict_with(every_half_hour([7.5, 7.5, 7.5, 7.5, 7.5])) == :pass
  expect verdict_with(every_half_hour([7.5, 7.5, 7.6, 7.5, 7.5])) == :reject
}

test "one freezing reading rejects a load, unless it's from outside the trip" {
  expect verdict_with(every_half_hour([0, 0, -0.9, 0, 0])) == :pass
  expect verdict_with(every_half_hour([0, 0, -1, 0, 0])) == :reject
  expect verdict_with(readings_at([(60, -1)])) == :reject
  expect verdict_with(every_half_hour([0, 0, 0, 0, 0, -20])) == :pass
}

test "a silence at the start, in the middle or at the end holds a load for review" {
  expect verdict_with(readings_at([(30, 0), (60, 0), (90, 0)])) == :pass
  expect verdict_with(readings_at([(31, 0), (60, 0), (90, 0)])) == :review
  expect verdict_with(readings_at([(29, 0), (60, 0), (90, 0)])) == :review
  expect verdict_with(readings_at([(30, 0), (60, 0), (89, 0)])) == :review
  expect verdict_with(readings_at([])) == :review
}

test "a silence doesn't save a load that's known to be spoiled" {
  expect verdict_with(every_half_hour([20, 20, 20])) == :reject
}

test "a reading that's too warm for the table holds a load for review" {
  expect verdict_with(every_half_hour([20, 0, 0, 0, 0])) == :pass
  expect verdict_with(every_half_hour([20.1, 0, 0, 0, 0])) == :review
}

test "the old verdict has no say in the new one" {
  expect assessed([cold()], is_accepted: false).verdict == :pass
}

test "a warm spell is hidden if the mean accepted it and it did harm" {
  spoiled = every_half_hour([0, 0, 20, 0, 0])
  worse = every_half_hour([0, 20, 20, 0, 0])
  expect assessed([cold(), spoiled, worse, worse]).hidden_warm_spell(berries())?.number == 3
  expect assessed([cold(), spoiled, worse, worse]).most_aged().number == 3
  expect assessed([every_half_hour([25, 0, 0, 0, 0])]).hidden_warm_spell(berries())?.number == 1

  expect assessed([spoiled], is_accepted: false).hidden_warm_spell(berries()) is none
  expect assessed([every_half_hour([0, 0, 10, 0, 0])]).hidden_warm_spell(berries()) is none
  expect assessed([every_half_hour([0, 0, -5, 0, 0])]).hidden_warm_spell(berries()) is none
}

test "a trip that was only too long hid no warm spell" {
  product = Product { ..berries(), allowed_loss: 100 }
  dump = Dump { probes: [cold()], mean_verdict: MeanVerdict { mean: 0, is_accepted: true } }
  assessment = assess(dump, two_hours, product)
  expect assessment.verdict == :reject and assessment.hidden_warm_spell(product) is none
}
