import ./fixtures { assessed, every_half_hour, readings_at }
import ./units { Degrees }

fn cold() -> Readings { every_half_hour([0, 0, 0, 0, 0]) }

// A second probe that has nothing wrong with it mustn't make up for this one.
fn verdict_with(readings: Readings) -> Verdict {
  assessed(if each(true, false) { [cold(), readings] } else { [readings, cold()] }).verdict
}

test "a load may lose just what's allowed, and no more" {
  expect verdict_with(every_half_hour([7.5, 7.5, 7.5, 7.5, 7.5])) == :pass
  expect verdict_with(every_half_hour([7.5, 7.5, 7.6, 7.5, 7.5])) == :reject
}

test "one freezing reading rejects a load, unless it's from outside the trip" {
  expect verdict_with(every_half_hour([0, 0, -0.9, 0, 0])) == :pass
  expect verdict_with(every_half_hour([0, 0, -1, 0, 0])) == :reject
  expect verdict_with(readings_at([(60, -1)])) == :reject
  expect verdict_with(every_half_hour([0, 0, 0, 0, 0, -20])) == :pass
}

test "a silence at the start, in the middle or at the end holds a load for review" {
  expect verdict_with(readings_at([(30, 0), (60, 0), (90, 0)])) == :pass
  expect verdict_with(readings_at([(31, 0), (60, 0), (90, 0)])) == :review
  expect verdict_with(readings_at([(29, 0), (60, 0), (90, 0)])) == :review
  expect verdict_with(readings_at([(30, 0), (60, 0), (89, 0)])) == :review
  expect verdict_with(readings_at([])) == :review
}

test "a silence doesn't save a load that's known to be spoiled" {
  expect verdict_with(every_half_hour([20, 20, 20])) == :reject
}

test "a reading that's too warm for the table holds a load for review" {
  expect verdict_with(every_half_hour([0, 0, 0, 0, 20])) == :pass
  expect verdict_with(every_half_hour([0, 0, 0, 0, 20.1])) == :review
}

test "a glitch doesn't hold a load, but a tenth of a degree to either side of it does" {
  (celsius, verdict) = each(
    (Degrees(84.9), Verdict.review),
    (Degrees(85), Verdict.pass),
    (Degrees(85.1), Verdict.review),
  )
  expect verdict_with(readings_at([(30, 0), (50, celsius), (60, 0), (90, 0)])) == verdict
}

test "a probe that gives only glitches for longer than the allowed gap never passes" {
  expect verdict_with(readings_at([(30, 0), (40, 85), (50, 85), (61, 0), (90, 0)])) == :review
  expect verdict_with(every_half_hour([0, 85, 85, 85, 85])) == :review
  expect verdict_with(every_half_hour([85, 85, 85, 85, 0])) == :review
  expect verdict_with(every_half_hour([85, 85, 85, 85, 85])) == :review
}

test "the old verdict has no say in the new one" {
  expect assessed([cold()], is_accepted: false).verdict == :pass
}

test "the probe that lost the most speaks for the load, or the first of those that tie" {
  spoiled = every_half_hour([0, 0, 20, 0, 0])
  worse = every_half_hour([0, 20, 20, 0, 0])
  expect assessed([cold(), spoiled, worse, worse]).most_aged().number == 3
}
