// The trip runs from minute 100 to minute 160, and the allowed gap is 30 minutes.
fn spans_for(readings: [(Minute, Celsius)]) -> List<(Int, Int, Celsius?)> {
  trip = Trip { departed: 100, arrived: 160 }
  spans = spans_of(readings.map(((at, celsius)) => Reading { at, celsius }), trip, 30)
  spans.map(span => (Int(span.from), Int(span.to), span.celsius))
}

test "a rise counts from when it's read, however unevenly the readings come" {
  expect spans_for([(100, 1), (130, 2), (131, 3), (136, 4), (160, 5)])
    == [(100, 130, 1), (130, 131, 2), (131, 136, 3), (136, 160, 4)]
}

test "a fall counts from when it's read" {
  expect spans_for([(100, 20), (130, 1), (160, 0)]) == [(100, 130, 20), (130, 160, 1)]
}

test "a gap of just the allowed length is measured, and one minute more is all unknown" {
  expect spans_for([(130, 2)]) == [(100, 130, 2), (130, 160, 2)]
  expect spans_for([(131, 2)]) == [(100, 131, none), (131, 160, 2)]
  expect spans_for([(129, 2)]) == [(100, 129, 2), (129, 160, none)]
  expect spans_for([(110, 1), (141, 2)]) == [(100, 110, 1), (110, 141, none), (141, 160, 2)]
}

test "readings outside the trip are left out" {
  expect spans_for([(99, 20), (130, 2), (161, 20)]) == spans_for([(130, 2)])
  expect spans_for([(99, 20), (161, 20)]) == [(100, 160, none)]
}

test "a probe with no readings is unknown, even on a trip that's shorter than the gap" {
  expect spans_of([], Trip { departed: 0, arrived: 5 }, 30)
    == [Span { from: 0, to: 5, celsius: none }]
}

test "the last real reading carries on through glitches, and the first reaches back over them" {
  expect spans_for([(100, 85), (110, 85), (120, 1), (130, 85), (140, 2), (160, 85)])
    == [(100, 120, 1), (120, 140, 1), (140, 160, 2)]
}

test "a glitch doesn't break a silence" {
  expect spans_for([(110, 1), (125, 85), (140, 2)]) == [(100, 110, 1), (110, 140, 1), (140, 160, 2)]
  expect spans_for([(110, 1), (125, 85), (141, 2)]) == spans_for([(110, 1), (141, 2)])
}

test "a probe with only glitches is unknown, even on a trip that's shorter than the gap" {
  expect spans_of([Reading { at: 2, celsius: 85 }], Trip { departed: 0, arrived: 5 }, 30)
    == [Span { from: 0, to: 5, celsius: none }]
}
