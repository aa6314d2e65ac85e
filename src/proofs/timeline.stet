// Why the spans agree with the readings.
part of timeline

spec fn is_reading(mark: Mark, readings: [Reading]) -> Bool {
  any reading in readings {
    is_real(reading) and reading.at == mark.at and reading.celsius == mark.celsius
  }
}

// Between two marks with no real reading between them, no other reading matters.
proof fn neighbors_decide(
  readings: Readings,
  trip: Trip,
  allowed_gap: Minutes,
  first: Mark,
  second: Mark,
) {
  require trip.departed <= first.at <= second.at <= trip.arrived
  require is_reading(first, readings) or (first.celsius is none and first.at == trip.departed)
  require is_reading(second, readings) or (second.celsius is none and second.at == trip.arrived)
  require every reading in readings {
    not trip.relies_on(reading)
      or (first.celsius is not none and reading.at <= first.at)
      or (second.celsius is not none and reading.at >= second.at)
  }

  claim if span_between(first, second, allowed_gap) is some(span) {
    follow_readings([span], readings, trip, allowed_gap)
  }

  // The first mark is the reading before each minute,
  prove every minute in first.at..second.at {
    before = reading_before(readings, trip, minute)
    before?.celsius == first.celsius and (before?.at else trip.departed) == first.at
  }

  // and the second is the reading after it.
  prove every minute in first.at..second.at {
    after = reading_after(readings, trip, minute)
    after?.celsius == second.celsius and (after?.at else trip.arrived) == second.at
  }
}

pub proof fn spans_are_in_order(spans: [Span], from: Int, to: Int) {
  require cover(spans, from, to)

  claim every later in 0..spans.size {
    from <= spans[later].from
      and spans[later].to <= to
      and every earlier in 0..later { spans[earlier].to <= spans[later].from }
  }

  if spans.last() is some(last) { spans_are_in_order(spans[..spans.size - 1], from, last.from) }
}
