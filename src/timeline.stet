// Turns one probe's uneven readings into spans of time, each either measured or unknown.
//
// The claims here are steps toward the promises in exposure.stet.
part proofs/timeline

import ./minutes {
  is_always_heard, is_heard_after, is_never_silent, is_real, reading_after, reading_before,
  temperature_at,
}
import ./units { Celsius, Minute, Minutes, Reading, Readings }

pub data Trip { departed: Minute, arrived: Minute } where departed < arrived

pub fn Trip.minutes(self) -> Minutes { @arrived - @departed }

// Readings from before the departure or after the arrival say nothing about the load.
pub fn Trip.includes(self, reading: Reading) -> Bool { @departed <= reading.at <= @arrived }

// Nor do glitches, so they don't break a silence either.
pub fn Trip.relies_on(self, reading: Reading) -> Bool {
  @includes(reading) and not reading.is_glitch()
}

// The minutes from `from` up to but not including `to`. They're unknown if there's no temperature.
pub data Span { from: Minute, to: Minute, celsius: Celsius? } where from < to

pub fn Span.minutes(self) -> Minutes { @to - @from }

// The spans follow each other from `from` to `to`, with no hole and no overlap.
pub spec fn cover(spans: [Span], from: Int, to: Int) -> Bool {
  if spans.size == 0 { return from == to }
  spans[0].from == from
    and spans[spans.size - 1].to == to
    and every index in 1..spans.size { spans[index - 1].to == spans[index].from }
}

pub spec fn are_consecutive(spans: [Span]) -> Bool {
  spans.size > 0 and cover(spans, spans[0].from, spans[spans.size - 1].to)
}

// Each span has the temperature that the readings give every one of its minutes.
pub spec fn follow_readings(
  spans: [Span],
  readings: [Reading],
  trip: Trip,
  allowed_gap: Int,
) -> Bool {
  every span in spans {
    every minute in span.from..span.to {
      span.celsius == temperature_at(readings, trip, allowed_gap, minute)
    }
  }
}

pub fn spans_of(readings: Readings, trip: Trip, allowed_gap: Minutes) -> List<Span> {
  // Every minute of the trip is in exactly one span.
  claim cover(result, trip.departed, trip.arrived)
  claim result.sum(span => span.to - span.from) == trip.arrived - trip.departed

  claim follow_readings(result, readings, trip, allowed_gap)

  // No minute is ever charged at a glitch's temperature.
  claim every span in result { span.celsius != 85.0 }

  // If every minute counts as measured, the probe was never silent for longer than is allowed.
  claim if result.all(span => span.celsius is not none) {
    is_never_silent(readings, trip, allowed_gap)
  }

  // And a probe that was heard, and was never silent for that long, has no unknown minutes.
  claim if is_always_heard(readings, trip, allowed_gap) {
    result.all(span => span.celsius is not none)
  }

  var spans = List<Span>(), last = Mark { at: trip.departed, celsius: none }
  for index, reading in readings {
    invariant spans.sum(span => span.to - span.from) == last.at - trip.departed
    invariant if is_always_heard(readings, trip, allowed_gap) {
      spans.all(span => span.celsius is not none)
    }

    // `last` is the latest real reading of the trip so far, if there has been one.
    invariant every earlier in readings[..index] {
      if trip.relies_on(earlier) { earlier.at <= last.at and last.celsius is not none }
    }

    invariant if spans.all(span => span.celsius is not none) {
      every minute in trip.departed..last.at { is_heard_after(readings, minute, allowed_gap) }
    }

    // The spans so far are final: no later reading changes them.
    invariant follow_readings(spans, readings, trip, allowed_gap)
    invariant if last.celsius is some(celsius) {
      any earlier in readings[..index] {
        is_real(earlier) and earlier.at == last.at and earlier.celsius == celsius
      }
    } else {
      last.at == trip.departed
    }

    if not trip.relies_on(reading) { continue }
    next = Mark { at: reading.at, celsius: reading.celsius }
    proof neighbors_decide(readings, trip, allowed_gap, last, next)
    prove next.at - last.at <= allowed_gap or not is_heard_after(readings, last.at, allowed_gap)
    if span_between(last, next, allowed_gap) is some(span) { spans.push(span) }
    last = next
  }

  arrival = Mark { at: trip.arrived, celsius: none }
  proof neighbors_decide(readings, trip, allowed_gap, last, arrival)
  if span_between(last, arrival, allowed_gap) is some(span) { spans.push(span) }
  spans
}

// A real reading, or else one of the trip's ends, which has no temperature.
data Mark { at: Minute, celsius: Celsius? }

// Nobody knows when the temperature changed between two readings, so the first holds until the
// second is taken. Only the minutes that follow the departure, with no reading yet, look ahead.
//
// A silence is one span, and all of it is unknown.
fn span_between(first: Mark, second: Mark, allowed_gap: Minutes) -> Span? {
  require first.at <= second.at

  (from, to) = (first.at, second.at)
  if from == to { return none }
  if to - from > allowed_gap { return Span { from, to, celsius: none } }
  Span { from, to, celsius: first.celsius else second.celsius }
}
