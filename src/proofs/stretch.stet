// Why the best run of whole spans is also the best stretch of minutes. The rate is steady within a
// span, so a stretch that starts or ends inside one does no worse if it's moved to one of its ends.
part of exposure

// The spans are the probe's, and `usual` is its average rate.
spec fn describe_trip(
  spans: [Span],
  usual: Rate,
  readings: [Reading],
  trip: Trip,
  product: Product,
) -> Bool {
  cover(spans, trip.departed, trip.arrived)
    and follow_readings(spans, readings, trip, product.allowed_gap)
    and usual.units == usual_rate(readings, trip, product)
}

proof fn best_run_is_costliest(
  stretch: Stretch,
  spans: [Span],
  usual: Rate,
  readings: [Reading],
  trip: Trip,
  product: Product,
) {
  require describe_trip(spans, usual, readings, trip, product)
  require is_best_run(stretch, spans, product.aging, usual)

  claim is_true_stretch(stretch, readings, trip, product)
  claim is_unbeaten(stretch, readings, trip, product)

  prove every start in 0..spans.size {
    every end in start + 1..=spans.size {
      if is_run(stretch, spans, product.aging, start, end) {
        is_true_stretch(stretch, readings, trip, product)
      }
    }
  } by {
    run_is_true(stretch, spans, usual, readings, trip, product, start, end)
  }

  some_span_is_usual(spans, usual, readings, trip, product)
  prove every from in trip.departed..trip.arrived {
    every to in from + 1..=trip.arrived {
      if is_measured_between(readings, trip, product.allowed_gap, from, to) {
        excess_between(readings, trip, product, from, to)
          <= stretch.lost.units - usual.units * (stretch.to - stretch.from)
      }
    }
  } by {
    runs_bound_stretches(
      spans,
      usual,
      readings,
      trip,
      product,
      from,
      to,
      stretch.lost.units - usual.units * (stretch.to - stretch.from),
    )
  }
}

// The position of the span that has the minute.
spec fn span_at(spans: [Span], minute: Int) -> Int {
  if spans.size <= 1 or spans[spans.size - 1].from <= minute {
    spans.size - 1
  } else {
    span_at(spans[..spans.size - 1], minute)
  }
}

proof fn minute_has_span(spans: [Span], from: Int, to: Int, minute: Int) {
  require cover(spans, from, to), from <= minute < to

  claim spans.get(span_at(spans, minute)) is some(span) and span.from <= minute < span.to

  if spans.last() is some(last) and minute < last.from {
    minute_has_span(spans[..spans.size - 1], from, last.from, minute)
  }
}

proof fn run_by_minute(
  spans: [Span],
  usual: Rate,
  readings: [Reading],
  trip: Trip,
  product: Product,
  start: Int,
  end: Int,
) {
  require describe_trip(spans, usual, readings, trip, product), is_measured(spans, start, end)

  claim total_loss(spans[start..end], product.aging)
    == loss_between(readings, trip, product, spans[start].from, spans[end - 1].to)
  claim excess_of(spans[start..end], product.aging, usual)
    == excess_between(readings, trip, product, spans[start].from, spans[end - 1].to)

  loss_by_minute(spans[start..end], readings, trip, product, spans[start].from, spans[end - 1].to)
  excess_is_loss_less_usual(
    spans[start..end],
    product.aging,
    usual,
    spans[start].from,
    spans[end - 1].to,
  )
}

proof fn run_is_true(
  stretch: Stretch,
  spans: [Span],
  usual: Rate,
  readings: [Reading],
  trip: Trip,
  product: Product,
  start: Int,
  end: Int,
) {
  require describe_trip(spans, usual, readings, trip, product),
    is_run(stretch, spans, product.aging, start, end)

  claim is_true_stretch(stretch, readings, trip, product)

  spans_are_in_order(spans, trip.departed, trip.arrived)
  run_by_minute(spans, usual, readings, trip, product, start, end)
  prove every minute in stretch.from..stretch.to {
    temperature_at(readings, trip, product.allowed_gap, minute) is some(celsius)
      and celsius <= stretch.warmest
  } by {
    minute_has_span(spans[start..end], stretch.from, stretch.to, minute)
  }

  prove every index in start..end {
    stretch.from <= spans[index].from < stretch.to
      and temperature_at(readings, trip, product.allowed_gap, spans[index].from)
        == spans[index].celsius
  }
}

// Rates are whole thousandths, so rounding their average up can't lift it past all of them.
proof fn some_span_is_usual(
  spans: [Span],
  usual: Rate,
  readings: [Reading],
  trip: Trip,
  product: Product,
) {
  require describe_trip(spans, usual, readings, trip, product)
  require any span in spans { span.celsius is not none }

  claim any index in 0..spans.size {
    is_measured(spans, index, index + 1)
      and excess_of(spans[index..index + 1], product.aging, usual) >= 0
  }

  loss_by_minute(spans, readings, trip, product, trip.departed, trip.arrived)
  count_by_minute(spans, readings, trip, product.allowed_gap, read => read is not none)
  if spans.find_where(
    span => span.celsius is not none and cost_of(span.celsius, product.aging) >= usual.units
  ) is some(index) {
    prove is_measured(spans, index, index + 1)
      and excess_of(spans[index..index + 1], product.aging, usual) >= 0
  } else {
    loss_is_at_most(spans, product.aging, usual.units - 1)
    prove false  // The average would be below the usual rate by a whole thousandth.
  }
}

proof fn loss_is_at_most(spans: [Span], rates: aging.Table, highest: Int) {
  require every span in spans {
    span.celsius is none or cost_of(span.celsius, rates) <= highest
  }

  claim total_loss(spans, rates)
    <= highest * spans.sum(span => if span.celsius is not none { span.to - span.from } else { 0 })

  if spans.size > 0 { loss_is_at_most(spans[..spans.size - 1], rates, highest) }
}

proof fn excess_splits(
  readings: [Reading],
  trip: Trip,
  product: Product,
  from: Int,
  middle: Int,
  to: Int,
) {
  require from <= middle <= to

  claim excess_between(readings, trip, product, from, to)
    == excess_between(readings, trip, product, from, middle)
      + excess_between(readings, trip, product, middle, to)
}

// The excess from the departure up to `moment`.
spec fn lead_at(readings: [Reading], trip: Trip, product: Product, moment: Int) -> Int {
  excess_between(readings, trip, product, trip.departed, moment)
}

// Within a span, the lead only rises or only falls.
proof fn lead_is_steady(
  span: Span,
  readings: [Reading],
  trip: Trip,
  product: Product,
  from: Int,
  to: Int,
) {
  require trip.departed <= span.from <= from <= to <= span.to
  require every minute in span.from..span.to {
    span.celsius == temperature_at(readings, trip, product.allowed_gap, minute)
  }

  claim if cost_of(span.celsius, product.aging) >= usual_rate(readings, trip, product) {
    lead_at(readings, trip, product, from) <= lead_at(readings, trip, product, to)
  } else {
    lead_at(readings, trip, product, from) >= lead_at(readings, trip, product, to)
  }

  cost = cost_of(span.celsius, product.aging)
  excess_splits(readings, trip, product, trip.departed, from, to)
  sum_bounds(
    range_list(from, to),
    minute => cost_of(temperature_at(readings, trip, product.allowed_gap, minute), product.aging),
    cost,
    cost,
  )
}

proof fn runs_bound_stretches(
  spans: [Span],
  usual: Rate,
  readings: [Reading],
  trip: Trip,
  product: Product,
  from: Int,
  to: Int,
  bound: Int,
) {
  require describe_trip(spans, usual, readings, trip, product)
  require is_measured_between(readings, trip, product.allowed_gap, from, to)
  require bound >= 0, no_run_exceeds(spans, product.aging, usual, bound)

  claim excess_between(readings, trip, product, from, to) <= bound

  spans_are_in_order(spans, trip.departed, trip.arrived)
  minute_has_span(spans, trip.departed, trip.arrived, from)

  // The stretch's last minute is in a span too.
  minute_has_span(spans, trip.departed, trip.arrived, to - 1)
  first = span_at(spans, from)
  last = span_at(spans, to - 1)
  prove every index in first..=last { spans[index].celsius is not none } by {
    prove spans[index].celsius
      == temperature_at(readings, trip, product.allowed_gap, max(from, spans[index].from))
  }

  excess_splits(readings, trip, product, trip.departed, from, to)
  lead_is_steady(spans[first], readings, trip, product, spans[first].from, from)
  lead_is_steady(spans[first], readings, trip, product, from, min(to, spans[first].to))
  lead_is_steady(spans[last], readings, trip, product, spans[last].from, to)
  lead_is_steady(spans[last], readings, trip, product, to, spans[last].to)

  // The span at each end is taken whole if it's ahead of the usual rate, and else left out.
  start = if cost_of(spans[first].celsius, product.aging) >= usual.units {
    first
  } else {
    first + 1
  }

  end = if cost_of(spans[last].celsius, product.aging) >= usual.units { last + 1 } else { last }
  if start < end {
    run_by_minute(spans, usual, readings, trip, product, start, end)
    excess_splits(readings, trip, product, trip.departed, spans[start].from, spans[end - 1].to)
  }
}
