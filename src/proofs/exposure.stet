// Why adding up spans gives the same totals as going minute by minute.
part of exposure

proof fn sum_by_minute(
  spans: [Span],
  readings: [Reading],
  trip: Trip,
  allowed_gap: Int,
  from: Int,
  to: Int,
  weight: fn(Celsius?) -> Int,
) {
  require cover(spans, from, to), follow_readings(spans, readings, trip, allowed_gap)

  claim from <= to
  claim spans.sum(span => weight(span.celsius) * (span.to - span.from)) == range_list(from, to)
    .sum(minute => weight(temperature_at(readings, trip, allowed_gap, minute)))

  if spans.last() is some(last) {
    sum_by_minute(spans[..spans.size - 1], readings, trip, allowed_gap, from, last.from, weight)
    range_list_join(from, last.from, to)
    sum_bounds(
      range_list(last.from, to),
      minute => weight(temperature_at(readings, trip, allowed_gap, minute)),
      weight(last.celsius),
      weight(last.celsius),
    )
  }
}

proof fn loss_by_minute(
  spans: [Span],
  readings: [Reading],
  trip: Trip,
  product: Product,
  from: Int,
  to: Int,
) {
  require cover(spans, from, to), follow_readings(spans, readings, trip, product.allowed_gap)

  claim total_loss(spans, product.aging) == loss_between(readings, trip, product, from, to)

  sum_by_minute(
    spans,
    readings,
    trip,
    product.allowed_gap,
    from,
    to,
    temperature => cost_of(temperature, product.aging),
  )
}

proof fn count_by_minute(
  spans: [Span],
  readings: [Reading],
  trip: Trip,
  allowed_gap: Int,
  counts: fn(Celsius?) -> Bool,
) {
  require cover(spans, trip.departed, trip.arrived),
    follow_readings(spans, readings, trip, allowed_gap)

  claim spans.sum(span => if counts(span.celsius) { span.to - span.from } else { 0 })
    == count_minutes(readings, trip, allowed_gap, counts)

  sum_by_minute(
    spans,
    readings,
    trip,
    allowed_gap,
    trip.departed,
    trip.arrived,
    temperature => if counts(temperature) { 1 } else { 0 },
  )
}
