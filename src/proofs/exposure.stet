// Why adding up spans gives the same totals as going minute by minute, and why the loss grows.
part of exposure

proof fn sum_by_minute(
  spans: [Span],
  readings: [Reading],
  trip: Trip,
  allowed_gap: Int,
  from: Int,
  to: Int,
  weight: fn(Celsius?) -> Int,
) {
  require cover(spans, from, to), follow_readings(spans, readings, trip, allowed_gap)

  claim from <= to
  claim spans.sum(span => weight(span.celsius) * (span.to - span.from)) == range_list(from, to)
    .sum(minute => weight(temperature_at(readings, trip, allowed_gap, minute)))

  if spans.last() is some(last) {
    sum_by_minute(spans[..spans.size - 1], readings, trip, allowed_gap, from, last.from, weight)
    range_list_join(from, last.from, to)
    sum_bounds(
      range_list(last.from, to),
      minute => weight(temperature_at(readings, trip, allowed_gap, minute)),
      weight(last.celsius),
      weight(last.celsius),
    )
  }
}

proof fn loss_by_minute(
  spans: [Span],
  readings: [Reading],
  trip: Trip,
  product: Product,
  from: Int,
  to: Int,
) {
  require cover(spans, from, to), follow_readings(spans, readings, trip, product.allowed_gap)

  claim total_loss(spans, product.aging) == loss_between(readings, trip, product, from, to)

  sum_by_minute(
    spans,
    readings,
    trip,
    product.allowed_gap,
    from,
    to,
    temperature => cost_of(temperature, product.aging),
  )
}

spec fn count_in_spans(spans: [Span], counts: fn(Celsius?) -> Bool) -> Int {
  spans.sum(span => if counts(span.celsius) { span.to - span.from } else { 0 })
}

proof fn count_by_minute(
  spans: [Span],
  readings: [Reading],
  trip: Trip,
  allowed_gap: Int,
  counts: fn(Celsius?) -> Bool,
) {
  require cover(spans, trip.departed, trip.arrived),
    follow_readings(spans, readings, trip, allowed_gap)

  claim count_in_spans(spans, counts) == count_minutes(readings, trip, allowed_gap, counts)

  sum_by_minute(
    spans,
    readings,
    trip,
    allowed_gap,
    trip.departed,
    trip.arrived,
    temperature => if counts(temperature) { 1 } else { 0 },
  )
}

proof fn totals_by_minute(spans: [Span], readings: Readings, trip: Trip, product: Product) {
  spec gap = product.allowed_gap

  require cover(spans, trip.departed, trip.arrived), follow_readings(spans, readings, trip, gap)

  claim total_loss(spans, product.aging) == trip_loss(readings, trip, product)
  claim count_in_spans(spans, read => read is not none)
    == count_minutes(readings, trip, gap, read => read is not none)
  claim count_in_spans(spans, read => read is none)
    == count_minutes(readings, trip, gap, read => read is none)
  claim count_in_spans(spans, read => is_warm(read, product))
    == count_minutes(readings, trip, gap, read => is_warm(read, product))
  claim count_in_spans(spans, read => is_frozen(read, product))
    == count_minutes(readings, trip, gap, read => is_frozen(read, product))
  claim (count_minutes(readings, trip, gap, read => read is none) > 0)
    == has_unknown_minute(readings, trip, product)

  loss_by_minute(spans, readings, trip, product, trip.departed, trip.arrived)
  count_by_minute(spans, readings, trip, gap, read => read is not none)
  count_by_minute(spans, readings, trip, gap, read => read is none)
  count_by_minute(spans, readings, trip, gap, read => is_warm(read, product))
  count_by_minute(spans, readings, trip, gap, read => is_frozen(read, product))

  all_minutes = range_list(trip.departed, trip.arrived)
  prove every minute in trip.departed..trip.arrived {
    all_minutes[minute - trip.departed] == minute
  }
}

pub proof fn trip_loss_grows(readings: Readings, sooner: Trip, later: Trip, product: Product) {
  require sooner.departed == later.departed and sooner.arrived < later.arrived

  claim trip_loss(readings, sooner, product) <= trip_loss(readings, later, product)
    or is_inside_silence(readings, later, product.allowed_gap, sooner.arrived)

  if not is_inside_silence(readings, later, product.allowed_gap, sooner.arrived) {
    prove every minute in sooner.departed..sooner.arrived {
      cost_of(temperature_at(readings, sooner, product.allowed_gap, minute), product.aging)
        <= cost_of(temperature_at(readings, later, product.allowed_gap, minute), product.aging)
    } by {
      minute_never_gets_cheaper(readings, sooner, later, product, minute)
    }

    sum_le(
      range_list(sooner.departed, sooner.arrived),
      minute => cost_of(
        temperature_at(readings, sooner, product.allowed_gap, minute),
        product.aging,
      ),
      minute => cost_of(
        temperature_at(readings, later, product.allowed_gap, minute),
        product.aging,
      ),
    )
    range_list_join(later.departed, sooner.arrived, later.arrived)
  }
}

proof fn minute_never_gets_cheaper(
  readings: Readings,
  sooner: Trip,
  later: Trip,
  product: Product,
  minute: Int,
) {
  require sooner.departed == later.departed
    and sooner.departed <= minute < sooner.arrived < later.arrived
  require not is_inside_silence(readings, later, product.allowed_gap, sooner.arrived)

  claim cost_of(temperature_at(readings, sooner, product.allowed_gap, minute), product.aging)
    <= cost_of(temperature_at(readings, later, product.allowed_gap, minute), product.aging)

  if reading_after(readings, sooner, minute) is some(next) {
    prove reading_after(readings, later, minute) == next
  } else {
    // A minute after the sooner trip's last reading is between the same readings as its arrival.
    prove reading_after(readings, later, minute) == reading_after(readings, later, sooner.arrived)
  }
}

proof fn warm_minutes_are_shared(
  readings: Readings,
  opposites: Readings,
  trip: Trip,
  product: Product,
) {
  spec gap = product.allowed_gap

  require are_opposite(readings, opposites, product)

  claim count_minutes(readings, trip, gap, read => is_warm(read, product))
      + count_minutes(opposites, trip, gap, read => is_warm(read, product))
    == count_minutes(readings, trip, gap, read => read is not none)

  prove every minute in trip.departed..trip.arrived {
    own = temperature_at(readings, trip, gap, minute)
    opposite = temperature_at(opposites, trip, gap, minute)
    Int(is_warm(own, product)) + Int(is_warm(opposite, product)) == Int(own is not none)
  }
}

// Spans that follow each other can't add up to more minutes than a clock can count.
proof fn minutes_fit(spans: [Span], counts: fn(Span) -> Bool) {
  require are_consecutive(spans)

  claim every count in 1..=spans.size {
    0
      <= spans[..count].sum(span => if counts(span) { Int(span.minutes()) } else { 0 })
      <= spans[count - 1].to
  }

  if spans.size > 1 { minutes_fit(spans[..spans.size - 1], counts) }
}
