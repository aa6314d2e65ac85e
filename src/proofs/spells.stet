// Why the runs of warm spans are also the runs of warm minutes, and why those add up.
part of exposure

proof fn spells_by_minute(
  spells: [Spell],
  spans: [Span],
  readings: [Reading],
  trip: Trip,
  product: Product,
) {
  require cover(spans, trip.departed, trip.arrived),
    follow_readings(spans, readings, trip, product.allowed_gap)
  require are_spells_over(spells, spans, product)

  claim are_true_spells(spells, readings, trip, product)

  prove every spell in spells { is_true_spell(spell, readings, trip, product) } by {
    prove every start in 0..spans.size {
      every end in start + 1..=spans.size {
        if is_spell_over(spell, spans, product, start, end) {
          is_true_spell(spell, readings, trip, product)
        }
      }
    } by {
      spell_is_true(spell, spans, readings, trip, product, start, end)
    }
  }

  prove every minute in trip.departed..trip.arrived {
    if is_warm_at(readings, trip, product, minute) {
      any spell in spells { spell.from <= minute < spell.to }
    }
  } by {
    minute_has_span(spans, trip.departed, trip.arrived, minute)
  }
}

proof fn spell_is_true(
  spell: Spell,
  spans: [Span],
  readings: [Reading],
  trip: Trip,
  product: Product,
  start: Int,
  end: Int,
) {
  spec gap = product.allowed_gap

  require cover(spans, trip.departed, trip.arrived), follow_readings(spans, readings, trip, gap)
  require is_spell_over(spell, spans, product, start, end)

  claim is_true_spell(spell, readings, trip, product)

  spans_are_in_order(spans, trip.departed, trip.arrived)
  loss_by_minute(spans[start..end], readings, trip, product, spell.from, spell.to)
  prove every minute in spell.from..spell.to {
    temperature_at(readings, trip, gap, minute) is some(celsius)
      and product.range_high < celsius <= spell.warmest
  } by {
    minute_has_span(spans[start..end], spell.from, spell.to, minute)
  }

  prove every index in start..end {
    spell.from <= spans[index].from < spell.to
      and temperature_at(readings, trip, gap, spans[index].from) == spans[index].celsius
  }

  // The minute before the spell is in the span before it,
  prove if start > 0 {
    temperature_at(readings, trip, gap, spell.from - 1) == spans[start - 1].celsius
  }

  // and the minute after it is in the span after it.
  prove if end < spans.size {
    temperature_at(readings, trip, gap, spell.to) == spans[end].celsius
  }
}

// A sum over the minutes is the sum over the spells, if no other minute has any weight.
proof fn sum_by_spell(spells: [Spell], from: Int, to: Int, weight: fn(Int) -> Int) {
  require from <= to, are_apart(spells)
  require every spell in spells { from <= spell.from < spell.to <= to }
  require every minute in from..to {
    weight(minute) == 0 or any spell in spells { spell.from <= minute < spell.to }
  }

  claim range_list(from, to).sum(weight)
    == spells.sum(spell => range_list(spell.from, spell.to).sum(weight))

  if spells.last() is some(last) {
    sum_by_spell(spells[..spells.size - 1], from, last.from, weight)
    range_list_join(from, last.from, last.to)
    range_list_join(from, last.to, to)
  }
}

proof fn spells_fill_warm_time(spells: [Spell], readings: [Reading], trip: Trip, product: Product) {
  spec gap = product.allowed_gap

  require are_true_spells(spells, readings, trip, product)

  claim spells.sum(spell => spell.to - spell.from)
    == count_minutes(readings, trip, gap, read => is_warm(read, product))

  sum_by_spell(
    spells,
    trip.departed,
    trip.arrived,
    minute => Int(is_warm(temperature_at(readings, trip, gap, minute), product)),
  )
  prove every spell in spells {
    range_list(spell.from, spell.to)
        .sum(minute => Int(is_warm(temperature_at(readings, trip, gap, minute), product)))
      == spell.to - spell.from
  } by {
    sum_bounds(
      range_list(spell.from, spell.to),
      minute => Int(is_warm(temperature_at(readings, trip, gap, minute), product)),
      1,
      1,
    )
  }
}

// What the minute would have saved in range.
spec fn saving_at(readings: [Reading], trip: Trip, product: Product, minute: Int) -> Int {
  temperature = temperature_at(readings, trip, product.allowed_gap, minute)
  cost_of(temperature, product.aging) - cost_in_range(temperature, product)
}

proof fn saving_adds_up(readings: [Reading], trip: Trip, product: Product, from: Int, to: Int) {
  claim range_list(from, to).sum(minute => saving_at(readings, trip, product, minute))
    == loss_between(readings, trip, product, from, to) - range_list(from, to).sum(
      minute => cost_in_range(temperature_at(readings, trip, product.allowed_gap, minute), product)
    )
}

proof fn spell_saves_its_extra(spell: Spell, readings: [Reading], trip: Trip, product: Product) {
  require is_true_spell(spell, readings, trip, product)

  claim range_list(spell.from, spell.to).sum(minute => saving_at(readings, trip, product, minute))
    == spell.extra.units

  saving_adds_up(readings, trip, product, spell.from, spell.to)
  sum_bounds(
    range_list(spell.from, spell.to),
    minute => cost_in_range(temperature_at(readings, trip, product.allowed_gap, minute), product),
    cost_of(product.range_high, product.aging),
    cost_of(product.range_high, product.aging),
  )
}

proof fn extra_is_the_saving(spells: [Spell], readings: [Reading], trip: Trip, product: Product) {
  require are_true_spells(spells, readings, trip, product)

  claim total_extra(spells)
    == trip_loss(readings, trip, product) - loss_in_range(readings, trip, product)

  saving_adds_up(readings, trip, product, trip.departed, trip.arrived)
  sum_by_spell(
    spells,
    trip.departed,
    trip.arrived,
    minute => saving_at(readings, trip, product, minute),
  )
  prove every spell in spells {
    range_list(spell.from, spell.to).sum(minute => saving_at(readings, trip, product, minute))
      == spell.extra.units
  } by {
    spell_saves_its_extra(spell, readings, trip, product)
  }
}
