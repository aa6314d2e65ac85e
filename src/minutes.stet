// What the claims measure the code against: the rules for each minute of a trip, stated from the
// readings alone. Nothing here is built, and nothing here knows about spans.
import ./aging
import ./loss { Stretch }
import ./product { Product }
import ./timeline { Trip }
import ./units { Celsius, Reading, Readings }
import ./warmth { Spell, are_apart }

// A reading of exactly 85.0 C is a glitch, and any other is real.
pub spec fn is_real(reading: Reading) -> Bool { reading.celsius != 85.0 }

pub spec fn is_real_in_trip(reading: Reading, trip: Trip) -> Bool {
  is_real(reading) and trip.departed <= reading.at <= trip.arrived
}

pub spec fn count_glitches(readings: [Reading], trip: Trip) -> Int {
  readings.count(reading => not is_real(reading) and trip.departed <= reading.at <= trip.arrived)
}

pub spec fn reading_before(readings: [Reading], trip: Trip, minute: Int) -> Reading? {
  readings.last_where(reading => is_real(reading) and trip.departed <= reading.at <= minute)
}

pub spec fn reading_after(readings: [Reading], trip: Trip, minute: Int) -> Reading? {
  readings.first_where(reading => is_real(reading) and minute < reading.at <= trip.arrived)
}

// The temperature from `minute` to the next one, or none if it's unknown.
pub spec fn temperature_at(
  readings: [Reading],
  trip: Trip,
  allowed_gap: Int,
  minute: Int,
) -> Celsius? {
  before = reading_before(readings, trip, minute)
  after = reading_after(readings, trip, minute)
  if (after?.at else trip.arrived) - (before?.at else trip.departed) > allowed_gap { return none }

  before?.celsius else after?.celsius
}

pub spec fn has_unknown_minute(readings: Readings, trip: Trip, product: Product) -> Bool {
  any minute in trip.departed..trip.arrived {
    temperature_at(readings, trip, product.allowed_gap, minute) is none
  }
}

// A real temperature was read in the `allowed_gap` minutes that follow `minute`.
pub spec fn is_heard_after(readings: [Reading], minute: Int, allowed_gap: Int) -> Bool {
  any reading in readings {
    is_real(reading) and minute < reading.at <= minute + allowed_gap
  }
}

// The trip has no silence that's longer than allowed.
pub spec fn is_never_silent(readings: [Reading], trip: Trip, allowed_gap: Int) -> Bool {
  every minute in trip.departed..trip.arrived - allowed_gap {
    is_heard_after(readings, minute, allowed_gap)
  }
}

// And the probe has a real reading from it, even if it's shorter than the gap.
pub spec fn is_always_heard(readings: [Reading], trip: Trip, allowed_gap: Int) -> Bool {
  (any reading in readings { is_real_in_trip(reading, trip) })
    and is_never_silent(readings, trip, allowed_gap)
}

// The moment is in a silence that's longer than allowed, and isn't the real reading that began it.
pub spec fn is_inside_silence(
  readings: [Reading],
  trip: Trip,
  allowed_gap: Int,
  moment: Int,
) -> Bool {
  temperature_at(readings, trip, allowed_gap, moment) is none
    and every reading in readings { not is_real(reading) or reading.at != moment }
}

pub spec fn is_warm(temperature: Celsius?, product: Product) -> Bool {
  temperature is some(celsius) and celsius > product.range_high
}

pub spec fn is_frozen(temperature: Celsius?, product: Product) -> Bool {
  temperature is some(celsius) and celsius <= product.freezes_at
}

// How many of the trip's minutes have a temperature that `counts`.
pub spec fn count_minutes(
  readings: [Reading],
  trip: Trip,
  allowed_gap: Int,
  counts: fn(Celsius?) -> Bool,
) -> Int {
  range_list(trip.departed, trip.arrived)
    .count(minute => counts(temperature_at(readings, trip, allowed_gap, minute)))
}

// What one minute costs, in thousandths of a minute.
pub spec fn cost_of(temperature: Celsius?, rates: aging.Table) -> Int {
  if temperature is some(celsius) { rates.rate_at(celsius).units } else { 0 }
}

pub spec fn loss_between(
  readings: [Reading],
  trip: Trip,
  product: Product,
  from: Int,
  to: Int,
) -> Int {
  range_list(from, to).sum(
    minute => cost_of(temperature_at(readings, trip, product.allowed_gap, minute), product.aging)
  )
}

pub spec fn trip_loss(readings: [Reading], trip: Trip, product: Product) -> Int {
  loss_between(readings, trip, product, trip.departed, trip.arrived)
}

// The loss in an average measured minute, rounded up.
pub spec fn usual_rate(readings: [Reading], trip: Trip, product: Product) -> Int {
  measured = count_minutes(readings, trip, product.allowed_gap, read => read is not none)
  if measured > 0 { trip_loss(readings, trip, product).ceil_div(measured) } else { 0 }
}

// How far the loss ran ahead of the usual rate.
pub spec fn excess_between(
  readings: [Reading],
  trip: Trip,
  product: Product,
  from: Int,
  to: Int,
) -> Int {
  loss_between(readings, trip, product, from, to)
    - usual_rate(readings, trip, product) * (to - from)
}

pub spec fn is_measured_between(
  readings: [Reading],
  trip: Trip,
  allowed_gap: Int,
  from: Int,
  to: Int,
) -> Bool {
  trip.departed <= from < to <= trip.arrived and every minute in from..to {
    temperature_at(readings, trip, allowed_gap, minute) is not none
  }
}

// The stretch is unbroken, and has the cost and the highest temperature of its own minutes.
pub spec fn is_true_stretch(
  stretch: Stretch,
  readings: [Reading],
  trip: Trip,
  product: Product,
) -> Bool {
  is_measured_between(readings, trip, product.allowed_gap, stretch.from, stretch.to)
    and stretch.lost.units == loss_between(readings, trip, product, stretch.from, stretch.to)
    and (every minute in stretch.from..stretch.to {
      temperature_at(readings, trip, product.allowed_gap, minute) is some(celsius)
        and celsius <= stretch.warmest
    })
    and any minute in stretch.from..stretch.to {
      temperature_at(readings, trip, product.allowed_gap, minute) == stretch.warmest
    }
}

// No unbroken stretch ran further ahead, whichever minutes it starts and ends on.
pub spec fn is_unbeaten(
  stretch: Stretch,
  readings: [Reading],
  trip: Trip,
  product: Product,
) -> Bool {
  every from in trip.departed..trip.arrived {
    every to in from + 1..=trip.arrived {
      if is_measured_between(readings, trip, product.allowed_gap, from, to) {
        excess_between(readings, trip, product, from, to)
          <= excess_between(readings, trip, product, stretch.from, stretch.to)
      }
    }
  }
}

pub spec fn is_warm_at(readings: [Reading], trip: Trip, product: Product, minute: Int) -> Bool {
  trip.departed <= minute < trip.arrived
    and is_warm(temperature_at(readings, trip, product.allowed_gap, minute), product)
}

spec fn is_unknown_at(readings: [Reading], trip: Trip, product: Product, minute: Int) -> Bool {
  trip.departed <= minute < trip.arrived
    and temperature_at(readings, trip, product.allowed_gap, minute) is none
}

// The spell is a whole run of warm minutes, and has the figures of those minutes.
pub spec fn is_true_spell(spell: Spell, readings: [Reading], trip: Trip, product: Product) -> Bool {
  is_whole_run = trip.departed <= spell.from < spell.to <= trip.arrived
    and (every minute in spell.from..spell.to { is_warm_at(readings, trip, product, minute) })
    and not is_warm_at(readings, trip, product, spell.from - 1)
    and not is_warm_at(readings, trip, product, spell.to)

  has_its_warmest = (every minute in spell.from..spell.to {
    temperature_at(readings, trip, product.allowed_gap, minute) is some(celsius)
      and celsius <= spell.warmest
  })
    and any minute in spell.from..spell.to {
      temperature_at(readings, trip, product.allowed_gap, minute) == spell.warmest
    }

  extra = loss_between(readings, trip, product, spell.from, spell.to)
    - cost_of(product.range_high, product.aging) * (spell.to - spell.from)

  may_cost_more = is_unknown_at(readings, trip, product, spell.from - 1)
    or is_unknown_at(readings, trip, product, spell.to)
    or every row in product.aging.rows { spell.warmest > row.celsius }

  is_whole_run
    and has_its_warmest
    and spell.extra.units == extra
    and spell.is_partial == may_cost_more
}

// Every warm minute is in one of the spells, and since they're apart, in no other.
pub spec fn are_true_spells(
  spells: [Spell],
  readings: [Reading],
  trip: Trip,
  product: Product,
) -> Bool {
  (every spell in spells { is_true_spell(spell, readings, trip, product) })
    and are_apart(spells)
    and every minute in trip.departed..trip.arrived {
      if is_warm_at(readings, trip, product, minute) {
        any spell in spells { spell.from <= minute < spell.to }
      }
    }
}

pub spec fn cost_in_range(temperature: Celsius?, product: Product) -> Int {
  if is_warm(temperature, product) {
    cost_of(product.range_high, product.aging)
  } else {
    cost_of(temperature, product.aging)
  }
}

// What the trip would have lost had each warm minute been at `range_high`.
pub spec fn loss_in_range(readings: [Reading], trip: Trip, product: Product) -> Int {
  range_list(trip.departed, trip.arrived).sum(
    minute => cost_in_range(temperature_at(readings, trip, product.allowed_gap, minute), product)
  )
}
