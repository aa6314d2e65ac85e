// What the claims measure the code against: the rules for each minute of a trip, stated from the
// readings alone. Nothing here is built, and nothing here knows about spans.
import ./aging
import ./product { Product }
import ./timeline { Trip }
import ./units { Celsius, Reading, Readings }

pub spec fn reading_before(readings: [Reading], trip: Trip, minute: Int) -> Reading? {
  readings.last_where(reading => trip.departed <= reading.at <= minute)
}

pub spec fn reading_after(readings: [Reading], trip: Trip, minute: Int) -> Reading? {
  readings.first_where(reading => minute < reading.at <= trip.arrived)
}

// The temperature from `minute` to the next one, or none if it's unknown.
pub spec fn temperature_at(
  readings: [Reading],
  trip: Trip,
  allowed_gap: Int,
  minute: Int,
) -> Celsius? {
  before = reading_before(readings, trip, minute)
  after = reading_after(readings, trip, minute)
  if (after?.at else trip.arrived) - (before?.at else trip.departed) > allowed_gap { return none }

  earlier = before else return after?.celsius
  later = after else return earlier.celsius
  is_later_nearer = later.at - (minute + 1) < minute - earlier.at
  if is_later_nearer and later.celsius > earlier.celsius { later.celsius } else { earlier.celsius }
}

pub spec fn has_unknown_minute(readings: Readings, trip: Trip, product: Product) -> Bool {
  any minute in trip.departed..trip.arrived {
    temperature_at(readings, trip, product.allowed_gap, minute) is none
  }
}

// The moment is in a silence that's longer than allowed, and isn't the reading that began it.
pub spec fn is_inside_silence(
  readings: [Reading],
  trip: Trip,
  allowed_gap: Int,
  moment: Int,
) -> Bool {
  temperature_at(readings, trip, allowed_gap, moment) is none
    and every reading in readings { reading.at != moment }
}

// How many of the trip's minutes have a temperature that `counts`.
pub spec fn count_minutes(
  readings: [Reading],
  trip: Trip,
  allowed_gap: Int,
  counts: fn(Celsius?) -> Bool,
) -> Int {
  range_list(trip.departed, trip.arrived)
    .count(minute => counts(temperature_at(readings, trip, allowed_gap, minute)))
}

// What one minute costs, in thousandths of a minute.
pub spec fn cost_of(temperature: Celsius?, rates: aging.Table) -> Int {
  if temperature is some(celsius) { rates.rate_at(celsius).units } else { 0 }
}

pub spec fn loss_between(
  readings: [Reading],
  trip: Trip,
  product: Product,
  from: Int,
  to: Int,
) -> Int {
  range_list(from, to).sum(
    minute => cost_of(temperature_at(readings, trip, product.allowed_gap, minute), product.aging)
  )
}

pub spec fn trip_loss(readings: [Reading], trip: Trip, product: Product) -> Int {
  loss_between(readings, trip, product, trip.departed, trip.arrived)
}
