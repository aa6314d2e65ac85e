// What the claims measure the code against: the rules for each minute of a trip, stated from the
// readings alone. Nothing here is built, and nothing here knows about spans.
import ./timeline { Trip }
import ./units { Celsius, Reading }

pub spec fn reading_before(readings: [Reading], trip: Trip, minute: Int) -> Reading? {
  readings.last_where(reading => trip.departed <= reading.at <= minute)
}

pub spec fn reading_after(readings: [Reading], trip: Trip, minute: Int) -> Reading? {
  readings.first_where(reading => minute < reading.at <= trip.arrived)
}

// The temperature from `minute` to the next one, or none if it's unknown.
pub spec fn temperature_at(
  readings: [Reading],
  trip: Trip,
  allowed_gap: Int,
  minute: Int,
) -> Celsius? {
  before = reading_before(readings, trip, minute)
  after = reading_after(readings, trip, minute)
  if (after?.at else trip.arrived) - (before?.at else trip.departed) > allowed_gap { return none }

  earlier = before else return after?.celsius
  later = after else return earlier.celsius
  is_later_nearer = later.at - (minute + 1) < minute - earlier.at
  if is_later_nearer and later.celsius > earlier.celsius { later.celsius } else { earlier.celsius }
}
