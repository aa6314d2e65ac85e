import ./fixtures { berries, every_half_hour, readings_at, two_hours }
import ./units { Degrees, Reading }
import ./warmth { extra_of }

fn exposure_for(readings: Readings) -> Exposure { exposure_of(readings, two_hours, berries()) }

test "one warm reading costs more than the rest of the trip" {
  exposure = exposure_for(every_half_hour([0, 0, 20, 0, 0]))
  expect exposure.lost == Life(90 * 1 + 30 * 9)
  expect exposure.measured == 120 and exposure.warm == 30 and exposure.warmest == 20
}

test "reading more often doesn't change the loss" {
  burst = readings_at([(0, 10), (1, 10), (2, 10), (3, 10), (30, 10), (60, 10), (90, 10)])
  expect exposure_for(burst).lost == 360
  expect exposure_for(every_half_hour([10, 10, 10, 10, 10])).lost == 360
}

test "frozen minutes are counted apart, and still age" {
  exposure = exposure_for(every_half_hour([0, -0.9, -1, -30, 0]))
  expect exposure.frozen == 60 and exposure.coldest == -30 and exposure.lost == 120
}

test "silent minutes are unknown, and no loss is guessed for them" {
  exposure = exposure_for(readings_at([(0, 10), (10, 10), (50, -5), (120, 10)]))
  expect exposure.measured == 10 and exposure.unknown == 110 and exposure.lost == 30
  expect exposure.longest_silence == 70
  expect exposure.frozen == 0 and exposure.coldest == -5
}

test "a glitch is left out even for a product whose table goes that high" {
  rows = [aging.Row { celsius: 0, rate: 1 }, aging.Row { celsius: 100, rate: 101 }]
  product = Product { ..berries(), allowed_gap: 60, aging: aging.Table(rows) }
  exposure = exposure_of(every_half_hour([90, 85, 90, 85, 90]), two_hours, product)
  expect exposure.lost == Life(120 * 91) and exposure.coldest == 90
}

test "glitches are counted from the departure to the arrival, both included" {
  readings = readings_at([(9, 85), (10, 85), (15, 0), (20, 85), (21, 85)])
  expect exposure_of(readings, Trip { departed: 10, arrived: 20 }, berries()).glitches == 2
}

test "the longest trip at the highest rate doesn't overflow" {
  product = Product {
    ..berries(),
    allowed_gap: 0xffff_ffff,
    aging: aging.Table([aging.Row { celsius: 0, rate: 1_000_000 }]),
  }

  trip = Trip { departed: 0, arrived: 0xffff_ffff }
  expect exposure_of(readings_at([(0, 0)]), trip, product).lost == 4_294_967_295_000_000
}

test "a cold reading at the end of a trip doesn't give back the warm minutes before it" {
  rows = [aging.Row { celsius: 1, rate: 1.16 }, aging.Row { celsius: 20, rate: 9.5 }]
  strawberries = Product { ..berries(), aging: aging.Table(rows) }
  readings = readings_at([(0, 20), (30, 1)])
  lost = [29, 30, 31].map(
    arrived => exposure_of(readings, Trip { departed: 0, arrived }, strawberries).lost
  )
  expect lost == [275.5, 285, 286.16]
}

type Wait = Int where 1 <= it <= 40

// Each step is the wait for a reading, and what's drawn for it. The first wait starts at minute 0.
fn readings_of<T>(steps: [(Wait, T)], celsius_of: fn(T) -> Celsius) -> Readings {
  var readings = List<Reading>(), now = 0
  for (wait, drawn) in steps {
    now += wait
    readings.push(Reading { at: now, celsius: celsius_of(drawn) })
  }

  readings
}

fn half_degrees(count: i8) -> Celsius { Degrees.units(Int(count) * 5) }

// It runs from minute 0 until a minute after the last reading.
fn trip_around(readings: Readings) -> Trip {
  Trip { departed: 0, arrived: (readings.last()?.at else 0) + 1 }
}

test "a trip never ends with less lost than at any reading on the way" (steps: List<(Wait, i8)>) {
  var lost_so_far: Life = 0
  for count in 1..=steps.size {
    readings = readings_of(steps[..count], half_degrees)
    trip = Trip { departed: 0, arrived: readings[count - 1].at }
    lost = exposure_of(readings, trip, berries()).lost
    expect lost >= lost_so_far
    lost_so_far = lost
  }
}

type Steps = List<(Wait, i8)> where 1 <= it.size <= 8

test "a minute more never lowers the loss, unless it makes a silence too long" (
  steps: Steps,
  last_wait: Wait,
) {
  readings = readings_of(steps, half_degrees)
  departed = readings[0].at
  for arrived in departed + 1..readings[readings.size - 1].at + last_wait {
    sooner = exposure_of(readings, Trip { departed, arrived }, berries())
    later = exposure_of(readings, Trip { departed, arrived: arrived + 1 }, berries())
    expect later.lost >= sooner.lost or later.unknown == sooner.unknown + 31
  }
}

test "a reading lasts as long when it's warm as when it's cold" (steps: List<(Wait, Bool)>) {
  readings = readings_of(steps, is_hot => if is_hot { 20 } else { 0 })
  opposites = readings_of(steps, is_hot => if is_hot { 0 } else { 20 })
  trip = trip_around(readings)
  first = exposure_of(readings, trip, berries())
  second = exposure_of(opposites, trip, berries())
  expect first.warm + second.warm == first.measured
  expect first.lost + second.lost == Life(first.measured * (9 + 1))
}

test "the spells add up to the warm time, and to what staying in range would have saved" (
  steps: List<(Wait, i8)>,
) {
  readings = readings_of(steps, half_degrees)
  range_high = berries().range_high
  in_range = readings_of(steps, count => min(half_degrees(count), range_high))
  trip = trip_around(readings)
  exposure = exposure_of(readings, trip, berries())
  expect exposure.spells.sum(spell => spell.to - spell.from) == exposure.warm
  expect extra_of(exposure.spells) == exposure.lost - exposure_of(in_range, trip, berries()).lost
}

fn costliest_of(temperatures: [Celsius]) -> Stretch? {
  trip = Trip { departed: 0, arrived: (temperatures.size - 1) * 30 }
  exposure_of(every_half_hour(temperatures), trip, berries()).costliest
}

test "the costliest stretch is the warm spell, and not the long cold part" {
  expect costliest_of([0, 0, 0, 0, 0, 0, 20, 0, 0, 0, 0, 0, 0])
    == Stretch { from: 180, to: 210, lost: 270, warmest: 20 }
}

test "a long mild spell can cost more than a short hot one" {
  expect costliest_of([0, 20, 0, 0, 0, 0, 0, 0, 15, 15, 15, 0, 0, 0, 0, 0, 0])
    == Stretch { from: 240, to: 330, lost: 540, warmest: 15 }
}

test "a brief dip doesn't end a stretch" {
  expect costliest_of([0, 0, 0, 20, 0, 20, 0, 0, 0])
    == Stretch { from: 90, to: 180, lost: 570, warmest: 20 }
}

test "a steady trip is one stretch, and of two equal spells the earlier is taken" {
  expect costliest_of([2, 2, 2]) == Stretch { from: 0, to: 60, lost: 84, warmest: 2 }
  expect costliest_of([0, 20, 0, 0, 0, 0, 0, 0, 20, 0])?.from == 30
}

test "a stretch never crosses a silence" {
  readings =
    readings_at([(0, 0), (30, 0), (35, 20), (40, 20), (80, 20), (90, 20), (92, 0), (120, 0)])
  expect exposure_for(readings).costliest == Stretch { from: 80, to: 92, lost: 108, warmest: 20 }
  expect exposure_for(readings_at([])).costliest is none
}
