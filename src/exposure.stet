// Adds up what the produce around one probe went through.
//
// The promises are the claims of `exposure_of` and of the two proofs below it, which speak of the
// readings. The steps that lead to them speak of spans, and are in proofs/.
part proofs/exposure, proofs/spells, proofs/stretch

import ./aging { Life, Rate }
import ./loss {
  Stretch, costliest_stretch, excess_is_loss_less_usual, excess_of, is_best_run, is_measured,
  is_run, loss_over, no_run_exceeds, total_loss,
}
import ./minutes {
  are_true_spells, cost_in_range, cost_of, count_glitches, count_minutes, excess_between,
  has_unknown_minute, is_frozen, is_inside_silence, is_measured_between, is_never_silent, is_real,
  is_real_in_trip, is_true_spell, is_true_stretch, is_unbeaten, is_warm, is_warm_at, loss_between,
  loss_in_range, reading_after, reading_before, temperature_at, trip_loss, usual_rate,
}
import ./product { Product }
import ./timeline {
  Span, Trip, are_consecutive, cover, follow_readings, spans_are_in_order, spans_of,
}
import ./units { Celsius, Minutes, Reading, Readings }
import ./warmth {
  Spell, are_apart, are_spells_over, is_spell_over, is_warm_span, spells_of, total_extra,
}

pub data Exposure {
  lost: Life,  // Unknown minutes add nothing, so with any of those, the true loss is higher.
  measured: Minutes,
  unknown: Minutes,
  warm: Minutes,    // These are among the measured minutes,
  frozen: Minutes,  // and so are these.
  longest_silence: Minutes,
  coldest: Celsius?,
  warmest: Celsius?,
  glitches: Size,               // Those in the trip. The other figures leave them out.
  costliest: Stretch?,          // There's none if nothing was measured.
  spells: Frozen<List<Spell>>,  // There may be very many, so copies of a probe share them.
}

// Each total is what the readings give, with time taken one minute at a time.
pub spec fn Exposure.adds_up(self, readings: Readings, trip: Trip, product: Product) -> Bool {
  gap = product.allowed_gap
  @lost.units == trip_loss(readings, trip, product)
    and @measured == count_minutes(readings, trip, gap, read => read is not none)
    and @unknown == count_minutes(readings, trip, gap, read => read is none)
    and @warm == count_minutes(readings, trip, gap, read => is_warm(read, product))
    and @frozen == count_minutes(readings, trip, gap, read => is_frozen(read, product))
    and @glitches == count_glitches(readings, trip)
}

pub spec fn Exposure.has_its_spells(
  self,
  readings: Readings,
  trip: Trip,
  product: Product,
) -> Bool {
  are_true_spells(@spells, readings, trip, product)
    and @spells.sum(spell => spell.to - spell.from) == @warm
    and total_extra(@spells) == @lost.units - loss_in_range(readings, trip, product)
}

pub fn exposure_of(readings: Readings, trip: Trip, product: Product) -> Exposure {
  claim never panics

  // Every minute is either measured or unknown.
  claim result.measured + result.unknown == trip.arrived - trip.departed

  // The loss and the other totals are those of the trip's minutes.
  claim result.adds_up(readings, trip, product)

  // Unknown minutes are never overlooked, and a silence that's too long always leaves some.
  claim (result.unknown > 0) == has_unknown_minute(readings, trip, product)
  claim if result.unknown == 0 { is_never_silent(readings, trip, product.allowed_gap) }

  // No real reading is overlooked, not even one that stands for no minutes, between two silences.
  claim every reading in readings {
    if is_real_in_trip(reading, trip) {
      result.coldest is some(coldest)
        and result.warmest is some(warmest)
        and coldest <= reading.celsius <= warmest
    }
  }

  // And the coldest and the warmest are real readings from the trip.
  claim every extreme in [result.coldest, result.warmest] {
    extreme is none or any reading in readings {
      is_real_in_trip(reading, trip) and reading.celsius == extreme
    }
  }

  // A glitch is never shown as a temperature.
  claim result.coldest != 85.0 and result.warmest != 85.0 and result.costliest?.warmest != 85.0
  claim every spell in result.spells { spell.warmest != 85.0 }

  // There's a stretch if anything was measured, and none ran further ahead of the probe's average.
  claim (result.costliest is none) == (result.measured == 0)
  claim if result.costliest is some(stretch) {
    is_true_stretch(stretch, readings, trip, product)
      and is_unbeaten(stretch, readings, trip, product)
  }

  // Every warm minute is in exactly one spell, so the spells add up to the warm time. Their extra
  // is what the probe would have saved had each warm minute been at `range_high`.
  claim result.has_its_spells(readings, trip, product)

  // No spell makes up for another.
  claim every spell in result.spells { spell.extra >= 0 }

  spans = spans_of(readings, trip, product.allowed_gap)
  proof totals_by_minute(spans, readings, trip, product)
  temperatures = readings.filter(reading => trip.relies_on(reading)).map(reading => reading.celsius)
  lost = loss_over(spans, product.aging)
  measured = minutes_where(spans, span => span.celsius is not none)
  proof loss_is_at_most(spans, product.aging, aging.highest_rate.units)
  costliest = if measured == 0 {
    none
  } else {
    costliest_stretch(spans, product.aging, average_rate(lost, measured))
  }

  proof if costliest is some(stretch) {
    best_run_is_costliest(stretch, spans, average_rate(lost, measured), readings, trip, product)
  }

  spells = spells_of(spans, product)
  proof spells_by_minute(spells, spans, readings, trip, product)
  proof spells_fill_warm_time(spells, readings, trip, product)
  proof extra_is_the_saving(spells, readings, trip, product)

  Exposure {
    lost,
    measured,
    unknown: minutes_where(spans, span => span.celsius is none),
    warm: minutes_where(spans, span => is_warm_span(span, product)),
    frozen: minutes_where(spans, span => span.celsius is some(read) and product.is_frozen(read)),
    longest_silence: longest_silence(spans),
    coldest: temperatures.min(),
    warmest: temperatures.max(),
    glitches: readings.count(reading => trip.includes(reading) and reading.is_glitch()),
    costliest,
    spells: Frozen.of(spells),
  }
}

// Arriving later never lowers the loss, however cold the rest of the trip is. The exception is when
// the sooner arrival falls inside a silence that goes on too long, since all of that is unknown.
pub proof fn loss_is_never_given_back(
  readings: Readings,
  sooner: Trip,
  later: Trip,
  product: Product,
) {
  require sooner.departed == later.departed and sooner.arrived < later.arrived

  claim if exposure_of(readings, sooner, product) returns first
      and exposure_of(readings, later, product) returns second {
    first.lost <= second.lost
      or is_inside_silence(readings, later, product.allowed_gap, sooner.arrived)
  }

  trip_loss_grows(readings, sooner, later, product)
}

// A warm reading isn't charged for longer than a cold one would be in its place. If two probes have
// real readings at the same times, and just one is warm at each, they share the measured minutes.
pub proof fn warm_and_cold_last_alike(
  readings: Readings,
  opposites: Readings,
  trip: Trip,
  product: Product,
) {
  require are_opposite(readings, opposites, product)

  claim if exposure_of(readings, trip, product) returns first
      and exposure_of(opposites, trip, product) returns second {
    first.warm + second.warm == first.measured
  }

  warm_minutes_are_shared(readings, opposites, trip, product)
}

spec fn are_opposite(readings: [Reading], others: [Reading], product: Product) -> Bool {
  readings.size == others.size and every index, reading in readings {
    reading.at == others[index].at
      and is_real(reading) == is_real(others[index])
      and if is_real(reading) {
        is_warm(reading.celsius, product) != is_warm(others[index].celsius, product)
      }
  }
}

// It's rounded up, so that a short bump still stands out from a long, steady trip.
fn average_rate(lost: Life, measured: Minutes) -> Rate {
  require measured > 0

  Life.units(lost.units.ceil_div(measured))
}

fn minutes_where(spans: [Span], counts: fn(Span) -> Bool) -> Minutes {
  proved require are_consecutive(spans)

  proof minutes_fit(spans, counts)
  spans.sum(span => if counts(span) { Int(span.minutes()) } else { 0 })
}

fn longest_silence(spans: [Span]) -> Minutes {
  spans.filter(span => span.celsius is none).map(span => span.minutes()).max() else 0
}
