// The new verdict on a load, which goes by each of its probes and never by their average.
//
// The promises are the claims of the pub functions and proofs. Those of `assess_probe` are steps.
import ./exposure { Exposure, exposure_of, trip_loss_grows }
import ./logger { Dump, MeanVerdict }
import ./minutes {
  has_unknown_minute, is_always_heard, is_never_silent, is_real_in_trip, is_true_stretch,
  is_unbeaten, is_warm, trip_loss,
}
import ./product { Product }
import ./timeline { Trip }
import ./units { Readings }

pub type Verdict = pass | review | reject

// What can be wrong at one probe.
pub data Findings { lost_too_much: Bool, froze: Bool, was_silent: Bool, was_off_table: Bool }

fn Findings.show_harm(self) -> Bool { @lost_too_much or @froze }

// The probe may have lost more than it was charged.
pub fn Findings.leave_doubt(self) -> Bool { @was_silent or @was_off_table }

// Probes are numbered from 1.
pub data Probe { number: Int, exposure: Exposure, findings: Findings }

pub data Assessment { verdict: Verdict, mean_verdict: MeanVerdict, probes: List<Probe> }

// What came of trying to read a load's logger.
pub type Outcome = assessed(Assessment) | unreadable(reason: Text)

pub fn Outcome.verdict(self) -> Verdict {
  match self {
    :assessed(assessment) => assessment.verdict
    :unreadable(_) => :review
  }
}

pub fn assess(dump: Dump, trip: Trip, product: Product) -> Assessment {
  // No dump can stop the run by an overflow or a bad index, and so hold up the loads after it.
  claim never panics

  // A load is rejected exactly when some probe froze or lost more than is allowed.
  claim (result.verdict == :reject)
    == any readings in dump.probes { is_harmed(readings, trip, product) }

  // In a load that passes, no probe was ever silent for longer than is allowed,
  claim if result.verdict == :pass {
    every readings in dump.probes { is_never_silent(readings, trip, product.allowed_gap) }
  }

  // or too warm for the table to say what it lost.
  claim if result.verdict == :pass {
    every readings in dump.probes { is_within_table(readings, trip, product) }
  }

  // Nor is any of its minutes unknown, as they all are for a probe with no readings from the trip.
  claim if result.verdict == :pass {
    every readings in dump.probes { not has_unknown_minute(readings, trip, product) }
  }

  // A load with nothing wrong at any probe passes.
  claim if dump.probes.all(readings => is_sound(readings, trip, product)) {
    result.verdict == :pass
  }

  // Otherwise it's held for review exactly when there's doubt.
  claim if result.verdict != :reject {
    (result.verdict == :review) == any readings in dump.probes {
      has_unknown_minute(readings, trip, product) or not is_within_table(readings, trip, product)
    }
  }

  // Each of the logger's probes is listed under its own number, with its own figures.
  claim result.probes.size == dump.probes.size and result.mean_verdict == dump.mean_verdict
  claim every index, probe in result.probes {
    probe.number == index + 1 and probe.describes(dump.probes[index], trip, product)
  }

  probes = List.filled_by(
    dump.probes.size,
    index => assess_probe(index + 1, dump.probes[index], trip, product),
  )
  Assessment { verdict: verdict_on(probes), mean_verdict: dump.mean_verdict, probes }
}

// A load that would be rejected now can't be made to pass by keeping it on the road.
pub proof fn waiting_never_passes_a_rejected_load(
  dump: Dump,
  sooner: Trip,
  later: Trip,
  product: Product,
) {
  require sooner.departed == later.departed and sooner.arrived < later.arrived

  claim if assess(dump, sooner, product) returns first
      and assess(dump, later, product) returns second {
    if first.verdict == :reject { second.verdict != :pass }
  }

  prove every readings in dump.probes {
    if is_harmed(readings, sooner, product) {
      is_harmed(readings, later, product) or has_unknown_minute(readings, later, product)
    }
  } by {
    trip_loss_grows(readings, sooner, later, product)
  }
}

// The threshold only decides which loads are listed.
pub proof fn threshold_changes_no_verdict(
  dump: Dump,
  trip: Trip,
  product: Product,
  other: Product,
) {
  require identical(other, Product {
    ..product,
    hidden_spell_threshold: other.hidden_spell_threshold,
  })

  claim if assess(dump, trip, product) returns first and assess(dump, trip, other) returns second {
    first.verdict == second.verdict
  }

  prove every readings in dump.probes {
    is_harmed(readings, trip, product) == is_harmed(readings, trip, other)
      and has_unknown_minute(readings, trip, product) == has_unknown_minute(readings, trip, other)
      and is_within_table(readings, trip, product) == is_within_table(readings, trip, other)
  }
}

spec fn is_harmed(readings: Readings, trip: Trip, product: Product) -> Bool {
  trip_loss(readings, trip, product) > product.allowed_loss.units or any reading in readings {
    is_real_in_trip(reading, trip) and reading.celsius <= product.freezes_at
  }
}

spec fn is_within_table(readings: Readings, trip: Trip, product: Product) -> Bool {
  every reading in readings {
    if is_real_in_trip(reading, trip) {
      any row in product.aging.rows { reading.celsius <= row.celsius }
    }
  }
}

spec fn is_sound(readings: Readings, trip: Trip, product: Product) -> Bool {
  not is_harmed(readings, trip, product)
    and is_always_heard(readings, trip, product.allowed_gap)
    and is_within_table(readings, trip, product)
}

spec fn Probe.describes(self, readings: Readings, trip: Trip, product: Product) -> Bool {
  has_warm_reading =
    readings.any(reading => is_real_in_trip(reading, trip) and reading.celsius > product.range_high)
  @exposure.adds_up(readings, trip, product)
    and @exposure.has_its_spells(readings, trip, product)
    and @exposure.measured + @exposure.unknown == trip.arrived - trip.departed
    and is_warm(@exposure.warmest, product) == has_warm_reading
    and @findings.lost_too_much == (trip_loss(readings, trip, product) > product.allowed_loss.units)
    and @findings.was_off_table == (not is_within_table(readings, trip, product))
    and if @exposure.costliest is some(stretch) {
      is_true_stretch(stretch, readings, trip, product)
        and is_unbeaten(stretch, readings, trip, product)
    } else {
      @exposure.measured == 0
    }
}

fn assess_probe(number: Int, readings: Readings, trip: Trip, product: Product) -> Probe {
  claim if is_always_heard(readings, trip, product.allowed_gap) { not result.findings.was_silent }
  claim result.findings.was_silent == has_unknown_minute(readings, trip, product)
  claim result.number == number and result.describes(readings, trip, product)

  exposure = exposure_of(readings, trip, product)
  findings = Findings {
    lost_too_much: exposure.lost > product.allowed_loss,
    froze: exposure.coldest is some(coldest) and product.is_frozen(coldest),
    was_silent: exposure.unknown > 0,
    was_off_table: exposure.warmest is some(warmest) and product.is_past_table(warmest),
  }

  Probe { number, exposure, findings }
}

// Known harm rejects a load whatever else is in doubt, since the doubt could only add to it.
fn verdict_on(probes: [Probe]) -> Verdict {
  if probes.any(probe => probe.findings.show_harm()) { return :reject }
  if probes.any(probe => probe.findings.leave_doubt()) { return :review }
  :pass
}

// The probe that speaks for the load.
pub fn Assessment.most_aged(self) -> Probe {
  claim @probes.has(result) and every other in @probes { result.outranks(other) }

  @probes.min_by(probe => (-probe.exposure.lost, probe.number)) else panic("a logger has a probe")
}

// It lost more than the other, or lost as much and doesn't come after it.
spec fn Probe.outranks(self, other: Probe) -> Bool {
  @exposure.lost > other.exposure.lost
    or (@exposure.lost == other.exposure.lost and @number <= other.number)
}
