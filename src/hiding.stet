// Which loads hid a warm spell behind a good average. Nothing here changes a verdict.
import ./product { Product }
import ./verdict { Assessment, Probe }
import ./warmth { extra_of, total_extra }

// If a good average hid warm spells that mattered, this is the probe where they cost the most.
pub fn hiding_probe(assessment: Assessment, product: Product) -> Probe? {
  claim (result is not none)
    == (assessment.mean_verdict.is_accepted
      and any probe in assessment.probes { is_hurt_by_warmth(probe, product) })
  claim if result is some(worst) {
    assessment.probes.has(worst)
      and is_hurt_by_warmth(worst, product)
      and every other in assessment.probes {
        not is_hurt_by_warmth(other, product) or outranks_in_extra(worst, other)
      }
  }

  if not assessment.mean_verdict.is_accepted { return none }
  assessment.probes
    .filter(probe => suffered_from_warmth(probe, product))
    .min_by(probe => (-extra_of(probe.exposure.spells), probe.number))
}

fn suffered_from_warmth(probe: Probe, product: Product) -> Bool {
  spells = probe.exposure.spells
  if spells.is_empty() { return false }  // Even a threshold of 0 takes a spell.

  extra_of(spells) >= product.hidden_spell_threshold
    or was_tipped_over(probe, product)
    or spells.any(spell => product.is_past_table(spell.warmest))
}

// It lost more than is allowed, and wouldn't have but for its warm spells.
pub fn was_tipped_over(probe: Probe, product: Product) -> Bool {
  claim result == is_over_by_spells(probe, product)

  lost = probe.exposure.lost
  lost - extra_of(probe.exposure.spells) <= product.allowed_loss < lost
}

spec fn is_hurt_by_warmth(probe: Probe, product: Product) -> Bool {
  spells = probe.exposure.spells
  is_costly = total_extra(spells) >= product.hidden_spell_threshold.units
  is_past_table = any spell in spells {
    every row in product.aging.rows { spell.warmest > row.celsius }
  }

  spells.size > 0 and (is_costly or is_over_by_spells(probe, product) or is_past_table)
}

spec fn is_over_by_spells(probe: Probe, product: Product) -> Bool {
  (lost, allowed) = (probe.exposure.lost.units, product.allowed_loss.units)
  lost > allowed and not (lost - total_extra(probe.exposure.spells) > allowed)
}

spec fn outranks_in_extra(probe: Probe, other: Probe) -> Bool {
  lead = total_extra(probe.exposure.spells) - total_extra(other.exposure.spells)
  lead > 0 or (lead == 0 and probe.number <= other.number)
}
