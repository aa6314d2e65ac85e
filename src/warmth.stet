// A probe's warm spells, and what they cost beyond the top of the product's range.
//
// The claims of `select_costliest` are promises. The others are steps toward those in
// exposure.stet.
import ./aging { Life }
import ./loss { loss_over, total_loss }
import ./minutes { is_warm }
import ./product { Product }
import ./timeline { Span, are_consecutive, cover, spans_are_in_order }
import ./units { Celsius, Minute }

// A whole, unbroken run of warm minutes.
pub data Spell {
  from: Minute,
  to: Minute,
  warmest: Celsius,
  extra: Life,       // What its minutes lost, less what they'd have lost at `range_high`.
  is_partial: Bool,  // It may have cost more than that.
}

// They're in time order, with at least a minute between them.
pub spec fn are_apart(spells: [Spell]) -> Bool {
  every later in 0..spells.size {
    every earlier in 0..later { spells[earlier].to < spells[later].from }
  }
}

// The spans at `start..end` are warm, and those on either side of them aren't.
spec fn is_warm_run(spans: [Span], product: Product, start: Int, end: Int) -> Bool {
  0 <= start < end <= spans.size
    and (every index in start..end { is_warm(spans[index].celsius, product) })
    and (start == 0 or not is_warm(spans[start - 1].celsius, product))
    and (end == spans.size or not is_warm(spans[end].celsius, product))
}

pub spec fn is_spell_over(
  spell: Spell,
  spans: [Span],
  product: Product,
  start: Int,
  end: Int,
) -> Bool {
  is_warm_run(spans, product, start, end)
    and spell.from == spans[start].from
    and spell.to == spans[end - 1].to
    and (every index in start..end {
      spans[index].celsius is some(celsius) and celsius <= spell.warmest
    })
    and (any index in start..end { spans[index].celsius == spell.warmest })
    and spell.extra.units
      == total_loss(spans[start..end], product.aging)
        - product.aging.rate_at(product.range_high).units * (spell.to - spell.from)
    and spell.is_partial
      == ((start > 0 and spans[start - 1].celsius is none)
        or (end < spans.size and spans[end].celsius is none)
        or spell.warmest > product.aging.warmest())
}

pub spec fn are_spells_over(spells: [Spell], spans: [Span], product: Product) -> Bool {
  are_apart(spells)
    and (every spell in spells {
      any start in 0..spans.size {
        any end in start + 1..=spans.size { is_spell_over(spell, spans, product, start, end) }
      }
    })
    and every span in spans {
      if is_warm(span.celsius, product) {
        any spell in spells { spell.from <= span.from and span.to <= spell.to }
      }
    }
}

pub fn spells_of(spans: [Span], product: Product) -> List<Spell> {
  proved require are_consecutive(spans)

  claim never panics
  claim are_spells_over(result, spans, product)
  claim every spell in result { spell.extra >= 0 }

  runs = warm_runs(spans, product)
  spells = runs.map(run => spell_over(spans, run, product))
  proof spans_are_in_order(spans, spans[0].from, spans[spans.size - 1].to)
  prove every index, run in runs {
    is_spell_over(spells[index], spans, product, run.start, run.end)
  }

  spells
}

// The spans at `start..end`.
data Run { start: Size, end: Size }

fn warm_runs(spans: [Span], product: Product) -> List<Run> {
  claim every run in result { is_warm_run(spans, product, run.start, run.end) }
  claim every later in 0..result.size {
    every earlier in 0..later { result[earlier].end < result[later].start }
  }

  claim every index, span in spans {
    if is_warm(span.celsius, product) {
      any run in result { run.start <= index < run.end }
    }
  }

  var runs = List<Run>(), start = 0
  for index, span in spans {
    // The spans from `start` on begin a run that hasn't ended yet.
    invariant 0 <= start <= index
      and every at in start..index { is_warm(spans[at].celsius, product) }
    invariant if start < index {
      index < spans.size and is_warm(spans[index].celsius, product)
    }

    invariant if 0 < start < spans.size and is_warm(spans[start].celsius, product) {
      not is_warm(spans[start - 1].celsius, product)
    }

    invariant every run in runs {
      run.end <= start and is_warm_run(spans, product, run.start, run.end)
    }

    invariant every later in 0..runs.size {
      every earlier in 0..later { runs[earlier].end < runs[later].start }
    }

    invariant every at in 0..start {
      if is_warm(spans[at].celsius, product) {
        any run in runs { run.start <= at < run.end }
      }
    }

    end = index + 1
    if not is_warm_span(span, product) {
      start = end
    } else if end == spans.size or not is_warm_span(spans[end], product) {
      runs.push(Run { start, end })
      start = end
    }
  }

  runs
}

pub fn is_warm_span(span: Span, product: Product) -> Bool {
  span.celsius is some(celsius) and product.is_warm(celsius)
}

fn spell_over(spans: [Span], run: Run, product: Product) -> Spell {
  proved require are_consecutive(spans) and is_warm_run(spans, product, run.start, run.end)

  claim never panics
  claim is_spell_over(result, spans, product, run.start, run.end)
  claim result.extra >= 0

  own = spans[run.start..run.end]
  (from, to) = (spans[run.start].from, spans[run.end - 1].to)
  warmest = own.filter_map(span => span.celsius).max() else panic("a spell is measured")
  borders_silence = (run.start > 0 and spans[run.start - 1].celsius is none)
    or (run.end < spans.size and spans[run.end].celsius is none)
  proof warmth_costs_no_less(own, product, from, to)

  Spell {
    from,
    to,
    warmest,
    extra: loss_over(own, product.aging) - product.aging.rate_at(product.range_high) * (to - from),
    is_partial: borders_silence or product.is_past_table(warmest),
  }
}

proof fn warmth_costs_no_less(spans: [Span], product: Product, from: Int, to: Int) {
  require cover(spans, from, to), every span in spans { is_warm(span.celsius, product) }

  claim total_loss(spans, product.aging)
    >= product.aging.rate_at(product.range_high).units * (to - from)

  if spans.last() is some(last) and last.celsius is some(celsius) {
    aging.warmer_is_never_slower(product.aging, product.range_high, celsius)
    warmth_costs_no_less(spans[..spans.size - 1], product, from, last.from)
  }
}

// In thousandths of a minute.
pub spec fn total_extra(spells: [Spell]) -> Int { spells.sum(spell => spell.extra.units) }

pub fn extra_of(spells: [Spell]) -> Life {
  claim result.units == total_extra(spells)

  spells.sum(spell => spell.extra)
}

pub data Selection { shown: List<Spell>, others: List<Spell> }

// Shows the spells with the most extra, in time order. Of those that tie, the earlier is chosen.
pub fn select_costliest(spells: [Spell], limit: Size) -> Selection {
  // No spell is dropped or counted twice.
  claim is_permutation(result.others + result.shown, spells)

  claim result.shown.size == min(limit, spells.size)
  claim every index in 1..result.shown.size {
    result.shown[index - 1].from <= result.shown[index].from
  }

  claim every chosen in result.shown {
    every other in result.others {
      chosen.extra > other.extra or (chosen.extra == other.extra and chosen.from <= other.from)
    }
  }

  var others = spells.sorted_by(spell => (spell.extra, -spell.from))
  shown = others.split_off(max(others.size - limit, 0))
  Selection { shown: shown.sorted_by(spell => spell.from), others }
}
