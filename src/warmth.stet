// A probe's warm spells, and what they cost beyond the top of the product's range.
import ./aging { Life }
import ./loss { loss_over }
import ./product { Product }
import ./timeline { Span, are_consecutive }
import ./units { Celsius, Minute }

// A whole, unbroken run of warm minutes.
pub data Spell {
  from: Minute,
  to: Minute,
  warmest: Celsius,
  extra: Life,       // What its minutes lost, less what they'd have lost at `range_high`.
  is_partial: Bool,  // It may have cost more than that.
}

// They're in time order.
pub fn spells_of(spans: [Span], product: Product) -> List<Spell> {
  proved require are_consecutive(spans)

  warm_runs(spans, product).map(run => spell_over(spans, run, product))
}

// The spans at `start..end`.
data Run { start: Size, end: Size }

fn warm_runs(spans: [Span], product: Product) -> List<Run> {
  var runs = List<Run>(), start = 0
  for index, span in spans {
    end = index + 1
    if not is_warm_span(span, product) {
      start = end
    } else if end == spans.size or not is_warm_span(spans[end], product) {
      runs.push(Run { start, end })
      start = end
    }
  }

  runs
}

fn is_warm_span(span: Span, product: Product) -> Bool {
  span.celsius is some(celsius) and product.is_warm(celsius)
}

fn spell_over(spans: [Span], run: Run, product: Product) -> Spell {
  proved require are_consecutive(spans) and run.start < run.end <= spans.size

  own = spans[run.start..run.end]
  (from, to) = (spans[run.start].from, spans[run.end - 1].to)
  warmest = own.filter_map(span => span.celsius).max() else panic("a spell is measured")
  borders_silence = (run.start > 0 and spans[run.start - 1].celsius is none)
    or (run.end < spans.size and spans[run.end].celsius is none)

  Spell {
    from,
    to,
    warmest,
    extra: loss_over(own, product.aging) - product.aging.rate_at(product.range_high) * (to - from),
    is_partial: borders_silence or warmest > product.aging.warmest(),
  }
}

// In thousandths of a minute.
pub spec fn total_extra(spells: [Spell]) -> Int { spells.sum(spell => spell.extra.units) }

pub fn extra_of(spells: [Spell]) -> Life { spells.sum(spell => spell.extra) }

pub data Selection { shown: List<Spell>, others: List<Spell> }

// Shows the spells with the most extra, in time order. Of those that tie, the earlier is chosen.
pub fn select_costliest(spells: [Spell], limit: Size) -> Selection {
  var others = spells.sorted_by(spell => (spell.extra, -spell.from))
  shown = others.split_off(max(others.size - limit, 0))
  Selection { shown: shown.sorted_by(spell => spell.from), others }
}
