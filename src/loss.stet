// The shelf life that's lost over spans of time, and the stretch of them that cost the most.
//
// The claims here are steps toward the promises in exposure.stet.
import ./aging { Life, Rate }
import ./timeline { Span, are_consecutive, cover }
import ./units { Celsius, Minute }

// In thousandths of a minute.
pub spec fn total_loss(spans: [Span], rates: aging.Table) -> Int {
  spans.sum(span => {
    if span.celsius is some(celsius) {
      rates.rate_at(celsius).units * (span.to - span.from)
    } else {
      0
    }
  })
}

pub fn loss_over(spans: [Span], rates: aging.Table) -> Life {
  proved require are_consecutive(spans)

  claim never panics
  claim result.units == total_loss(spans, rates)
  claim every count in 0..=spans.size { total_loss(spans[..count], rates) <= result.units }

  var lost: Life = 0
  for index, span in spans {
    invariant 0
      <= lost.units
      <= aging.highest_rate.units * (if index == 0 { 0 } else { spans[index - 1].to })

    if span.celsius is some(celsius) { lost += rates.rate_at(celsius) * span.minutes() }
  }

  lost
}

pub data Stretch { from: Minute, to: Minute, lost: Life, warmest: Celsius }

// Finds the unbroken run of measured time that lost the most beyond what it would have at the
// `usual` rate. Of runs that tie, it takes the longest, and then the earliest.
pub fn costliest_stretch(spans: [Span], rates: aging.Table, usual: Rate) -> Stretch? {
  proved require are_consecutive(spans)

  claim (result is none) == every span in spans { span.celsius is none }
  claim if result is some(stretch) { is_best_run(stretch, spans, rates, usual) }

  prove every index, span in spans { span.celsius is none or is_measured(spans, index, index + 1) }
  best = try costliest_run(spans, rates, usual)
  run = spans[best.start..best.end]
  proof excess_is_loss_less_usual(run, rates, usual, run[0].from, run[run.size - 1].to)
  stretch = Stretch {
    from: run[0].from,
    to: run[run.size - 1].to,
    lost: loss_over(run, rates),
    warmest: run.filter_map(span => span.celsius).max() else panic("a run is measured"),
  }

  prove is_run(stretch, spans, rates, best.start, best.end)
  stretch
}

// The spans at `start..end`.
data Run { start: Size, end: Size, minutes: Int, excess: Life }

pub spec fn is_measured(spans: [Span], start: Int, end: Int) -> Bool {
  0 <= start < end <= spans.size and every index in start..end { spans[index].celsius is not none }
}

pub spec fn excess_of(spans: [Span], rates: aging.Table, usual: Rate) -> Int {
  spans.sum(span => {
    if span.celsius is some(celsius) {
      (rates.rate_at(celsius).units - usual.units) * (span.to - span.from)
    } else {
      0
    }
  })
}

// The stretch has the times, the loss and the highest temperature of the spans at `start..end`.
pub spec fn is_run(
  stretch: Stretch,
  spans: [Span],
  rates: aging.Table,
  start: Int,
  end: Int,
) -> Bool {
  is_measured(spans, start, end)
    and stretch.from == spans[start].from
    and stretch.to == spans[end - 1].to
    and stretch.lost.units == total_loss(spans[start..end], rates)
    and (every index in start..end {
      spans[index].celsius is some(celsius) and celsius <= stretch.warmest
    })
    and any index in start..end { spans[index].celsius == stretch.warmest }
}

pub spec fn no_run_exceeds(spans: [Span], rates: aging.Table, usual: Rate, bound: Int) -> Bool {
  every start in 0..spans.size {
    every end in start + 1..=spans.size {
      if is_measured(spans, start, end) { excess_of(spans[start..end], rates, usual) <= bound }
    }
  }
}

pub spec fn is_best_run(stretch: Stretch, spans: [Span], rates: aging.Table, usual: Rate) -> Bool {
  no_run_exceeds(
    spans,
    rates,
    usual,
    stretch.lost.units - usual.units * (stretch.to - stretch.from),
  )
    and any start in 0..spans.size {
      any end in start + 1..=spans.size { is_run(stretch, spans, rates, start, end) }
    }
}

pub proof fn excess_is_loss_less_usual(
  run: [Span],
  rates: aging.Table,
  usual: Rate,
  from: Int,
  to: Int,
) {
  require cover(run, from, to), every span in run { span.celsius is not none }

  claim excess_of(run, rates, usual) == total_loss(run, rates) - usual.units * (to - from)

  if run.last() is some(last) {
    excess_is_loss_less_usual(run[..run.size - 1], rates, usual, from, last.from)
  }
}

// This is Kadane's algorithm: `current` is the best run that ends at the latest span.
fn costliest_run(spans: [Span], rates: aging.Table, usual: Rate) -> Run? {
  proved require are_consecutive(spans)

  claim never panics
  claim if result is some(run) { is_measured(spans, run.start, run.end) }
  claim every start in 0..spans.size {
    every end in start + 1..=spans.size {
      if is_measured(spans, start, end) {
        result is some(run)
          and excess_of(spans[start..end], rates, usual)
            <= excess_of(spans[run.start..run.end], rates, usual)
      }
    }
  }

  var best: Run? = none, current: Run? = none
  for index, span in spans {
    invariant if current is some(run) {
      run.end == index
        and is_measured(spans, run.start, index)
        and run.excess.units == excess_of(spans[run.start..index], rates, usual)
    }

    invariant every start in 0..index {
      if is_measured(spans, start, index) {
        current is some(run) and excess_of(spans[start..index], rates, usual) <= run.excess.units
      }
    }

    invariant if best is some(run) {
      is_measured(spans, run.start, run.end)
        and run.excess.units == excess_of(spans[run.start..run.end], rates, usual)
    }

    invariant every start in 0..index {
      every end in start + 1..=index {
        if is_measured(spans, start, end) {
          best is some(run) and excess_of(spans[start..end], rates, usual) <= run.excess.units
        }
      }
    }

    // Nothing overflows, since a run is no longer than the clock has counted.
    invariant if current is some(run) {
      0 <= run.minutes <= spans[index - 1].to
        and run.excess.units.abs() <= aging.highest_rate.units * run.minutes
    }

    celsius = span.celsius else {
      current = none
      continue
    }

    var run = Run { start: index, end: index, minutes: 0, excess: 0 }
    if current is some(earlier) and earlier.excess >= 0 { run = earlier }
    run.end = index + 1
    run.minutes += span.minutes()
    run.excess += (rates.rate_at(celsius) - usual) * span.minutes()

    current = run
    if best is not some(leader) or run.beats(leader) { best = run }
  }

  best
}

fn Run.beats(self, other: Run) -> Bool {
  @excess > other.excess or (@excess == other.excess and @minutes > other.minutes)
}
