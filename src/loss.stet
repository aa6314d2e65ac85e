// The shelf life that's lost over spans of time, and the stretch of them that cost the most.
import ./aging { Life, Rate }
import ./timeline { Span }
import ./units { Celsius, Minute }

// In thousandths of a minute.
pub spec fn total_loss(spans: [Span], rates: aging.Table) -> Int {
  spans.sum(span => {
    if span.celsius is some(celsius) {
      rates.rate_at(celsius).units * (span.to - span.from)
    } else {
      0
    }
  })
}

pub fn loss_over(spans: [Span], rates: aging.Table) -> Life {
  claim result.units == total_loss(spans, rates)
  claim every count in 0..=spans.size { total_loss(spans[..count], rates) <= result.units }

  var lost: Life = 0
  for span in spans {
    if span.celsius is some(celsius) { lost += rates.rate_at(celsius) * span.minutes() }
  }

  lost
}

pub data Stretch { from: Minute, to: Minute, lost: Life, warmest: Celsius }

// Finds the unbroken run of measured time that lost the most beyond what it would have at the
// `usual` rate. Of runs that tie, it takes the longest, and then the earliest.
pub fn costliest_stretch(spans: [Span], rates: aging.Table, usual: Rate) -> Stretch? {
  best = try costliest_run(spans, rates, usual)
  run = spans[best.start..best.end]
  Stretch {
    from: run[0].from,
    to: run[run.size - 1].to,
    lost: loss_over(run, rates),
    warmest: run.filter_map(span => span.celsius).max() else panic("a run is measured"),
  }
}

// The spans at `start..end`.
data Run { start: Size, end: Size, minutes: Int, excess: Life }

spec fn is_measured(spans: [Span], start: Int, end: Int) -> Bool {
  0 <= start < end <= spans.size and every index in start..end { spans[index].celsius is not none }
}

spec fn excess_of(spans: [Span], rates: aging.Table, usual: Rate) -> Int {
  spans.sum(span => {
    if span.celsius is some(celsius) {
      (rates.rate_at(celsius).units - usual.units) * (span.to - span.from)
    } else {
      0
    }
  })
}

// This is Kadane's algorithm: `current` is the best run that ends at the latest span.
fn costliest_run(spans: [Span], rates: aging.Table, usual: Rate) -> Run? {
  claim if result is some(run) { is_measured(spans, run.start, run.end) }
  claim every start in 0..spans.size {
    every end in start + 1..=spans.size {
      if is_measured(spans, start, end) {
        result is some(run)
          and excess_of(spans[start..end], rates, usual)
            <= excess_of(spans[run.start..run.end], rates, usual)
      }
    }
  }

  var best: Run? = none, current: Run? = none
  for index, span in spans {
    invariant if current is some(run) {
      run.end == index
        and is_measured(spans, run.start, index)
        and run.excess.units == excess_of(spans[run.start..index], rates, usual)
    }

    invariant every start in 0..index {
      if is_measured(spans, start, index) {
        current is some(run) and excess_of(spans[start..index], rates, usual) <= run.excess.units
      }
    }

    invariant if best is some(run) {
      is_measured(spans, run.start, run.end)
        and run.excess.units == excess_of(spans[run.start..run.end], rates, usual)
    }

    invariant every start in 0..index {
      every end in start + 1..=index {
        if is_measured(spans, start, end) {
          best is some(run) and excess_of(spans[start..end], rates, usual) <= run.excess.units
        }
      }
    }

    celsius = span.celsius else {
      current = none
      continue
    }

    var run = Run { start: index, end: index, minutes: 0, excess: 0 }
    if current is some(earlier) and earlier.excess >= 0 { run = earlier }
    run.end = index + 1
    run.minutes += span.minutes()
    run.excess += (rates.rate_at(celsius) - usual) * span.minutes()

    current = run
    if best is not some(leader) or run.beats(leader) { best = run }
  }

  best
}

fn Run.beats(self, other: Run) -> Bool {
  @excess > other.excess or (@excess == other.excess and @minutes > other.minutes)
}
