import ./fixtures { berries, every_half_hour, readings_at, two_hours }
import ./timeline { Trip, spans_of }
import ./units { Readings }

// A minute at the top of the berries' range costs 1.8.
fn spells_in(readings: Readings, product: Product = berries()) -> List<Spell> {
  spells_of(spans_of(readings, two_hours, product.allowed_gap), product)
}

test "a spell runs on while it's warm, and one minute in range ends it" {
  readings = readings_at([(0, 10), (10, 20), (20, 5), (30, 4), (31, 4.1), (60, 0), (90, 0)])
  expect spells_in(readings) == [
    Spell { from: 0, to: 30, warmest: 20, extra: 86, is_partial: false },
    Spell { from: 31, to: 60, warmest: 4.1, extra: 0.58, is_partial: false },
  ]
}

test "a silence ends a spell, and those on both sides of it may have cost more" {
  readings = readings_at([(0, 0), (20, 10), (30, 20), (70, 10), (80, 0), (110, 10)])
  expect spells_in(readings) == [
    Spell { from: 20, to: 30, warmest: 10, extra: 12, is_partial: true },
    Spell { from: 70, to: 80, warmest: 10, extra: 12, is_partial: true },
    Spell { from: 110, to: 120, warmest: 10, extra: 12, is_partial: false },
  ]
}

test "a spell that's warmer than the table goes may have cost more" {
  expect spells_in(every_half_hour([20, 0, 20.1, 0, 0])).map(spell => spell.is_partial)
    == [false, true]
}

test "a reading that's charged for no minutes makes no spell" {
  expect spells_in(every_half_hour([0, 0, 0, 0, 25])).is_empty()
  expect spells_in(readings_at([(60, 25)])).is_empty()
  expect spells_in(readings_at([])).is_empty()
}

test "a glitch neither starts a spell nor ends one" {
  readings = readings_at([(10, 0), (20, 85), (30, 10), (40, 85), (50, 10), (60, 0), (90, 0)])
  expect spells_in(readings)
    == [Spell { from: 30, to: 60, warmest: 10, extra: 36, is_partial: false }]
}

test "a range that ends past the table makes spells with no known extra" {
  expect spells_in(every_half_hour([22, 26, 0, 0, 0]), Product { ..berries(), range_high: 25 })
    == [Spell { from: 30, to: 60, warmest: 26, extra: 0, is_partial: true }]
}

test "the longest spell at the highest rate doesn't overflow" {
  rows = [aging.Row { celsius: 4, rate: 0 }, aging.Row { celsius: 5, rate: 1_000_000 }]
  spans = spans_of(readings_at([(0, 5)]), Trip { departed: 0, arrived: 0xffff_ffff }, 0xffff_ffff)
  expect extra_of(spells_of(spans, Product { ..berries(), aging: aging.Table(rows) }))
    == 4_294_967_295_000_000
}

// Each is a minute long, and starts at ten times its position.
fn spells_costing(extras: [Life]) -> List<Spell> {
  List.filled_by(extras.size, index => {
    Spell {
      from: index * 10,
      to: index * 10 + 1,
      warmest: 5,
      extra: extras[index],
      is_partial: false,
    }
  })
}

test "the costliest spells are shown in time order, and of those that tie the earlier" {
  (limit, starts) = each((0, ""), (1, "30"), (2, "10 30"), (3, "0 10 30"), (9, "0 10 20 30"))
  selection = select_costliest(spells_costing([1.001, 1.002, 1.001, 5]), limit)
  expect selection.shown.map(spell => "{spell.from}").join(" ") == starts
  expect selection.others.size == 4 - selection.shown.size
}
