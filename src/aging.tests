fn table_of(rows: [(Celsius, Rate)]) -> Table {
  Table(rows.map(((celsius, rate)) => Row { celsius, rate }))
}

test "a rate is read off the line between two rows, and rounded up" {
  aging = table_of([(10, 3), (0, 1), (13, 4)])
  expect aging.rate_at(0) == 1 and aging.rate_at(10) == 3 and aging.rate_at(13) == 4
  expect aging.rate_at(2.5) == 1.5
  expect aging.rate_at(11) == 3.334
}

test "past either end, the nearest row's rate is used" {
  aging = table_of([(0, 1), (10, 3)])
  expect aging.rate_at(-40) == 1 and aging.rate_at(10.1) == 3
  expect aging.warmest() == 10
  expect table_of([(5, 2)]).rate_at(each(-1, 5, 9)) == 2
}

test "the widest table doesn't overflow" {
  expect table_of([(-3276.7, 0), (3276.7, 1_000_000)]).rate_at(0) == 500_000
}

test "a table that makes no sense is refused" {
  expect table_of([]) fails :empty
  expect table_of([(5, 1), (0, 1), (5, 2)]) fails :repeated(5)
  expect table_of([(0, 2), (5, 1)]) fails :falling(5)
}
