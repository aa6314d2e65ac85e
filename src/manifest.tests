import tasks
import ./aging
import ./fixtures {
  aging_csv, berries, berries_row, loads_header, mistake_in, products_header, two_hours,
}
import ./units { Degrees }

fn loads_of(rows: Str) -> List<Load> {
  products = catalog.read_products(products_header + berries_row, catalog.read_tables(aging_csv))
  read_loads(loads_header + rows, products)
}

fn trip_between(departed: Str, arrived: Str) -> Trip {
  loads_of("A,berries,{departed},{arrived},a.tlog")[0].trip
}

const row = "A,berries,1970-01-01T00:00:00Z,1970-01-01T02:00:00Z,a.tlog\n"

test "a load is read with its product" {
  expect loads_of(row)
    == [Load { name: "A", product: Frozen.of(berries()), trip: two_hours, logger: "a.tlog" }]
}

test "a trip may cross time zones" {
  expect trip_between("1970-01-01T01:00:00+01:00", "1969-12-31T21:00:00-05:00") == two_hours
}

test "a minute that's partly in the trip counts" {
  expect trip_between("1970-01-01T00:00:59Z", "1970-01-01T01:59:01Z") == two_hours
}

test "the longest trip fits a logger's clock" {
  expect trip_between("1970-01-01T00:00:00Z", "9999-12-31T23:59:59Z").minutes() == 4_223_371_680
}

test "a mistake in a load is refused" {
  expect mistake_in(() => loads_of("")) == "it lists no loads"
  expect mistake_in(() => loads_of(row + row)) == "A is listed twice, on line 3"
  expect mistake_in(() => loads_of(row.replace("berries", "kale")))
    == "there's no product named kale, on line 2"
  expect mistake_in(() => loads_of(row.replace("T02", "T00")))
    == "arrived: must be later than departed, on line 2"
  expect mistake_in(() => loads_of(row.replace("Z", "")))
    == "departed: must be a time such as 2027-01-04T06:00:00Z, on line 2"
  expect mistake_in(() => loads_of(row.replace("1970", "1969")))
    == "departed: must be in 1970 or later, when a logger's clock starts, on line 2"
}

test "a large fleet doesn't need a copy of a fine table for each load" {
  // There's a row for every tenth of a degree from -30 to 50.
  rows = List.filled_by(801, index => aging.Row { celsius: Degrees.units(index - 300), rate: 1 })
  product = Frozen.of(Product { ..berries(), aging: aging.Table(rows) })
  products = Map.of([product], each => (each.name, each))
  text = loads_header + List.filled_by(2_000, index => "{index}{row}").join("")

  limits = tasks.Limits { memory: 8 << 20 }
  expect tasks.isolated(limits, () => read_loads(text, products).size) == 2_000
}

type ProductCount = Int where 1 <= it <= 3
type RowCount = Int where 1 <= it <= 600
type LoadCount = Int where 1 <= it <= 600

test "reading the sheets takes memory in proportion to their size" (
  product_count: ProductCount,
  row_count: RowCount,
  load_count: LoadCount,
) {
  var tables = Text("product,celsius,rate\n")
  var products = Text(products_header)
  var loads = Text(loads_header)
  for product in 0..product_count {
    products.add(berries_row.replace("berries", "kind{product}"))
    for celsius in 0..row_count { tables.add("kind{product},{celsius},1\n") }
  }

  for load in 0..load_count {
    loads.add("{load}{row.replace("berries", "kind{load % product_count}")}")
  }

  memory = (256 << 10) + 30 * (tables.size + products.size + loads.size)
  count = tasks.isolated(limits: tasks.Limits { memory }, () => {
    read_loads(loads, catalog.read_products(products, catalog.read_tables(tables))).size
  })

  expect count == load_count
}
