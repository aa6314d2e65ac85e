// Reads the fleet's products, and the aging table of each.
import csv
import ./aging { Life, Rate, Row }
import ./product { Product }
import ./sheet { Mistake, Name, mistake_at, rows_of }
import ./units { Celsius, Minutes }

data AgingRow { product: Name, celsius: Celsius, rate: Rate }
AgingRow is csv.Csv

type Hours = Decimal(3)

data ProductRow {
  product: Name,
  range_low: Celsius,
  range_high: Celsius,
  freezes_at: Celsius,
  allowed_loss_hours: Hours,
  allowed_gap_minutes: Minutes,
  hidden_spell_hours: Hours?,
}

ProductRow is csv.Csv

// Both of these are keyed by the product's name.
pub type Tables = Map<Text, aging.Table>
pub type Catalog = Map<Text, Frozen<Product>>

pub fn read_tables(text: Str) -> Tables {
  var rows_by_product = Map<Text, List<Row>>()
  for (_, row) in rows_of<AgingRow>(text) {
    rows_by_product.get_or_insert(row.product, [])
      .push(Row { celsius: row.celsius, rate: row.rate })
  }

  var tables = Tables()
  for name, rows in rows_by_product {
    tables[name] = aging.Table(rows) catch e {
      fail Mistake { message: "the table for {name} {describe(e)}" }
    }
  }

  tables
}

fn describe(problem: aging.BadTable) -> Text {
  match problem {
    :empty => "has no rows"
    :repeated(celsius) => "has two rows for {celsius} C"
    :falling(celsius) => "has a lower rate at {celsius} C than at a colder temperature"
  }
}

// A row of the products that has no mistake of its own, and the table that it names.
data Listing {
  line: Int,
  row: read ProductRow,
  allowed_loss: Life,
  hidden_spell_threshold: Life,
  aging: read aging.Table,
}

pub fn read_products(text: Str, tables: Tables) -> Catalog {
  rows = rows_of<ProductRow>(text, optional: ["hidden_spell_hours"])
  var listings = Map<Str, Listing>()
  for (line, row) in rows {
    if listings.has(row.product) { fail mistake_at(line, "{row.product} is listed twice") }
    listings[row.product] = listing_of(line, row, tables)
  }

  // A misspelled name would otherwise drop a row from a table, and nobody would notice.
  for name, _ in tables {
    if not listings.has(name) {
      fail Mistake { message: "{name} has an aging table, but isn't listed" }
    }
  }

  // A table that starts too warm is refused last, since its coldest row may be the misspelled one.
  var catalog = Catalog()
  for name, listing in listings { catalog[name] = Frozen.of(product_of(listing)) }
  catalog
}

fn listing_of(line: Int, row: ProductRow, tables: Tables) -> Listing {
  claim never panics

  if row.range_low > row.range_high { fail mistake_at(line, "range_low is above range_high") }
  allowed_loss = life_of(line, "allowed_loss_hours", row.allowed_loss_hours)
  hidden_spell_threshold = if row.hidden_spell_hours is some(hours) {
    life_of(line, "hidden_spell_hours", hours)
  } else {
    Life.units(allowed_loss.units / 20)  // This is exact, since 20 divides an hour's 60 minutes.
  }

  aging_table =
    tables.get(row.product) else fail mistake_at(line, "{row.product} has no aging table")
  Listing { line, row, allowed_loss, hidden_spell_threshold, aging: aging_table }
}

fn product_of(listing: Listing) -> Product {
  // A listing that wouldn't make a valid Product is refused as a mistake.
  claim never panics

  row = listing.row
  if listing.aging.coldest() > row.range_high {
    start = "the aging table for {row.product} starts at {listing.aging.coldest()} C"
    fail mistake_at(listing.line, "{start}, above its range_high of {row.range_high} C")
  }

  Product {
    name: row.product,
    range_low: row.range_low,
    range_high: row.range_high,
    freezes_at: row.freezes_at,
    allowed_loss: listing.allowed_loss,
    allowed_gap: row.allowed_gap_minutes,
    hidden_spell_threshold: listing.hidden_spell_threshold,
    aging: listing.aging,
  }
}

fn life_of(line: Int, column: Str, hours: Hours) -> Life {
  if hours < 0 { fail mistake_at(line, "{column} is negative") }
  units = hours.units.checked_mul(60) else fail mistake_at(line, "{column} is too large")
  Life.units(units)
}
