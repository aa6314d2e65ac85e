// Reads the list of loads. A trip's times come from here and not from its logger, since a logger
// that started late or died early couldn't tell that it had missed anything.
import csv
import time
import ./catalog { Catalog }
import ./product { Product }
import ./sheet { Mistake, Name, mistake_at, rows_of }
import ./timeline { Trip }
import ./units { Minute }

// Loads share their product, since its table may be long.
pub data Load { name: Text, product: Frozen<Product>, trip: Trip, logger: Text }

data LoadRow { load: Name, product: Name, departed: Text, arrived: Text, logger: Text }
LoadRow is csv.Csv

pub fn read_loads(text: Str, products: Catalog) -> List<Load> {
  var loads = List<Load>(), names = Set<Text>()
  for (line, row) in rows_of<LoadRow>(text) {
    if names.has(row.load) { fail mistake_at(line, "{row.load} is listed twice") }
    names.add(row.load)

    product =
      products.get(row.product) else fail mistake_at(line, "there's no product named {row.product}")
    loads.push(Load { name: row.load, product, trip: trip_of(line, row), logger: row.logger })
  }

  if loads.is_empty() { fail Mistake { message: "it lists no loads" } }
  loads
}

const micros_per_minute = 60_000_000

// Loggers count whole minutes, so a minute that's partly in the trip counts as in it.
fn trip_of(line: Int, row: LoadRow) -> Trip {
  start = moment_of(line, "departed", row.departed)
  end = moment_of(line, "arrived", row.arrived)
  if end <= start {
    fail mistake_at(line, "arrived: must be later than departed")
  }

  departed = Minute.of(start.micros().floor_div(micros_per_minute))
    else fail mistake_at(line, "departed: must be in 1970 or later, when a logger's clock starts")
  Trip { departed, arrived: end.micros().ceil_div(micros_per_minute) }
}

fn moment_of(line: Int, column: Str, cell: Str) -> Moment {
  time.parse(cell)
    else fail mistake_at(line, "{column}: must be a time such as 2027-01-04T06:00:00Z")
}
