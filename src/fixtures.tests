// What several modules' tests share.
import ./aging { Row }
import ./logger { Dump, MeanVerdict }
import ./manifest { Load }
import ./product { Product }
import ./sheet { Mistake }
import ./timeline { Trip }
import ./units { Celsius, Minute, Reading, Readings }
import ./verdict { Assessment, assess }

// They age at a rate of 1 at 0 degrees, 3 at 10 and 9 at 20, and may lose five hours.
pub fn berries() -> Product {
  Product {
    name: "berries",
    range_low: 0,
    range_high: 4,
    freezes_at: -1,
    allowed_loss: 300,
    allowed_gap: 30,
    hidden_spell_threshold: 15,
    aging: aging.Table([
      Row { celsius: 0, rate: 1 },
      Row { celsius: 10, rate: 3 },
      Row { celsius: 20, rate: 9 },
    ]),
  }
}

pub const two_hours = Trip { departed: 0, arrived: 120 }

pub fn readings_at(pairs: [(Minute, Celsius)]) -> Readings {
  pairs.map(((at, celsius)) => Reading { at, celsius })
}

// The first is at minute 0.
pub fn every_half_hour(temperatures: [Celsius]) -> Readings {
  List.filled_by(temperatures.size, index => Reading {
    at: index * 30,
    celsius: temperatures[index],
  })
}

pub fn load_named(name: Str) -> Load {
  Load { name, product: Frozen.of(berries()), trip: two_hours, logger: "a" }
}

// Assesses a dump of these probes. Its old verdict is the one that's given, whatever they read.
pub fn assessed(
  take probes: List<Readings>,
  product: Product = berries(),
  trip: Trip = two_hours,
  mean: Celsius? = 2,
  is_accepted: Bool = true,
) -> Assessment {
  assess(Dump { probes, mean_verdict: MeanVerdict { mean, is_accepted } }, trip, product)
}

// These describe the same berries as above.
pub const aging_csv = "product,celsius,rate\nberries,0,1\nberries,10,3\nberries,20,9\n"

pub const products_header =
  "product,range_low,range_high,freezes_at,allowed_loss_hours,allowed_gap_minutes\n"

pub const berries_row = "berries,0,4,-1,5,30\n"
pub const loads_header = "load,product,departed,arrived,logger\n"

// Returns the message that `read_sheet` is refused with, if it is.
pub fn mistake_in<T: Owned>(read_sheet: fn() -> T fails Mistake) -> Text? {
  _ = read_sheet() catch mistake { return mistake.message }
  none
}

pub const stray_quote =
  "a cell has a line break and enough commas to be a whole row (is there a stray quote?)"
