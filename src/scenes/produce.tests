// The products that the scenes ship. A name always goes with the same aging table.
import ../aging { Rate }
import ../units { Celsius }

pub type Hours = Decimal(3)

// Every product is allowed a gap of 30 minutes.
pub data Produce {
  name: Text,
  range_low: Celsius = 0,
  range_high: Celsius = 4,
  freezes_at: Celsius = -0.8,
  allowed_hours: Hours = 10,
  hidden_spell_hours: Hours? = none,
  rates: List<(Celsius, Rate)>,
}

pub fn Produce.allowed(self, hours: Hours) -> Produce { Produce { ..self, allowed_hours: hours } }

// These are the berries of fixtures.tests.
pub const berries = Produce {
  name: "berries",
  freezes_at: -1,
  allowed_hours: 5,
  rates: [(0, 1), (10, 3), (20, 9)],
}

// These are the strawberries of the sample.
pub const strawberries = Produce {
  name: "strawberries",
  allowed_hours: 96,
  rates: [(0, 1), (5, 1.8), (10, 3.2), (15, 5.6), (20, 9.5), (30, 20)],
}

pub const bananas = Produce {
  name: "bananas",
  range_low: 12,
  range_high: 14,
  freezes_at: 11,
  rates: [(10, 1), (30, 5)],
}

// A minute at the top of their range costs 2, so a spell's extra is easy to work out.
pub const cherries = Produce { name: "cherries", rates: [(0, 1), (4, 2), (10, 5), (12, 8)] }
