// What the fleet asks of a load of one product.
import ./aging { Life }
import ./units { Celsius, Minutes }

// Its table starts in or below its range. Anything colder than the table takes the first row's
// rate, so one that started higher would charge warm minutes no more than cold ones.
pub data Product {
  name: Text,
  range_low: Celsius,   // The old verdict accepts a mean in this range.
  range_high: Celsius,  // Anything above it is warm.
  freezes_at: Celsius,
  allowed_loss: Life,
  allowed_gap: Minutes,
  hidden_spell_threshold: Life,  // Spells with this much extra are worth listing.
  aging: aging.Table,
} where aging.coldest() <= range_high

pub fn Product.is_warm(self, celsius: Celsius) -> Bool { celsius > @range_high }

pub fn Product.is_frozen(self, celsius: Celsius) -> Bool { celsius <= @freezes_at }

// It's warmer than the aging table goes, so its true rate may be higher than the one it's charged.
pub fn Product.is_past_table(self, celsius: Celsius) -> Bool { celsius > @aging.warmest() }
