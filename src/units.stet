// The quantities that the other modules share. They're all exact, so no verdict hangs on a float.

// Minutes since 1970 in UTC, as far as a logger's clock can count.
pub type Minute = Int where 0 <= it <= 0xffff_ffff

// A length of time.
pub type Minutes = Int where 0 <= it <= 0xffff_ffff

// The range is what a logger can record.
pub type Degrees = Decimal(1)
pub type Celsius = Degrees where -3276.7 <= it <= 3276.7

pub data Reading { at: Minute, celsius: Celsius }

// Some probes record this when they restart. It's an error code, and not a temperature.
const restart_code: Celsius = 85.0

pub fn Reading.is_glitch(self) -> Bool { @celsius == restart_code }

// What one probe read, oldest first.
pub type Readings = List<Reading>
  where every index in 1..it.size { it[index - 1].at < it[index].at }
