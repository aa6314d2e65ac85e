// A product's aging table, which says how fast it loses shelf life at each temperature.
import ./units { Celsius }

// Shelf life, in minutes.
pub type Life = Decimal(3)

// The shelf life that's lost in one minute. It can't be negative, so nothing gives life back. The
// upper limit is what lets the longest trip's loss fit in a Life.
pub type Rate = Life where 0 <= it <= highest_rate
pub const highest_rate: Life = 1_000_000

pub data Row { celsius: Celsius, rate: Rate }

pub type Table { pub readonly rows: List<Row> }
  claim @rows.size > 0
  claim every warmer in 0..@rows.size {
    every colder in 0..warmer {
      @rows[colder].celsius < @rows[warmer].celsius and @rows[colder].rate <= @rows[warmer].rate
    }
  }

pub type BadTable = empty | repeated(Celsius) | falling(Celsius)

// The rows may come in any order.
pub fn Table.new(take rows: List<Row>) -> Table {
  claim if succeeds { is_permutation(result.rows, old rows) }

  if rows.is_empty() { fail BadTable.empty }
  rows.sort_by(row => row.celsius)
  for index in 1..rows.size {
    row = rows[index]
    if row.celsius <= rows[index - 1].celsius { fail BadTable.repeated(row.celsius) }
    if row.rate < rows[index - 1].rate { fail BadTable.falling(row.celsius) }
  }

  Table { rows }
}

pub fn Table.coldest(self) -> Celsius {
  claim any row in @rows { row.celsius == result }
  claim every row in @rows { result <= row.celsius }

  @rows[0].celsius
}

pub fn Table.warmest(self) -> Celsius { @rows[@rows.size - 1].celsius }

// Past either end of the table, this is the nearest row's rate. That's too high for a colder
// reading and too low for a warmer one, so a caller has to treat a warmer one with suspicion.
pub fn Table.rate_at(self, celsius: Celsius) -> Rate {
  claim every row in @rows {
    if row.celsius == celsius { result == row.rate }
  }

  claim every row in @rows {
    if row.celsius <= celsius { row.rate <= result }
  }

  claim every row in @rows {
    if row.celsius >= celsius { row.rate >= result }
  }

  // Between two rows, it's the lowest rate that isn't below the straight line that joins them.
  claim every index in 1..@rows.size {
    (colder, warmer) = (@rows[index - 1], @rows[index])
    width = warmer.celsius.units - colder.celsius.units
    weighted = colder.rate.units * (warmer.celsius.units - celsius.units)
      + warmer.rate.units * (celsius.units - colder.celsius.units)
    if colder.celsius <= celsius <= warmer.celsius {
      (result.units - 1) * width < weighted <= result.units * width
    }
  }

  // Past either end, it's the nearest row's.
  claim if celsius <= @rows[0].celsius { result == @rows[0].rate }
  claim if celsius >= @rows[@rows.size - 1].celsius { result == @rows[@rows.size - 1].rate }

  index = @rows.find_where(row => row.celsius >= celsius) else return @rows[@rows.size - 1].rate
  if index == 0 { @rows[0].rate } else { rate_between(@rows[index - 1], @rows[index], celsius) }
}

// Follows the straight line between two rows, and rounds up.
fn rate_between(colder: Row, warmer: Row, celsius: Celsius) -> Rate {
  require colder.celsius < celsius <= warmer.celsius and colder.rate <= warmer.rate

  rise = (warmer.rate - colder.rate).units * (celsius - colder.celsius).units
  colder.rate + Life.units(rise.ceil_div((warmer.celsius - colder.celsius).units))
}

// Warmth never helps: produce ages at least as fast at a warmer temperature.
pub proof fn warmer_is_never_slower(aging: Table, colder: Celsius, warmer: Celsius) {
  require colder <= warmer

  claim aging.rate_at(colder) <= aging.rate_at(warmer)
}
