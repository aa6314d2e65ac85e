import ./fixtures { aging_csv, berries, berries_row, mistake_in, products_header }

fn catalog_of(rows: Str) -> Catalog {
  read_products(products_header + rows, read_tables(aging_csv))
}

test "a product is read with its table" {
  expect catalog_of(berries_row).values() == [Frozen.of(berries())]
}

test "columns and rows may come in any order, with spaces and other columns" {
  text = "rate,source,product,celsius\r\n9,lab,berries,20\r\n1, , berries ,0.0\r\n3.000,,berries,10"
  expect read_tables(text) == read_tables(aging_csv)
}

test "spaces around a column's name are ignored too" {
  expect read_tables(aging_csv.replace(",", each(", ", " ,", ",\t"))) == read_tables(aging_csv)
  expect mistake_in(() => read_tables("product,celsius,rate, rate\n"))
    == "two columns have the same name, on line 1"
}

test "a mistake in a table is refused" {
  expect mistake_in(() => read_tables("")) == "there's no column named product"
  expect mistake_in(() => read_tables("product,celsius\n")) == "there's no column named rate"
  expect mistake_in(() => read_tables(aging_csv + "berries,-5,-0.1"))
    == "rate: must be 0 to 1000000, on line 5"
  expect mistake_in(() => read_tables(aging_csv + "berries,5.25,2"))
    == "celsius: must be a number with at most 1 decimal places, on line 5"
  expect mistake_in(() => read_tables(aging_csv + "berries,5"))
    == "a row has a different number of cells than the header, on line 5"
  expect mistake_in(() => read_tables(aging_csv + " ,5,2")) == "product: can't be blank, on line 5"
  expect mistake_in(() => read_tables(aging_csv + "berries,10,3"))
    == "the table for berries has two rows for 10.0 C"
  expect mistake_in(() => read_tables(aging_csv + "berries,30,8"))
    == "the table for berries has a lower rate at 30.0 C than at a colder temperature"
}

test "a mistake in a product is refused" {
  expect mistake_in(() => catalog_of(berries_row + berries_row))
    == "berries is listed twice, on line 3"
  expect mistake_in(() => catalog_of("kale,0,4,-1,5,30")) == "kale has no aging table, on line 2"
  expect mistake_in(() => catalog_of("")) == "berries has an aging table, but isn't listed"
  expect mistake_in(() => catalog_of("berries,4,0,-1,5,30"))
    == "range_low is above range_high, on line 2"
  expect mistake_in(() => catalog_of("berries,0,4,-1,-5,30"))
    == "allowed_loss_hours is negative, on line 2"
  expect mistake_in(() => catalog_of("berries,0,4,-1,1000000000000000,30"))
    == "allowed_loss_hours is too large, on line 2"
  expect mistake_in(() => catalog_of("berries,0,4,-1,5,-30"))
    == "allowed_gap_minutes: must be 0 to 4294967295, on line 2"
}

type Temperatures = List<Celsius> where 1 <= it.size <= 4

test "a table is taken exactly when it has a row at or below range_high" (
  temperatures: Temperatures,
  range_high: Celsius,
) {
  rows = Set.of(temperatures).map(celsius => "berries,{celsius},1\n")
  tables = read_tables("product,celsius,rate\n" + rows.join(""))
  text = "{products_header}berries,{range_high},{range_high},-1,5,30"
  if temperatures.any(celsius => celsius <= range_high) {
    expect read_products(text, tables).size == 1
  } else {
    expect read_products(text, tables) fails Mistake { .. }
  }
}

test "a misspelled coldest row is reported as that, and not as a table that starts too warm" {
  tables = read_tables(aging_csv.replace("berries,0,", "beries,0,"))
  expect read_products(products_header + berries_row, tables) fails Mistake {
    message: "beries has an aging table, but isn't listed",
  }
}

fn threshold_of(allowed_hours: Str, cell: Str) -> Life {
  text = "{products_header.trim()}, hidden_spell_hours\nberries,0,4,-1,{allowed_hours},30,{cell}"
  read_products(text, read_tables(aging_csv)).values()[0].hidden_spell_threshold
}

test "the threshold for hidden spells is given in hours" {
  expect threshold_of("5", "0.5") == 30 and threshold_of("5", " 0.001 ") == 0.06
  expect threshold_of("5", "0") == 0 and threshold_of("5", "100") == 6_000
}

test "a threshold that's missing or blank is exactly a twentieth of the allowed loss" {
  expect catalog_of("berries,0,4,-1,0.001,30").values()[0].hidden_spell_threshold == 0.003
  expect threshold_of("2.001", each("", "  ", `""`)) == 6.003
}

test "a threshold is checked like the allowed loss" {
  cell = each("-0.001", "1000000000000000", "0.0001", "soon")
  mistake = mistake_in(() => catalog_of("berries,0,4,-1,{cell},30")) else ""
  expect mistake.starts_with("allowed_loss_hours")
  expect threshold_of("5", cell) fails Mistake {
    message: mistake.replace("allowed_loss_hours", "hidden_spell_hours"),
  }
}
