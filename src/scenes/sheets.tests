// Reading the three CSV files: their columns, their mistakes, and which mistake is reported.
import server/scenarios
import ../fixtures { loads_header, products_header, stray_quote }
import ./produce { bananas, strawberries }
import ./staging { Counts, Setup, Shipment, Summary, cold, steady_hour, usual_arguments }

const good = steady_hour("good", 10)
const also_good = steady_hour("also-good", 20)

const report_on_good = """
  good (strawberries): PASS
    Trip: 2025-10-20 04:00 to 2025-10-20 05:00 UTC, 1h00m
    Old verdict: accept, on a mean of 1.0 C
    Shelf life used: 1h10m at probe 1, of 96h00m allowed
    Costliest stretch: 2025-10-20 04:00 to 2025-10-20 05:00 UTC, up to 1.0 C, cost 1h10m in 1h00m
    Probe   Used  Measured  Unknown   Warm  Frozen  Coldest  Warmest
        1  1h10m     1h00m    0h00m  0h00m   0h00m    1.0 C    1.0 C
  """

// ## Mistakes

test "a mistake in any sheet stops the run before it prints a verdict" with scenarios {
  (file, column) =
    each(("aging.csv", "product"), ("products.csv", "product"), ("loads.csv", "load"))
  Setup([cold]).with_file(file, "what\n").expect_refusal("{file}: there's no column named {column}")
}

test "a list with no loads is refused, since blank lines aren't loads" with scenarios {
  text = each(loads_header.trim(), loads_header, "{loads_header}\n\n", "{loads_header}\r\n")
  name = each("loads.csv", "./loads.csv")
  Setup([cold])
    .with_file("loads.csv", text)
    .with_arguments(usual_arguments.replace("loads.csv", name))
    .expect_refusal("{name}: it lists no loads")
}

test "any other mistake in a sheet is reported before a list with no loads" with scenarios {
  (file, text, mistake) = each(
    ("aging.csv", "what\n", "there's no column named product"),
    ("products.csv", products_header, "strawberries has an aging table, but isn't listed"),
    ("loads.csv", "load,product\n", "there's no column named departed"),
  )

  Setup([], unshipped: [strawberries]).with_file(file, text).expect_refusal("{file}: {mistake}")
}

test "a threshold that isn't a number stops the run" with scenarios {
  products = "{products_header.trim()},hidden_spell_hours\nberries,0.0,4.0,-0.8,20.000,30,soon\n"
  result = Setup([cold]).with_file("products.csv", products).run()
  expect result.exit_code == 2 and result.stdout == ""
  expect result.stderr.starts_with("shelf-life: products.csv: hidden_spell_hours: ")
}

test "a mistake's line counts blank lines, and a header of two lines" with scenarios {
  trip = "2025-10-20T04:00:00Z,2025-10-20T05:00:00Z"
  loads = """

    {loads_header.trim()},"dock
    note",note,note
    good,strawberries,{trip},good.tlog,a,b,c

    also-good,kale,{trip},also-good.tlog,a,b,c

    """

  Setup([good, also_good])
    .with_file("loads.csv", loads.replace("\n", "\r\n"))
    .expect_refusal("loads.csv: there's no product named kale, on line 6")
}

// ## Columns

test "unused columns may have the same name, in all three files" with scenarios {
  products = "{products_header.trim()}, , \nstrawberries,0.0,4.0,-0.8,96.000,30,a,b\n"
  aging = "product,celsius,rate,source, source\nstrawberries,0,1,a,b\nstrawberries,5,1.8,a,b\n"
  Setup([Shipment { ..good, more_cells: ",a,b" }], more_columns: each(",note,note", ", , "))
    .with_file("products.csv", products)
    .with_file("aging.csv", aging)
    .expect_report(0, report_on_good, Summary { old_accept: Counts { pass: 1 } })
}

test "a used column that's there twice is refused, even an optional one" with scenarios {
  header = "{products_header.trim()},hidden_spell_hours, hidden_spell_hours"
  Setup([good])
    .with_file("products.csv", "{header}\nstrawberries,0.0,4.0,-0.8,96.000,30,1,2\n")
    .expect_refusal("products.csv: two columns have the same name, on line 1")
}

// ## Stray quotes

test "two ditto marks are refused, and don't make a frozen load vanish" with scenarios {
  shipments = [
    Shipment { ..good, more_cells: ",dock 4" },
    Shipment { ..also_good, more_cells: `,"` },
    Shipment { ..steady_hour("chilled", 105), produce: bananas, more_cells: `,"` },
  ]

  Setup(shipments, more_columns: ",notes").expect_refusal("loads.csv: {stray_quote}, on line 3")
}

test "ditto marks in three columns are refused" with scenarios {
  shipments = [
    Shipment { ..good, more_cells: ",4,day shift,none" },
    Shipment { ..also_good, more_cells: `,",","` },
    Shipment { ..steady_hour("third", 30), more_cells: `,",","` },
  ]

  Setup(shipments, more_columns: ",dock,driver,notes")
    .expect_refusal("loads.csv: {stray_quote}, on line 3")
}

test "two ditto marks are refused in a table too" with scenarios {
  aging = """
    source,product,celsius,rate
    handbook,strawberries,0.0,1.000
    ",strawberries,5.0,1.800
    ",strawberries,10.0,3.200
    ,strawberries,30.0,20.000
    """

  Setup([good]).with_file("aging.csv", aging).expect_refusal("aging.csv: {stray_quote}, on line 3")
}

test "two ditto marks are refused in the products too" with scenarios {
  products = """
    {products_header.trim()},notes
    strawberries,0.0,4.0,-0.8,10.000,30,"
    bananas,12.0,14.0,11.0,10.000,30,"

    """

  Setup([good], unshipped: [bananas])
    .with_file("products.csv", products)
    .expect_refusal("products.csv: {stray_quote}, on line 2")
}

test "a note may have several lines, or many commas" with scenarios {
  shipments = [
    Shipment { ..good, more_cells: ",\"Dock 4, gate B, bay 2\nRing first, then wait, please\"" },
    Shipment { ..also_good, more_cells: `,"Pallets 1, 2, 3, 4, 5, 6, 7"` },
  ]

  report = """
    {report_on_good}

    also-good (strawberries): PASS
      Trip: 2025-10-20 04:00 to 2025-10-20 05:00 UTC, 1h00m
      Old verdict: accept, on a mean of 2.0 C
      Shelf life used: 1h20m at probe 1, of 96h00m allowed
      Costliest stretch: 2025-10-20 04:00 to 2025-10-20 05:00 UTC, up to 2.0 C, cost 1h20m in 1h00m
      Probe   Used  Measured  Unknown   Warm  Frozen  Coldest  Warmest
          1  1h20m     1h00m    0h00m  0h00m   0h00m    2.0 C    2.0 C
    """

  Setup(shipments, unshipped: [bananas], more_columns: ",notes")
    .expect_report(0, report, Summary { old_accept: Counts { pass: 2 } })
}
