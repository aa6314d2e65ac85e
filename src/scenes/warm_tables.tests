// Aging tables that start above their product's range, which are refused.
import server/scenarios
import ../dumps { records_every }
import ./produce { Produce, bananas, strawberries }
import ./staging { Counts, Setup, Shipment, Summary, steady_hour }

const leeks = Produce { name: "leeks", rates: [(4.1, 1.4), (20, 5)] }

test "a table in Fahrenheit is refused, and doesn't pass spoiled fruit" with scenarios {
  plums = Produce { name: "plums", allowed_hours: 2, rates: [(32, 1), (50, 3.2), (86, 20)] }
  Setup([Shipment { ..steady_hour("hot", 260), produce: plums }]).expect_refusal(
    "products.csv: the aging table for plums starts at 32.0 C, above its range_high of 4.0 C, on line 2"
  )
}

test "a table that starts above its range is refused, even if no load has that product"
    with scenarios {
  Setup([steady_hour("good", 10)], unshipped: [bananas, leeks]).expect_refusal(
    "products.csv: the aging table for leeks starts at 4.1 C, above its range_high of 4.0 C, on line 4"
  )
}

test "a table may start exactly at range_high" with scenarios {
  shipment = Shipment {
    name: "at-the-edge",
    produce: Produce { name: "peas", allowed_hours: 96, rates: [(10, 3), (4, 1.5)] },
    records: records_every(30, [10, 70, 10]),
  }

  report = """
    at-the-edge (peas): PASS
      Trip: 2025-10-20 04:00 to 2025-10-20 05:00 UTC, 1h00m
      Old verdict: accept, on a mean of 3.0 C
      Shelf life used: 1h53m at probe 1, of 96h00m allowed
      Costliest stretch: 2025-10-20 04:30 to 2025-10-20 05:00 UTC, up to 7.0 C, cost 1h08m in 0h30m
      Probe   Used  Measured  Unknown   Warm  Frozen  Coldest  Warmest
          1  1h53m     1h00m    0h00m  0h30m   0h00m    1.0 C    7.0 C
      Warm spells at probe 1: 1, cost 0h23m extra in 0h30m
        2025-10-20 04:30 to 2025-10-20 05:00 UTC, up to 7.0 C, cost 0h23m extra in 0h30m
    """

  Setup([shipment]).expect_report(0, report, Summary { old_accept: Counts { pass: 1 } })
}

test "a misspelled coldest row is reported, and not the table that it leaves too warm"
    with scenarios {
  aging = "product,celsius,rate\nstrawberies,0.0,1.000\nstrawberries,5.0,1.800\n"
  Setup([steady_hour("good", 10)])
    .with_file("aging.csv", aging)
    .expect_refusal("products.csv: strawberies has an aging table, but isn't listed")
}

test "a mistake in a later product is reported before a table that starts too warm" with scenarios {
  too_warm = Shipment { ..steady_hour("first", 10), produce: leeks }
  backward = Shipment {
    ..steady_hour("second", 10),
    produce: Produce { ..strawberries, range_low: 5 },
  }

  Setup([too_warm, backward])
    .expect_refusal("products.csv: range_low is above range_high, on line 3")
}
