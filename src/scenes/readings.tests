// Which minutes each reading is charged for, and the verdicts that come of that.
import server/scenarios
import ../fixtures { loads_header }
import ./produce { bananas, strawberries }
import ./staging { Counts, Setup, Shipment, Summary, steady_hour }

test "one warm reading is charged until the next reading, and no longer" with scenarios {
  shipment = Shipment {
    name: "one-warm-reading",
    produce: strawberries.allowed(10),
    departed: "2025-09-01T11:00:00Z",
    minutes: 90,
    records: [(0, [10]), (30, [260]), (60, [10]), (90, [10])],
  }

  report = """
    one-warm-reading (strawberries): PASS
      Trip: 2025-09-01 11:00 to 2025-09-01 12:30 UTC, 1h30m
      Old verdict: reject, on a mean of 7.3 C
      Shelf life used: 9h04m at probe 1, of 10h00m allowed
      Costliest stretch: 2025-09-01 11:30 to 2025-09-01 12:00 UTC, up to 26.0 C, cost 7h54m in 0h30m
      Probe   Used  Measured  Unknown   Warm  Frozen  Coldest  Warmest
          1  9h04m     1h30m    0h00m  0h30m   0h00m    1.0 C   26.0 C
      Warm spells at probe 1: 1, cost 7h05m extra in 0h30m
        2025-09-01 11:30 to 2025-09-01 12:00 UTC, up to 26.0 C, cost 7h05m extra in 0h30m
    """

  Setup([shipment]).expect_report(0, report, Summary { old_reject: Counts { pass: 1 } })
}

test "each probe holds its own readings, however unevenly they come" with scenarios {
  shipment = Shipment {
    name: "uneven",
    produce: strawberries.allowed(10),
    departed: "2025-10-21T06:00:00Z",
    minutes: 75,
    records: [(0, [10, 20]), (7, [50, 20]), (30, [100, 0]), (31, [20, 120]), (55, [100, 30])],
  }

  report = """
    uneven (strawberries): PASS
      Trip: 2025-10-21 06:00 to 2025-10-21 07:15 UTC, 1h15m
      Old verdict: reject, on a mean of 4.7 C
      Shelf life used: 2h51m at probe 2, of 10h00m allowed
      Costliest stretch: 2025-10-21 06:31 to 2025-10-21 06:55 UTC, up to 12.0 C, cost 1h40m in 0h24m
      Probe   Used  Measured  Unknown   Warm  Frozen  Coldest  Warmest
          1  2h29m     1h15m    0h00m  0h44m   0h00m    1.0 C   10.0 C
          2  2h51m     1h15m    0h00m  0h24m   0h00m    0.0 C   12.0 C
      Warm spells at probe 1: 2, cost 0h37m extra in 0h44m
        2025-10-21 06:07 to 2025-10-21 06:31 UTC, up to 10.0 C, cost 0h06m extra in 0h24m
        2025-10-21 06:55 to 2025-10-21 07:15 UTC, up to 10.0 C, cost 0h32m extra in 0h20m
      Warm spells at probe 2: 1, cost 1h01m extra in 0h24m
        2025-10-21 06:31 to 2025-10-21 06:55 UTC, up to 12.0 C, cost 1h01m extra in 0h24m
    """

  Setup([shipment]).expect_report(0, report, Summary { old_reject: Counts { pass: 1 } })
}

test "a warm reading at the arrival costs nothing, but can pass the table's end" with scenarios {
  warm = Shipment {
    name: "warm-at-arrival",
    produce: strawberries.allowed(10),
    departed: "2025-10-21T02:00:00Z",
    minutes: 60,
    records: [(0, [10]), (30, [10]), (60, [260])],
  }

  too_warm = Shipment {
    name: "past-the-table",
    produce: strawberries.allowed(10),
    departed: "2025-10-19T11:00:00Z",
    minutes: 60,
    records: [(0, [10]), (30, [10]), (60, [310])],
  }

  report = """
    warm-at-arrival (strawberries): PASS
      Trip: 2025-10-21 02:00 to 2025-10-21 03:00 UTC, 1h00m
      Old verdict: reject, on a mean of 9.3 C
      Shelf life used: 1h10m at probe 1, of 10h00m allowed
      Costliest stretch: 2025-10-21 02:00 to 2025-10-21 03:00 UTC, up to 1.0 C, cost 1h10m in 1h00m
      Probe   Used  Measured  Unknown   Warm  Frozen  Coldest  Warmest
          1  1h10m     1h00m    0h00m  0h00m   0h00m    1.0 C   26.0 C

    past-the-table (strawberries): REVIEW
      Trip: 2025-10-19 11:00 to 2025-10-19 12:00 UTC, 1h00m
      Old verdict: reject, on a mean of 11.0 C
      Shelf life used: at least 1h10m at probe 1, of 10h00m allowed
      Costliest stretch: 2025-10-19 11:00 to 2025-10-19 12:00 UTC, up to 1.0 C, cost 1h10m in 1h00m
      Probe 1 rose past the aging table's end at 30.0 C.
      Probe   Used  Measured  Unknown   Warm  Frozen  Coldest  Warmest
          1  1h10m     1h00m    0h00m  0h00m   0h00m    1.0 C   31.0 C
    """

  Setup([warm, too_warm])
    .expect_report(1, report, Summary { old_reject: Counts { pass: 1, review: 1 } })
}

test "a freezing reading rejects a load, even if it's charged for no minutes" with scenarios {
  on_the_way = Shipment {
    name: "chilled",
    produce: bananas,
    departed: "2025-10-20T21:00:00Z",
    minutes: 60,
    records: [(0, [125]), (20, [110]), (40, [125]), (60, [125])],
  }

  at_arrival = Shipment {
    name: "chilled-at-arrival",
    produce: bananas,
    departed: "2025-10-20T13:00:00Z",
    minutes: 60,
    records: [(0, [125]), (30, [125]), (60, [110])],
  }

  report = """
    chilled (bananas): REJECT
      Trip: 2025-10-20 21:00 to 2025-10-20 22:00 UTC, 1h00m
      Old verdict: accept, on a mean of 12.1 C
      Shelf life used: 1h24m at probe 1, of 10h00m allowed
      Costliest stretch: 2025-10-20 21:00 to 2025-10-20 21:20 UTC, up to 12.5 C, cost 0h30m in 0h20m
      Probe 1 fell to the freezing point of 11.0 C or below.
      Probe   Used  Measured  Unknown   Warm  Frozen  Coldest  Warmest
          1  1h24m     1h00m    0h00m  0h00m   0h20m   11.0 C   12.5 C

    chilled-at-arrival (bananas): REJECT
      Trip: 2025-10-20 13:00 to 2025-10-20 14:00 UTC, 1h00m
      Old verdict: accept, on a mean of 12.0 C
      Shelf life used: 1h30m at probe 1, of 10h00m allowed
      Costliest stretch: 2025-10-20 13:00 to 2025-10-20 14:00 UTC, up to 12.5 C, cost 1h30m in 1h00m
      Probe 1 fell to the freezing point of 11.0 C or below.
      Probe   Used  Measured  Unknown   Warm  Frozen  Coldest  Warmest
          1  1h30m     1h00m    0h00m  0h00m   0h00m   11.0 C   12.5 C
    """

  Setup([on_the_way, at_arrival])
    .expect_report(1, report, Summary { old_accept: Counts { reject: 2 } })
}

test "a trip's first minutes take its first reading, and not one from before it" with scenarios {
  shipment = Shipment {
    name: "warm-outside-the-trip",
    produce: strawberries.allowed(10),
    departed: "2025-10-20T17:00:00Z",
    minutes: 60,
    records: [(-20, [260]), (29, [10]), (45, [50]), (61, [260])],
  }

  report = """
    warm-outside-the-trip (strawberries): PASS
      Trip: 2025-10-20 17:00 to 2025-10-20 18:00 UTC, 1h00m
      Old verdict: reject, on a mean of 14.5 C
      Shelf life used: 1h20m at probe 1, of 10h00m allowed
      Costliest stretch: 2025-10-20 17:45 to 2025-10-20 18:00 UTC, up to 5.0 C, cost 0h27m in 0h15m
      Probe   Used  Measured  Unknown   Warm  Frozen  Coldest  Warmest
          1  1h20m     1h00m    0h00m  0h15m   0h00m    1.0 C    5.0 C
      Warm spells at probe 1: 1, cost 0h03m extra in 0h15m
        2025-10-20 17:45 to 2025-10-20 18:00 UTC, up to 5.0 C, cost 0h03m extra in 0h15m
    """

  Setup([shipment]).expect_report(0, report, Summary { old_reject: Counts { pass: 1 } })
}

test "a reading just before a silence that's too long is charged for no minutes" with scenarios {
  shipment = Shipment {
    name: "warm-then-silent",
    produce: strawberries.allowed(10),
    departed: "2025-09-01T15:00:00Z",
    minutes: 120,
    records: [(0, [10]), (30, [100]), (61, [50]), (90, [100]), (120, [10])],
  }

  report = """
    warm-then-silent (strawberries): REVIEW
      Trip: 2025-09-01 15:00 to 2025-09-01 17:00 UTC, 2h00m
      Old verdict: reject, on a mean of 5.4 C
      Shelf life used: at least 3h03m at probe 1, of 10h00m allowed
      Costliest stretch: 2025-09-01 16:30 to 2025-09-01 17:00 UTC, up to 10.0 C, cost 1h36m in 0h30m
      Probe 1 was silent for 0h31m, and the allowed gap is 0h30m.
      Probe   Used  Measured  Unknown   Warm  Frozen  Coldest  Warmest
          1  3h03m     1h29m    0h31m  0h59m   0h00m    1.0 C   10.0 C
      Warm spells at probe 1: 1, cost at least 0h52m extra in 0h59m
        2025-09-01 16:01 to 2025-09-01 17:00 UTC, up to 10.0 C, cost at least 0h52m extra in 0h59m
    """

  Setup([shipment]).expect_report(1, report, Summary { old_reject: Counts { review: 1 } })
}

test "a load may lose exactly what's allowed, even if that has part of a minute" with scenarios {
  on_the_limit = Shipment { ..steady_hour("on-the-limit", 10), produce: strawberries.allowed(1.16) }
  just_over = Shipment {
    name: "just-over",
    produce: strawberries.allowed(1.16),
    departed: "2025-10-21T23:00:00Z",
    records: [(0, [10]), (30, [10]), (59, [11])],
  }

  report = """
    on-the-limit (strawberries): PASS
      Trip: 2025-10-20 04:00 to 2025-10-20 05:00 UTC, 1h00m
      Old verdict: accept, on a mean of 1.0 C
      Shelf life used: 1h09.6m at probe 1, of 1h09.6m allowed
      Costliest stretch: 2025-10-20 04:00 to 2025-10-20 05:00 UTC, up to 1.0 C, cost 1h10m in 1h00m
      Probe   Used  Measured  Unknown   Warm  Frozen  Coldest  Warmest
          1  1h10m     1h00m    0h00m  0h00m   0h00m    1.0 C    1.0 C

    just-over (strawberries): REJECT
      Trip: 2025-10-21 23:00 to 2025-10-22 00:00 UTC, 1h00m
      Old verdict: accept, on a mean of 1.0 C
      Shelf life used: 1h09.616m at probe 1, of 1h09.6m allowed
      Costliest stretch: 2025-10-21 23:59 to 2025-10-22 00:00 UTC, up to 1.1 C, cost 0h02m in 0h01m
      Probe 1 used more shelf life than is allowed.
      Probe   Used  Measured  Unknown   Warm  Frozen  Coldest  Warmest
          1  1h10m     1h00m    0h00m  0h00m   0h00m    1.0 C    1.1 C
    """

  Setup([on_the_limit, just_over])
    .expect_report(1, report, Summary { old_accept: Counts { pass: 1, reject: 1 } })
}

test "a trip is widened to whole minutes, and takes in the readings at both ends" with scenarios {
  row = "widened,strawberries,2025-10-20T23:00:59+02:00,2025-10-20T17:00:01-05:00,widened.tlog\n"
  shipment = Shipment {
    name: "widened",
    departed: "2025-10-20T21:00:00Z",
    records: [(-1, [100]), (0, [20]), (30, [10]), (60, [10]), (61, [30]), (62, [100])],
  }

  report = """
    widened (strawberries): PASS
      Trip: 2025-10-20 21:00 to 2025-10-20 22:01 UTC, 1h01m
      Old verdict: reject, on a mean of 4.5 C
      Shelf life used: 1h16m at probe 1, of 96h00m allowed
      Costliest stretch: 2025-10-20 21:00 to 2025-10-20 21:30 UTC, up to 2.0 C, cost 0h40m in 0h30m
      Probe   Used  Measured  Unknown   Warm  Frozen  Coldest  Warmest
          1  1h16m     1h01m    0h00m  0h00m   0h00m    1.0 C    3.0 C
    """

  Setup([shipment])
    .with_file("loads.csv", loads_header + row)
    .expect_report(0, report, Summary { old_reject: Counts { pass: 1 } })
}
