// How a probe's warm spells are shown, and how many of them.
import server/scenarios
import ../dumps { records_every }
import ./produce { cherries }
import ./staging { Counts, Setup, Shipment, Summary, cold }

const five_spells = Shipment {
  name: "B",
  produce: cherries,
  departed: "2025-10-17T16:00:00Z",
  minutes: 120,
  records: [
    (0, [60]),
    (10, [0]),
    (20, [41]),
    (30, [0]),
    (40, [80]),
    (45, [0]),
    (50, [0]),
    (60, [100]),
    (65, [120]),
    (70, [40]),
    (75, [0]),
    (80, [0]),
    (90, [80]),
    (100, [0]),
    (110, [0]),
    (120, [0]),
  ],
}

test "the three costliest spells are shown in time order, and the others are summed"
    with scenarios {
  report = """
    B (cherries): PASS
      Trip: 2025-10-17 16:00 to 2025-10-17 18:00 UTC, 2h00m
      Old verdict: accept, on a mean of 3.3 C
      Shelf life used: 4h16m at probe 1, of 10h00m allowed
      Costliest stretch: 2025-10-17 17:00 to 2025-10-17 17:40 UTC, up to 12.0 C, cost 2h10m in 0h40m
      Probe   Used  Measured  Unknown   Warm  Frozen  Coldest  Warmest
          1  4h16m     2h00m    0h00m  0h45m   0h00m    0.0 C   12.0 C
      Warm spells at probe 1: 5, cost 1h26m extra in 0h45m
        2025-10-17 16:00 to 2025-10-17 16:10 UTC, up to 6.0 C, cost 0h10m extra in 0h10m
        2025-10-17 17:00 to 2025-10-17 17:10 UTC, up to 12.0 C, cost 0h45m extra in 0h10m
        2025-10-17 17:30 to 2025-10-17 17:40 UTC, up to 8.0 C, cost 0h20m extra in 0h10m
        Others: 2, cost 0h11m extra in 0h15m
    """

  Setup([five_spells]).expect_report(0, report, Summary {
    old_accept: Counts { pass: 1 },
    hidden: [
      "B (PASS): the mean was 3.3 C, but probe 1 was warm for 0h45m and reached 12.0 C, which cost 1h26m extra",
    ],
  })
}

test "--spells 1 shows the costliest, and extras are rounded only when they're printed"
    with scenarios {
  slight = Shipment {
    name: "C",
    produce: cherries,
    departed: "2025-10-21T02:00:00Z",
    minutes: 60,
    records: [
      (0, [41]),
      (5, [0]),
      (10, [41]),
      (15, [0]),
      (20, [41]),
      (25, [0]),
      (30, [41]),
      (35, [0]),
      (60, [0]),
    ],
  }

  report = """
    B (cherries): PASS
      Trip: 2025-10-17 16:00 to 2025-10-17 18:00 UTC, 2h00m
      Old verdict: accept, on a mean of 3.3 C
      Shelf life used: 4h16m at probe 1, of 10h00m allowed
      Costliest stretch: 2025-10-17 17:00 to 2025-10-17 17:40 UTC, up to 12.0 C, cost 2h10m in 0h40m
      Probe   Used  Measured  Unknown   Warm  Frozen  Coldest  Warmest
          1  4h16m     2h00m    0h00m  0h45m   0h00m    0.0 C   12.0 C
      Warm spells at probe 1: 5, cost 1h26m extra in 0h45m
        2025-10-17 17:00 to 2025-10-17 17:10 UTC, up to 12.0 C, cost 0h45m extra in 0h10m
        Others: 4, cost 0h41m extra in 0h35m

    C (cherries): PASS
      Trip: 2025-10-21 02:00 to 2025-10-21 03:00 UTC, 1h00m
      Old verdict: accept, on a mean of 1.8 C
      Shelf life used: 1h21m at probe 1, of 10h00m allowed
      Costliest stretch: 2025-10-21 02:00 to 2025-10-21 02:35 UTC, up to 4.1 C, cost 0h56m in 0h35m
      Probe   Used  Measured  Unknown   Warm  Frozen  Coldest  Warmest
          1  1h21m     1h00m    0h00m  0h20m   0h00m    0.0 C    4.1 C
      Warm spells at probe 1: 4, cost 0h01m extra in 0h20m
        2025-10-21 02:00 to 2025-10-21 02:05 UTC, up to 4.1 C, cost 0h01m extra in 0h05m
        Others: 3, cost 0h01m extra in 0h15m
    """

  Setup([five_spells, slight]).with_options("--spells 1").expect_report(0, report, Summary {
    old_accept: Counts { pass: 2 },
    hidden: [
      "B (PASS): the mean was 3.3 C, but probe 1 was warm for 0h45m and reached 12.0 C, which cost 1h26m extra",
    ],
  })
}

test "spells beside a silence cost at least their extra, and a last reading makes none"
    with scenarios {
  silent = Shipment {
    name: "D",
    produce: cherries,
    departed: "2025-06-05T15:00:00Z",
    minutes: 120,
    records: [
      (0, [0]),
      (2, [0]),
      (4, [0]),
      (5, [60]),
      (10, [0]),
      (15, [0]),
      (20, [80]),
      (30, [100]),
      (70, [100]),
      (80, [0]),
      (90, [0]),
      (100, [0]),
      (110, [0]),
      (120, [120]),
    ],
  }

  warm_at_arrival = Shipment {
    name: "E",
    produce: cherries,
    departed: "2025-09-04T16:00:00Z",
    minutes: 60,
    records: [(0, [0]), (15, [0]), (30, [0]), (45, [0]), (60, [127])],
  }

  report = """
    D (cherries): REVIEW
      Trip: 2025-06-05 15:00 to 2025-06-05 17:00 UTC, 2h00m
      Old verdict: accept, on a mean of 3.3 C
      Shelf life used: at least 2h40m at probe 1, of 10h00m allowed
      Costliest stretch: 2025-06-05 16:10 to 2025-06-05 16:20 UTC, up to 10.0 C, cost 0h50m in 0h10m
      Probe 1 was silent for 0h40m, and the allowed gap is 0h30m.
      Probe   Used  Measured  Unknown   Warm  Frozen  Coldest  Warmest
          1  2h40m     1h20m    0h40m  0h25m   0h00m    0.0 C   12.0 C
      Warm spells at probe 1: 3, cost at least 0h55m extra in 0h25m
        2025-06-05 15:05 to 2025-06-05 15:10 UTC, up to 6.0 C, cost 0h05m extra in 0h05m
        2025-06-05 15:20 to 2025-06-05 15:30 UTC, up to 8.0 C, cost at least 0h20m extra in 0h10m
        2025-06-05 16:10 to 2025-06-05 16:20 UTC, up to 10.0 C, cost at least 0h30m extra in 0h10m

    E (cherries): REVIEW
      Trip: 2025-09-04 16:00 to 2025-09-04 17:00 UTC, 1h00m
      Old verdict: accept, on a mean of 2.5 C
      Shelf life used: at least 1h00m at probe 1, of 10h00m allowed
      Costliest stretch: 2025-09-04 16:00 to 2025-09-04 17:00 UTC, up to 0.0 C, cost 1h00m in 1h00m
      Probe 1 rose past the aging table's end at 12.0 C.
      Probe   Used  Measured  Unknown   Warm  Frozen  Coldest  Warmest
          1  1h00m     1h00m    0h00m  0h00m   0h00m    0.0 C   12.7 C
    """

  Setup([silent, warm_at_arrival]).expect_report(1, report, Summary {
    old_accept: Counts { review: 2 },
    hidden: [
      "D (REVIEW): the mean was 3.3 C, but probe 1 was warm for 0h25m and reached 12.0 C, which cost at least 0h55m extra",
    ],
  })
}

test "--spells says how many are shown at each probe, and changes no verdict" with scenarios {
  (option, shown, has_others) = each(
    ("", 3, true),
    ("--spells 0", 0, false),
    ("--spells 1", 1, true),
    ("--spells 4", 4, false),
    ("--spells 1000", 4, false),
  )

  records = records_every(15, [0, 60, 0, 60, 0, 60, 0, 60, 0])
  setup = Setup([Shipment { ..cold, name: "choppy", records }]).with_options(option)
  setup.expect_lines(0, [
    "choppy (berries): PASS",
    "  Warm spells at probe 1: 4, cost 0h24m extra in 1h00m",
  ])

  report = setup.run().stdout
  expect report.count("up to 6.0 C, cost 0h06m extra in 0h15m") == shown
  expect report.contains("Others") == has_others
}
