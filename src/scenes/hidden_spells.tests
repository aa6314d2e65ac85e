// The list of loads that hid a warm spell behind a good average.
import server/scenarios
import ./produce { Produce, cherries }
import ./staging { Counts, Setup, Shipment, Summary, cold, spoiled }

test "the report ends with the loads that hid a warm spell" with scenarios {
  Setup([spoiled, cold]).expect_lines(1, [
    "Loads that hid a warm spell behind a good average: 1",
    "  spoiled (REJECT): the mean was 4.0 C, but probe 1 was warm for 0h30m and reached 20.0 C, which cost 3h36m extra",
  ])
}

test "a load that passes is listed for a spell at a probe that didn't lose the most"
    with scenarios {
  shipment = Shipment {
    name: "A",
    produce: cherries,
    departed: "2025-10-16T23:00:00Z",
    minutes: 120,
    records: [
      (0, [40, 0]),
      (10, [40, 0]),
      (20, [40, 0]),
      (30, [40, 0]),
      (40, [40, 100]),
      (50, [40, 100]),
      (60, [40, 0]),
      (70, [40, 0]),
      (80, [40, 0]),
      (90, [40, 0]),
      (100, [40, 0]),
      (110, [40, 0]),
      (120, [40, 0]),
    ],
  }

  report = """
    A (cherries): PASS
      Trip: 2025-10-16 23:00 to 2025-10-17 01:00 UTC, 2h00m
      Old verdict: accept, on a mean of 2.8 C
      Shelf life used: 4h00m at probe 1, of 10h00m allowed
      Costliest stretch: 2025-10-16 23:00 to 2025-10-17 01:00 UTC, up to 4.0 C, cost 4h00m in 2h00m
      Probe   Used  Measured  Unknown   Warm  Frozen  Coldest  Warmest
          1  4h00m     2h00m    0h00m  0h00m   0h00m    4.0 C    4.0 C
          2  3h20m     2h00m    0h00m  0h20m   0h00m    0.0 C   10.0 C
      Warm spells at probe 2: 1, cost 1h00m extra in 0h20m
        2025-10-16 23:40 to 2025-10-17 00:00 UTC, up to 10.0 C, cost 1h00m extra in 0h20m
    """

  Setup([shipment]).expect_report(0, report, Summary {
    old_accept: Counts { pass: 1 },
    hidden: [
      "A (PASS): the mean was 2.8 C, but probe 2 was warm for 0h20m and reached 10.0 C, which cost 1h00m extra",
    ],
  })
}

test "a spell that tips a load over its limit lists it, and a trip that's too long doesn't"
    with scenarios {
  too_long = Shipment {
    name: "too-long",
    produce: cherries.allowed(2),
    departed: "2024-12-03T15:00:00Z",
    minutes: 121,
    records: [(0, [0]), (30, [0]), (60, [41]), (61, [0]), (90, [0]), (120, [0])],
  }

  tipped = Shipment {
    name: "tipped",
    produce: cherries.allowed(2),
    departed: "2025-09-05T00:00:00Z",
    minutes: 119,
    records: [(0, [0]), (30, [0]), (60, [41]), (61, [0]), (90, [0]), (119, [0])],
  }

  report = """
    too-long (cherries): REJECT
      Trip: 2024-12-03 15:00 to 2024-12-03 17:01 UTC, 2h01m
      Old verdict: accept, on a mean of 0.7 C
      Shelf life used: 2h03m at probe 1, of 2h00m allowed
      Costliest stretch: 2024-12-03 16:00 to 2024-12-03 16:01 UTC, up to 4.1 C, cost 0h03m in 0h01m
      Probe 1 used more shelf life than is allowed.
      Probe   Used  Measured  Unknown   Warm  Frozen  Coldest  Warmest
          1  2h03m     2h01m    0h00m  0h01m   0h00m    0.0 C    4.1 C
      Warm spells at probe 1: 1, cost 0h01m extra in 0h01m

    tipped (cherries): REJECT
      Trip: 2025-09-05 00:00 to 2025-09-05 01:59 UTC, 1h59m
      Old verdict: accept, on a mean of 0.7 C
      Shelf life used: 2h01m at probe 1, of 2h00m allowed
      Costliest stretch: 2025-09-05 01:00 to 2025-09-05 01:01 UTC, up to 4.1 C, cost 0h03m in 0h01m
      Probe 1 used more shelf life than is allowed.
      Probe   Used  Measured  Unknown   Warm  Frozen  Coldest  Warmest
          1  2h01m     1h59m    0h00m  0h01m   0h00m    0.0 C    4.1 C
      Warm spells at probe 1: 1, cost 0h01m extra in 0h01m, which put it over the limit
    """

  Setup([too_long, tipped]).with_options("--spells 0").expect_report(1, report, Summary {
    old_accept: Counts { reject: 2 },
    hidden: [
      "tipped (REJECT): the mean was 0.7 C, but probe 1 was warm for 0h01m and reached 4.1 C, which cost 0h01m extra",
    ],
  })
}

test "loads are listed from their product's threshold up, with the most extra first"
    with scenarios {
  from_30_minutes = Produce { ..cherries.allowed(20), hidden_spell_hours: 0.5 }

  // This one's threshold is blank, so it's a twentieth of the allowed loss.
  from_60_minutes = Produce { ..cherries.allowed(20), name: "apricots" }

  at_30 = Shipment {
    name: "at-30",
    produce: from_30_minutes,
    departed: "2025-10-20T17:00:00Z",
    minutes: 90,
    records: [(0, [0]), (10, [0]), (20, [100]), (30, [0]), (50, [0]), (70, [0]), (90, [0])],
  }

  under_30 = Shipment {
    name: "under-30",
    produce: from_30_minutes,
    departed: "2025-10-18T01:00:00Z",
    minutes: 90,
    records: [(0, [0]), (10, [0]), (20, [60]), (49, [0]), (50, [0]), (70, [0]), (90, [0])],
  }

  under_60 = Shipment {
    name: "under-60",
    produce: from_60_minutes,
    departed: "2025-10-20T21:00:00Z",
    minutes: 90,
    records: [(0, [0]), (10, [0]), (20, [100]), (39, [0]), (50, [0]), (70, [0]), (90, [0])],
  }

  at_60 = Shipment {
    name: "at-60",
    produce: from_60_minutes,
    departed: "2025-10-20T21:00:00Z",
    minutes: 90,
    records: [(0, [0]), (10, [0]), (20, [100]), (40, [0]), (50, [0]), (70, [0]), (90, [0])],
  }

  also_30 = Shipment {
    name: "also-30",
    produce: from_30_minutes,
    departed: "2025-09-04T20:00:00Z",
    minutes: 90,
    records: [(0, [0]), (10, [0]), (20, [80]), (35, [0]), (50, [0]), (70, [0]), (90, [0])],
  }

  bad_mean = Shipment {
    name: "bad-mean",
    produce: from_30_minutes,
    departed: "2025-10-21T14:00:00Z",
    minutes: 90,
    records: [(0, [40]), (10, [40]), (20, [100]), (45, [40]), (50, [40]), (70, [40]), (90, [40])],
  }

  report = """
    at-30 (cherries): PASS
      Trip: 2025-10-20 17:00 to 2025-10-20 18:30 UTC, 1h30m
      Old verdict: accept, on a mean of 1.4 C
      Shelf life used: 2h10m at probe 1, of 20h00m allowed
      Costliest stretch: 2025-10-20 17:20 to 2025-10-20 17:30 UTC, up to 10.0 C, cost 0h50m in 0h10m
      Probe   Used  Measured  Unknown   Warm  Frozen  Coldest  Warmest
          1  2h10m     1h30m    0h00m  0h10m   0h00m    0.0 C   10.0 C
      Warm spells at probe 1: 1, cost 0h30m extra in 0h10m

    under-30 (cherries): PASS
      Trip: 2025-10-18 01:00 to 2025-10-18 02:30 UTC, 1h30m
      Old verdict: accept, on a mean of 0.9 C
      Shelf life used: 2h28m at probe 1, of 20h00m allowed
      Costliest stretch: 2025-10-18 01:20 to 2025-10-18 01:49 UTC, up to 6.0 C, cost 1h27m in 0h29m
      Probe   Used  Measured  Unknown   Warm  Frozen  Coldest  Warmest
          1  2h28m     1h30m    0h00m  0h29m   0h00m    0.0 C    6.0 C
      Warm spells at probe 1: 1, cost 0h29m extra in 0h29m

    under-60 (apricots): PASS
      Trip: 2025-10-20 21:00 to 2025-10-20 22:30 UTC, 1h30m
      Old verdict: accept, on a mean of 1.4 C
      Shelf life used: 2h46m at probe 1, of 20h00m allowed
      Costliest stretch: 2025-10-20 21:20 to 2025-10-20 21:39 UTC, up to 10.0 C, cost 1h35m in 0h19m
      Probe   Used  Measured  Unknown   Warm  Frozen  Coldest  Warmest
          1  2h46m     1h30m    0h00m  0h19m   0h00m    0.0 C   10.0 C
      Warm spells at probe 1: 1, cost 0h57m extra in 0h19m

    at-60 (apricots): PASS
      Trip: 2025-10-20 21:00 to 2025-10-20 22:30 UTC, 1h30m
      Old verdict: accept, on a mean of 1.4 C
      Shelf life used: 2h50m at probe 1, of 20h00m allowed
      Costliest stretch: 2025-10-20 21:20 to 2025-10-20 21:40 UTC, up to 10.0 C, cost 1h40m in 0h20m
      Probe   Used  Measured  Unknown   Warm  Frozen  Coldest  Warmest
          1  2h50m     1h30m    0h00m  0h20m   0h00m    0.0 C   10.0 C
      Warm spells at probe 1: 1, cost 1h00m extra in 0h20m

    also-30 (cherries): PASS
      Trip: 2025-09-04 20:00 to 2025-09-04 21:30 UTC, 1h30m
      Old verdict: accept, on a mean of 1.1 C
      Shelf life used: 2h15m at probe 1, of 20h00m allowed
      Costliest stretch: 2025-09-04 20:20 to 2025-09-04 20:35 UTC, up to 8.0 C, cost 1h00m in 0h15m
      Probe   Used  Measured  Unknown   Warm  Frozen  Coldest  Warmest
          1  2h15m     1h30m    0h00m  0h15m   0h00m    0.0 C    8.0 C
      Warm spells at probe 1: 1, cost 0h30m extra in 0h15m

    bad-mean (cherries): PASS
      Trip: 2025-10-21 14:00 to 2025-10-21 15:30 UTC, 1h30m
      Old verdict: reject, on a mean of 4.9 C
      Shelf life used: 4h15m at probe 1, of 20h00m allowed
      Costliest stretch: 2025-10-21 14:20 to 2025-10-21 14:45 UTC, up to 10.0 C, cost 2h05m in 0h25m
      Probe   Used  Measured  Unknown   Warm  Frozen  Coldest  Warmest
          1  4h15m     1h30m    0h00m  0h25m   0h00m    4.0 C   10.0 C
      Warm spells at probe 1: 1, cost 1h15m extra in 0h25m
    """

  Setup([at_30, under_30, under_60, at_60, also_30, bad_mean])
    .with_options("--spells 0")
    .expect_report(0, report, Summary {
      old_accept: Counts { pass: 5 },
      old_reject: Counts { pass: 1 },
      hidden: [
        "at-60 (PASS): the mean was 1.4 C, but probe 1 was warm for 0h20m and reached 10.0 C, which cost 1h00m extra",
        "at-30 (PASS): the mean was 1.4 C, but probe 1 was warm for 0h10m and reached 10.0 C, which cost 0h30m extra",
        "also-30 (PASS): the mean was 1.1 C, but probe 1 was warm for 0h15m and reached 8.0 C, which cost 0h30m extra",
      ],
    })
}

test "the list names the probe that qualifies, and not one with more extra that doesn't"
    with scenarios {
  shipment = Shipment {
    name: "F",
    produce: cherries.allowed(40),
    departed: "2025-10-22T03:00:00Z",
    minutes: 60,
    records: [
      (0, [0, 0]),
      (10, [80, 125]),
      (12, [80, 0]),
      (30, [0, 0]),
      (45, [0, 0]),
      (60, [0, 0]),
    ],
  }

  report = """
    F (cherries): REVIEW
      Trip: 2025-10-22 03:00 to 2025-10-22 04:00 UTC, 1h00m
      Old verdict: accept, on a mean of 2.4 C
      Shelf life used: at least 2h00m at probe 1, of 40h00m allowed
      Costliest stretch: 2025-10-22 03:10 to 2025-10-22 03:30 UTC, up to 8.0 C, cost 1h20m in 0h20m
      Probe 2 rose past the aging table's end at 12.0 C.
      Probe   Used  Measured  Unknown   Warm  Frozen  Coldest  Warmest
          1  2h00m     1h00m    0h00m  0h20m   0h00m    0.0 C    8.0 C
          2  1h14m     1h00m    0h00m  0h02m   0h00m    0.0 C   12.5 C
      Warm spells at probe 1: 1, cost 0h40m extra in 0h20m
        2025-10-22 03:10 to 2025-10-22 03:30 UTC, up to 8.0 C, cost 0h40m extra in 0h20m
      Warm spells at probe 2: 1, cost at least 0h12m extra in 0h02m
        2025-10-22 03:10 to 2025-10-22 03:12 UTC, up to 12.5 C, cost at least 0h12m extra in 0h02m
    """

  Setup([shipment]).expect_report(1, report, Summary {
    old_accept: Counts { review: 1 },
    hidden: [
      "F (REVIEW): the mean was 2.4 C, but probe 2 was warm for 0h02m and reached 12.5 C, which cost at least 0h12m extra",
    ],
  })
}
