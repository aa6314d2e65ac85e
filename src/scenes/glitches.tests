// Readings of exactly 85.0 C, which are written here as 850 tenths.
import server/scenarios
import ../dumps { records_every }
import ./produce { strawberries }
import ./staging { Counts, Setup, Shipment, Summary, berry_trip }

test "a load with one glitch passes, and is told of it" with scenarios {
  shipment = Shipment {
    name: "one-glitch",
    departed: "2025-06-03T16:00:00Z",
    minutes: 120,
    records: records_every(5, List.filled(12, i16(0)) + [850] + List.filled(12, i16(0))),
  }

  report = """
    one-glitch (strawberries): PASS
      Trip: 2025-06-03 16:00 to 2025-06-03 18:00 UTC, 2h00m
      Old verdict: accept, on a mean of 3.4 C
      Shelf life used: 2h00m at probe 1, of 96h00m allowed
      Costliest stretch: 2025-06-03 16:00 to 2025-06-03 18:00 UTC, up to 0.0 C, cost 2h00m in 2h00m
      Probe 1 had 1 glitch, which was left out.
      Probe   Used  Measured  Unknown   Warm  Frozen  Coldest  Warmest
          1  2h00m     2h00m    0h00m  0h00m   0h00m    0.0 C    0.0 C
    """

  Setup([shipment]).expect_report(0, report, Summary { old_accept: Counts { pass: 1 } })
}

test "a glitch inside a spell doesn't end it" with scenarios {
  spell: List<i16> = [100, 100, 100, 100, 100, 850, 100, 100, 100, 100]
  shipment = Shipment {
    name: "inside-a-spell",
    produce: strawberries.allowed(8),
    departed: "2025-09-04T07:00:00Z",
    minutes: 120,
    records: records_every(2, List.filled(20, i16(0)) + spell + List.filled(31, i16(0))),
  }

  report = """
    inside-a-spell (strawberries): PASS
      Trip: 2025-09-04 07:00 to 2025-09-04 09:00 UTC, 2h00m
      Old verdict: accept, on a mean of 2.9 C
      Shelf life used: 2h44m at probe 1, of 8h00m allowed
      Costliest stretch: 2025-09-04 07:40 to 2025-09-04 08:00 UTC, up to 10.0 C, cost 1h04m in 0h20m
      Probe 1 had 1 glitch, which was left out.
      Probe   Used  Measured  Unknown   Warm  Frozen  Coldest  Warmest
          1  2h44m     2h00m    0h00m  0h20m   0h00m    0.0 C   10.0 C
      Warm spells at probe 1: 1, cost 0h32m extra in 0h20m
        2025-09-04 07:40 to 2025-09-04 08:00 UTC, up to 10.0 C, cost 0h32m extra in 0h20m
    """

  Setup([shipment]).expect_report(0, report, Summary {
    old_accept: Counts { pass: 1 },
    hidden: [
      "inside-a-spell (PASS): the mean was 2.9 C, but probe 1 was warm for 0h20m and reached 10.0 C, which cost 0h32m extra",
    ],
  })
}

test "the reading before a glitch carries on, whether a rise or a fall follows" with scenarios {
  before_a_rise = Shipment {
    name: "before-a-rise",
    departed: "2025-10-20T17:00:00Z",
    minutes: 60,
    records: records_every(10, [0, 0, 850, 100, 0, 0, 0]),
  }

  before_a_fall = Shipment {
    name: "before-a-fall",
    departed: "2025-10-20T04:00:00Z",
    minutes: 60,
    records: records_every(10, [0, 0, 100, 850, 0, 0, 0]),
  }

  report = """
    before-a-rise (strawberries): PASS
      Trip: 2025-10-20 17:00 to 2025-10-20 18:00 UTC, 1h00m
      Old verdict: reject, on a mean of 13.6 C
      Shelf life used: 1h22m at probe 1, of 96h00m allowed
      Costliest stretch: 2025-10-20 17:30 to 2025-10-20 17:40 UTC, up to 10.0 C, cost 0h32m in 0h10m
      Probe 1 had 1 glitch, which was left out.
      Probe   Used  Measured  Unknown   Warm  Frozen  Coldest  Warmest
          1  1h22m     1h00m    0h00m  0h10m   0h00m    0.0 C   10.0 C
      Warm spells at probe 1: 1, cost 0h16m extra in 0h10m
        2025-10-20 17:30 to 2025-10-20 17:40 UTC, up to 10.0 C, cost 0h16m extra in 0h10m

    before-a-fall (strawberries): PASS
      Trip: 2025-10-20 04:00 to 2025-10-20 05:00 UTC, 1h00m
      Old verdict: reject, on a mean of 13.6 C
      Shelf life used: 1h44m at probe 1, of 96h00m allowed
      Costliest stretch: 2025-10-20 04:20 to 2025-10-20 04:40 UTC, up to 10.0 C, cost 1h04m in 0h20m
      Probe 1 had 1 glitch, which was left out.
      Probe   Used  Measured  Unknown   Warm  Frozen  Coldest  Warmest
          1  1h44m     1h00m    0h00m  0h20m   0h00m    0.0 C   10.0 C
      Warm spells at probe 1: 1, cost 0h32m extra in 0h20m
        2025-10-20 04:20 to 2025-10-20 04:40 UTC, up to 10.0 C, cost 0h32m extra in 0h20m
    """

  Setup([before_a_rise, before_a_fall])
    .expect_report(0, report, Summary { old_reject: Counts { pass: 2 } })
}

test "glitches at both ends of a trip count, and the first real reading reaches back"
    with scenarios {
  shipment = Shipment {
    name: "at-both-ends",
    departed: "2025-10-18T01:00:00Z",
    minutes: 60,
    records: [
      (-10, [100]),
      (-5, [850]),
      (0, [850]),
      (5, [25]),
      (10, [0]),
      (15, [0]),
      (20, [0]),
      (25, [0]),
      (30, [0]),
      (35, [0]),
      (40, [0]),
      (45, [0]),
      (50, [0]),
      (55, [0]),
      (60, [850]),
      (65, [850]),
    ],
  }

  report = """
    at-both-ends (strawberries): PASS
      Trip: 2025-10-18 01:00 to 2025-10-18 02:00 UTC, 1h00m
      Old verdict: reject, on a mean of 22.0 C
      Shelf life used: 1h04m at probe 1, of 96h00m allowed
      Costliest stretch: 2025-10-18 01:00 to 2025-10-18 01:10 UTC, up to 2.5 C, cost 0h14m in 0h10m
      Probe 1 had 2 glitches, which were left out.
      Probe   Used  Measured  Unknown   Warm  Frozen  Coldest  Warmest
          1  1h04m     1h00m    0h00m  0h00m   0h00m    0.0 C    2.5 C
    """

  Setup([shipment]).expect_report(0, report, Summary { old_reject: Counts { pass: 1 } })
}

test "84.9 C and 85.1 C are real readings" with scenarios {
  just_under = Shipment {
    name: "just-under",
    departed: "2025-10-21T10:00:00Z",
    minutes: 60,
    records: records_every(10, [0, 0, 0, 849, 0, 0, 0]),
  }

  just_over = Shipment {
    name: "just-over",
    departed: "2025-10-20T21:00:00Z",
    minutes: 60,
    records: records_every(10, [0, 850, 0, 851, 0, 0, 0]),
  }

  report = """
    just-under (strawberries): REVIEW
      Trip: 2025-10-21 10:00 to 2025-10-21 11:00 UTC, 1h00m
      Old verdict: reject, on a mean of 12.1 C
      Shelf life used: at least 4h10m at probe 1, of 96h00m allowed
      Costliest stretch: 2025-10-21 10:30 to 2025-10-21 10:40 UTC, up to 84.9 C, cost 3h20m in 0h10m
      Probe 1 rose past the aging table's end at 30.0 C.
      Probe   Used  Measured  Unknown   Warm  Frozen  Coldest  Warmest
          1  4h10m     1h00m    0h00m  0h10m   0h00m    0.0 C   84.9 C
      Warm spells at probe 1: 1, cost at least 3h04m extra in 0h10m
        2025-10-21 10:30 to 2025-10-21 10:40 UTC, up to 84.9 C, cost at least 3h04m extra in 0h10m

    just-over (strawberries): REVIEW
      Trip: 2025-10-20 21:00 to 2025-10-20 22:00 UTC, 1h00m
      Old verdict: reject, on a mean of 24.3 C
      Shelf life used: at least 4h10m at probe 1, of 96h00m allowed
      Costliest stretch: 2025-10-20 21:30 to 2025-10-20 21:40 UTC, up to 85.1 C, cost 3h20m in 0h10m
      Probe 1 rose past the aging table's end at 30.0 C.
      Probe 1 had 1 glitch, which was left out.
      Probe   Used  Measured  Unknown   Warm  Frozen  Coldest  Warmest
          1  4h10m     1h00m    0h00m  0h10m   0h00m    0.0 C   85.1 C
      Warm spells at probe 1: 1, cost at least 3h04m extra in 0h10m
        2025-10-20 21:30 to 2025-10-20 21:40 UTC, up to 85.1 C, cost at least 3h04m extra in 0h10m
    """

  Setup([just_under, just_over])
    .expect_report(1, report, Summary { old_reject: Counts { review: 2 } })
}

test "each probe counts its own glitches, after its other sentences" with scenarios {
  shipment = Shipment {
    name: "three-probes",
    produce: strawberries.allowed(2),
    departed: "2025-10-21T19:00:00Z",
    minutes: 60,
    records: [
      (0, [100, 0, 25]),
      (5, [100, 0, 25]),
      (10, [100, 0, 25]),
      (15, [850, 0, 25]),
      (20, [100, 850, 25]),
      (25, [100, 850, 25]),
      (30, [100, 0, 25]),
      (35, [100, 0, 25]),
      (40, [100, 0, 25]),
      (45, [100, 850, 25]),
      (50, [100, 0, 25]),
      (55, [100, 0, 25]),
      (60, [100, 0, 25]),
    ],
  }

  report = """
    three-probes (strawberries): REJECT
      Trip: 2025-10-21 19:00 to 2025-10-21 20:00 UTC, 1h00m
      Old verdict: reject, on a mean of 12.6 C
      Shelf life used: 3h12m at probe 1, of 2h00m allowed
      Costliest stretch: 2025-10-21 19:00 to 2025-10-21 20:00 UTC, up to 10.0 C, cost 3h12m in 1h00m
      Probe 1 used more shelf life than is allowed.
      Probe 1 had 1 glitch, which was left out.
      Probe 2 had 3 glitches, which were left out.
      Probe   Used  Measured  Unknown   Warm  Frozen  Coldest  Warmest
          1  3h12m     1h00m    0h00m  1h00m   0h00m   10.0 C   10.0 C
          2  1h00m     1h00m    0h00m  0h00m   0h00m    0.0 C    0.0 C
          3  1h24m     1h00m    0h00m  0h00m   0h00m    2.5 C    2.5 C
      Warm spells at probe 1: 1, cost 1h34m extra in 1h00m, which put it over the limit
        2025-10-21 19:00 to 2025-10-21 20:00 UTC, up to 10.0 C, cost 1h34m extra in 1h00m
    """

  Setup([shipment]).expect_report(1, report, Summary { old_reject: Counts { reject: 1 } })
}

test "glitches outside the trip aren't counted, but the old mean takes them in" with scenarios {
  shipment = Shipment {
    name: "outside-the-trip",
    departed: "2025-10-21T19:00:00Z",
    minutes: 60,
    records: [(-1, [850]), (0, [0]), (20, [0]), (40, [0]), (60, [0]), (61, [850])],
  }

  report = """
    outside-the-trip (strawberries): PASS
      Trip: 2025-10-21 19:00 to 2025-10-21 20:00 UTC, 1h00m
      Old verdict: reject, on a mean of 28.3 C
      Shelf life used: 1h00m at probe 1, of 96h00m allowed
      Costliest stretch: 2025-10-21 19:00 to 2025-10-21 20:00 UTC, up to 0.0 C, cost 1h00m in 1h00m
      Probe   Used  Measured  Unknown   Warm  Frozen  Coldest  Warmest
          1  1h00m     1h00m    0h00m  0h00m   0h00m    0.0 C    0.0 C
    """

  Setup([shipment]).expect_report(0, report, Summary { old_reject: Counts { pass: 1 } })
}

test "a probe that's stuck on its error code is silent, and its load is held" with scenarios {
  Setup([berry_trip("stuck", [0, 850, 850, 850, 0])]).expect_lines(1, [
    "stuck (berries): REVIEW",
    "  Probe 1 was silent for 2h00m, and the allowed gap is 0h30m.",
    "  Probe 1 had 3 glitches, which were left out.",
  ])
}

test "one glitch can make a silence too long, and a probe with only glitches has no readings"
    with scenarios {
  shipment = Shipment {
    name: "restarts",
    records: [(0, [10, 850]), (20, [850, 850]), (40, [10, 850]), (60, [10, 850])],
  }

  report = """
    restarts (strawberries): REVIEW
      Trip: 2025-10-20 04:00 to 2025-10-20 05:00 UTC, 1h00m
      Old verdict: reject, on a mean of 53.5 C
      Shelf life used: at least 0h24m at probe 1, of 96h00m allowed
      Costliest stretch: 2025-10-20 04:40 to 2025-10-20 05:00 UTC, up to 1.0 C, cost 0h24m in 0h20m
      Probe 1 was silent for 0h40m, and the allowed gap is 0h30m.
      Probe 1 had 1 glitch, which was left out.
      Probe 2 has no readings from the trip.
      Probe 2 had 4 glitches, which were left out.
      Probe   Used  Measured  Unknown   Warm  Frozen  Coldest  Warmest
          1  0h24m     0h20m    0h40m  0h00m   0h00m    1.0 C    1.0 C
          2  0h00m     0h00m    1h00m  0h00m   0h00m        -        -
    """

  Setup([shipment]).expect_report(1, report, Summary { old_reject: Counts { review: 1 } })
}
