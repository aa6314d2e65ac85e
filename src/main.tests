// These tests run the real main, and the real C module, on a simulated machine.
import time
import server/scenarios { CommandResult, run_command, start_command, write_file }
import ./dumps { dump_of, records_every }
import ./fixtures { aging_csv, berries_row, loads_header, products_header }

const arguments = "loads.csv --products products.csv --aging aging.csv --loggers dumps"

fn half_hourly_dump(tenths: [i16]) -> List<u8> {
  dump_of(1, List.filled_by(tenths.size, index => (index * 30, List.filled(1, tenths[index]))))
}

// Each load is a two-hour trip of berries, and is named after its logger.
fn with_loads(loggers: [Str], scene: fn()) {
  rows = loggers.map(name => "L-{name},berries,1970-01-01T00:00:00Z,1970-01-01T02:00:00Z,{name}\n")
  scenarios.run(main, autostart: false, () => {
    write_file("aging.csv", aging_csv)
    write_file("products.csv", products_header + berries_row)
    write_file("loads.csv", loads_header + rows.join(""))
    write_file("dumps/cold", half_hourly_dump([0, 0, 0, 0, 0]))
    write_file("dumps/cool", half_hourly_dump([20, 20, 20, 20, 20]))
    write_file("dumps/spell", half_hourly_dump([0, 0, 200, 0, 0]))
    write_file("dumps/died", half_hourly_dump([0, 0, 0]))
    write_file("dumps/torn", half_hourly_dump([0, 0, 0, 0, 0])[..20])
    write_file("outside", half_hourly_dump([0, 0, 0, 0, 0]))
    scene()
  })
}

fn expect_lines(result: CommandResult, exit_code: Int, lines: [Str]) {
  expect result.exit_code == exit_code and result.stderr == ""
  for line in lines { expect result.stdout.lines().has(line) }
}

test "the exit code is 0 only if every load passes" with scenarios {
  (logger, heading, exit_code) = each(
    ("cold", "L-cold (berries): PASS", 0),
    ("spell", "L-spell (berries): REJECT", 1),
    ("died", "L-died (berries): REVIEW", 1),
  )

  with_loads([logger], () => expect_lines(run_command(arguments), exit_code, [heading]))
}

test "one load that doesn't pass sets the exit code, wherever it's listed" with scenarios {
  var loggers: List<Str> = ["cold", "cool"]
  loggers.insert(each(0..=2), each("spell", "died", "torn", "lost"))
  with_loads(loggers, () => {
    expect_lines(run_command(arguments), 1, ["L-cold (berries): PASS", "L-cool (berries): PASS"])
  })
}

test "a missing sheet or option is refused" with scenarios {
  with_loads(["cold"], () => {
    expect run_command(arguments.replace("loads.csv", "x"))
      == CommandResult { exit_code: 2, stderr: "shelf-life: x: no such file or folder\n" }
    expect run_command("loads.csv").exit_code == 2
    expect run_command("--help").stdout.contains("--loggers FOLDER")
  })
}

test "--spells takes only a whole number from 0 to 1000" with scenarios {
  value =
    each("-1", "1001", "99999999999999999999", "1.5", "1.0", "1e2", "0x10", "1,000", "all", "")
  with_loads(["cold"], () => {
    result = run_command("{arguments} --spells {value}")
    expect result.exit_code == 2 and result.stdout == "" and result.stderr.contains("--spells")
  })
}

test "a loggers' folder that isn't one is refused" with scenarios {
  name = each("x", "outside")
  with_loads(["cold"], () => {
    expect run_command(arguments.replace("dumps", name))
      == CommandResult { exit_code: 2, stderr: "shelf-life: {name}: no such folder\n" }
  })
}

test "a report that can't be written ends the run with 3" with scenarios {
  with_loads(["cold"], () => {
    process = start_command(arguments)
    process.close_output()
    expect process.wait_for_exit(1m) == 3
  })
}

const produce_rows = "strawberries,0.0,4.0,-0.8,10.000,30\nbananas,12.0,14.0,11.0,10.000,30\n"

const produce_aging_csv = """
  product,celsius,rate
  strawberries,0.0,1.000
  strawberries,5.0,1.800
  strawberries,10.0,3.200
  strawberries,15.0,5.600
  strawberries,20.0,9.500
  strawberries,30.0,20.000
  bananas,10.0,1.000
  bananas,30.0,5.000
  """

data Shipment {
  name: Str,
  product: Str = "strawberries",
  departed: Str,
  minutes: Int,
  records: List<(Int, List<i16>)>,  // Their minutes count from the departure.
}

data Setup {
  products: Text = products_header + produce_rows,
  aging: Text = produce_aging_csv,
  options: Str = "",
}

fn Setup.expect_report(self, shipments: [Shipment], exit_code: u8, report: Str) {
  @expect_result(shipments, CommandResult { exit_code, stdout: report })
}

fn Setup.expect_result(self, shipments: [Shipment], expected: CommandResult) {
  scenarios.run(main, autostart: false, () => {
    var rows = Text(loads_header)
    for shipment in shipments {
      name = shipment.name
      departed = time.parse(shipment.departed) else panic("a departure is a time")
      arrived = departed + 1m * shipment.minutes
      rows.add("{name},{shipment.product},{departed},{arrived},{name}.tlog\n")

      records = shipment.records.map(((at, tenths)) => (departed.seconds() / 60 + at, tenths))
      write_file("dumps/{name}.tlog", dump_of(u8(records[0].1.size), records))
    }

    write_file("aging.csv", @aging)
    write_file("products.csv", @products)
    write_file("loads.csv", rows)
    expect run_command(arguments + @options) == expected
  })
}

fn strawberries_allowed(hours: Str) -> Setup {
  Setup { products: products_header + produce_rows.replace("-0.8,10.000", "-0.8,{hours}") }
}

test "a load with one glitch passes, and is told of it" with scenarios {
  shipment = Shipment {
    name: "one-glitch",
    departed: "2025-06-03T16:00:00Z",
    minutes: 120,
    records: records_every(5, List.filled(12, i16(0)) + [850] + List.filled(12, i16(0))),
  }

  strawberries_allowed("96.000").expect_report([shipment], 0, """
    one-glitch (strawberries): PASS
      Trip: 2025-06-03 16:00 to 2025-06-03 18:00 UTC, 2h00m
      Old verdict: accept, on a mean of 3.4 C
      Shelf life used: 2h00m at probe 1, of 96h00m allowed
      Costliest stretch: 2025-06-03 16:00 to 2025-06-03 18:00 UTC, up to 0.0 C, cost 2h00m in 2h00m
      Probe 1 had 1 glitch, which was left out.
      Probe   Used  Measured  Unknown   Warm  Frozen  Coldest  Warmest
          1  2h00m     2h00m    0h00m  0h00m   0h00m    0.0 C    0.0 C

    Verdicts compared:
      Old verdict  PASS  REVIEW  REJECT
      accept          1       0       0
      reject          0       0       0
      unreadable      0       0       0

    Loads that hid a warm spell behind a good average: 0

    """)
}

test "a glitch inside a spell doesn't end it" with scenarios {
  spell: List<i16> = [100, 100, 100, 100, 100, 850, 100, 100, 100, 100]
  shipment = Shipment {
    name: "inside-a-spell",
    departed: "2025-09-04T07:00:00Z",
    minutes: 120,
    records: records_every(2, List.filled(20, i16(0)) + spell + List.filled(31, i16(0))),
  }

  strawberries_allowed("8.000").expect_report([shipment], 0, """
    inside-a-spell (strawberries): PASS
      Trip: 2025-09-04 07:00 to 2025-09-04 09:00 UTC, 2h00m
      Old verdict: accept, on a mean of 2.9 C
      Shelf life used: 2h44m at probe 1, of 8h00m allowed
      Costliest stretch: 2025-09-04 07:40 to 2025-09-04 08:00 UTC, up to 10.0 C, cost 1h04m in 0h20m
      Probe 1 had 1 glitch, which was left out.
      Probe   Used  Measured  Unknown   Warm  Frozen  Coldest  Warmest
          1  2h44m     2h00m    0h00m  0h20m   0h00m    0.0 C   10.0 C
      Warm spells at probe 1: 1, cost 0h32m extra in 0h20m
        2025-09-04 07:40 to 2025-09-04 08:00 UTC, up to 10.0 C, cost 0h32m extra in 0h20m

    Verdicts compared:
      Old verdict  PASS  REVIEW  REJECT
      accept          1       0       0
      reject          0       0       0
      unreadable      0       0       0

    Loads that hid a warm spell behind a good average: 1
      inside-a-spell (PASS): the mean was 2.9 C, but probe 1 was warm for 0h20m and reached 10.0 C, which cost 0h32m extra

    """)
}

test "the reading before a glitch carries on, whether a rise or a fall follows" with scenarios {
  before_a_rise = Shipment {
    name: "before-a-rise",
    departed: "2025-10-20T17:00:00Z",
    minutes: 60,
    records: records_every(10, [0, 0, 850, 100, 0, 0, 0]),
  }

  before_a_fall = Shipment {
    name: "before-a-fall",
    departed: "2025-10-20T04:00:00Z",
    minutes: 60,
    records: records_every(10, [0, 0, 100, 850, 0, 0, 0]),
  }

  strawberries_allowed("96.000").expect_report([before_a_rise, before_a_fall], 0, """
    before-a-rise (strawberries): PASS
      Trip: 2025-10-20 17:00 to 2025-10-20 18:00 UTC, 1h00m
      Old verdict: reject, on a mean of 13.6 C
      Shelf life used: 1h22m at probe 1, of 96h00m allowed
      Costliest stretch: 2025-10-20 17:30 to 2025-10-20 17:40 UTC, up to 10.0 C, cost 0h32m in 0h10m
      Probe 1 had 1 glitch, which was left out.
      Probe   Used  Measured  Unknown   Warm  Frozen  Coldest  Warmest
          1  1h22m     1h00m    0h00m  0h10m   0h00m    0.0 C   10.0 C
      Warm spells at probe 1: 1, cost 0h16m extra in 0h10m
        2025-10-20 17:30 to 2025-10-20 17:40 UTC, up to 10.0 C, cost 0h16m extra in 0h10m

    before-a-fall (strawberries): PASS
      Trip: 2025-10-20 04:00 to 2025-10-20 05:00 UTC, 1h00m
      Old verdict: reject, on a mean of 13.6 C
      Shelf life used: 1h44m at probe 1, of 96h00m allowed
      Costliest stretch: 2025-10-20 04:20 to 2025-10-20 04:40 UTC, up to 10.0 C, cost 1h04m in 0h20m
      Probe 1 had 1 glitch, which was left out.
      Probe   Used  Measured  Unknown   Warm  Frozen  Coldest  Warmest
          1  1h44m     1h00m    0h00m  0h20m   0h00m    0.0 C   10.0 C
      Warm spells at probe 1: 1, cost 0h32m extra in 0h20m
        2025-10-20 04:20 to 2025-10-20 04:40 UTC, up to 10.0 C, cost 0h32m extra in 0h20m

    Verdicts compared:
      Old verdict  PASS  REVIEW  REJECT
      accept          0       0       0
      reject          2       0       0
      unreadable      0       0       0

    Loads that hid a warm spell behind a good average: 0

    """)
}

test "glitches at both ends of a trip count, and the first real reading reaches back"
    with scenarios {
  shipment = Shipment {
    name: "at-both-ends",
    departed: "2025-10-18T01:00:00Z",
    minutes: 60,
    records: [
      (-10, [100]),
      (-5, [850]),
      (0, [850]),
      (5, [25]),
      (10, [0]),
      (15, [0]),
      (20, [0]),
      (25, [0]),
      (30, [0]),
      (35, [0]),
      (40, [0]),
      (45, [0]),
      (50, [0]),
      (55, [0]),
      (60, [850]),
      (65, [850]),
    ],
  }

  strawberries_allowed("96.000").expect_report([shipment], 0, """
    at-both-ends (strawberries): PASS
      Trip: 2025-10-18 01:00 to 2025-10-18 02:00 UTC, 1h00m
      Old verdict: reject, on a mean of 22.0 C
      Shelf life used: 1h04m at probe 1, of 96h00m allowed
      Costliest stretch: 2025-10-18 01:00 to 2025-10-18 01:10 UTC, up to 2.5 C, cost 0h14m in 0h10m
      Probe 1 had 2 glitches, which were left out.
      Probe   Used  Measured  Unknown   Warm  Frozen  Coldest  Warmest
          1  1h04m     1h00m    0h00m  0h00m   0h00m    0.0 C    2.5 C

    Verdicts compared:
      Old verdict  PASS  REVIEW  REJECT
      accept          0       0       0
      reject          1       0       0
      unreadable      0       0       0

    Loads that hid a warm spell behind a good average: 0

    """)
}

test "84.9 C and 85.1 C are real readings" with scenarios {
  just_under = Shipment {
    name: "just-under",
    departed: "2025-10-21T10:00:00Z",
    minutes: 60,
    records: records_every(10, [0, 0, 0, 849, 0, 0, 0]),
  }

  just_over = Shipment {
    name: "just-over",
    departed: "2025-10-20T21:00:00Z",
    minutes: 60,
    records: records_every(10, [0, 850, 0, 851, 0, 0, 0]),
  }

  strawberries_allowed("96.000").expect_report([just_under, just_over], 1, """
    just-under (strawberries): REVIEW
      Trip: 2025-10-21 10:00 to 2025-10-21 11:00 UTC, 1h00m
      Old verdict: reject, on a mean of 12.1 C
      Shelf life used: at least 4h10m at probe 1, of 96h00m allowed
      Costliest stretch: 2025-10-21 10:30 to 2025-10-21 10:40 UTC, up to 84.9 C, cost 3h20m in 0h10m
      Probe 1 rose past the aging table's end at 30.0 C.
      Probe   Used  Measured  Unknown   Warm  Frozen  Coldest  Warmest
          1  4h10m     1h00m    0h00m  0h10m   0h00m    0.0 C   84.9 C
      Warm spells at probe 1: 1, cost at least 3h04m extra in 0h10m
        2025-10-21 10:30 to 2025-10-21 10:40 UTC, up to 84.9 C, cost at least 3h04m extra in 0h10m

    just-over (strawberries): REVIEW
      Trip: 2025-10-20 21:00 to 2025-10-20 22:00 UTC, 1h00m
      Old verdict: reject, on a mean of 24.3 C
      Shelf life used: at least 4h10m at probe 1, of 96h00m allowed
      Costliest stretch: 2025-10-20 21:30 to 2025-10-20 21:40 UTC, up to 85.1 C, cost 3h20m in 0h10m
      Probe 1 rose past the aging table's end at 30.0 C.
      Probe 1 had 1 glitch, which was left out.
      Probe   Used  Measured  Unknown   Warm  Frozen  Coldest  Warmest
          1  4h10m     1h00m    0h00m  0h10m   0h00m    0.0 C   85.1 C
      Warm spells at probe 1: 1, cost at least 3h04m extra in 0h10m
        2025-10-20 21:30 to 2025-10-20 21:40 UTC, up to 85.1 C, cost at least 3h04m extra in 0h10m

    Verdicts compared:
      Old verdict  PASS  REVIEW  REJECT
      accept          0       0       0
      reject          0       2       0
      unreadable      0       0       0

    Loads that hid a warm spell behind a good average: 0

    """)
}

test "each probe counts its own glitches, after its other sentences" with scenarios {
  shipment = Shipment {
    name: "three-probes",
    departed: "2025-10-21T19:00:00Z",
    minutes: 60,
    records: [
      (0, [100, 0, 25]),
      (5, [100, 0, 25]),
      (10, [100, 0, 25]),
      (15, [850, 0, 25]),
      (20, [100, 850, 25]),
      (25, [100, 850, 25]),
      (30, [100, 0, 25]),
      (35, [100, 0, 25]),
      (40, [100, 0, 25]),
      (45, [100, 850, 25]),
      (50, [100, 0, 25]),
      (55, [100, 0, 25]),
      (60, [100, 0, 25]),
    ],
  }

  strawberries_allowed("2.000").expect_report([shipment], 1, """
    three-probes (strawberries): REJECT
      Trip: 2025-10-21 19:00 to 2025-10-21 20:00 UTC, 1h00m
      Old verdict: reject, on a mean of 12.6 C
      Shelf life used: 3h12m at probe 1, of 2h00m allowed
      Costliest stretch: 2025-10-21 19:00 to 2025-10-21 20:00 UTC, up to 10.0 C, cost 3h12m in 1h00m
      Probe 1 used more shelf life than is allowed.
      Probe 1 had 1 glitch, which was left out.
      Probe 2 had 3 glitches, which were left out.
      Probe   Used  Measured  Unknown   Warm  Frozen  Coldest  Warmest
          1  3h12m     1h00m    0h00m  1h00m   0h00m   10.0 C   10.0 C
          2  1h00m     1h00m    0h00m  0h00m   0h00m    0.0 C    0.0 C
          3  1h24m     1h00m    0h00m  0h00m   0h00m    2.5 C    2.5 C
      Warm spells at probe 1: 1, cost 1h34m extra in 1h00m, which put it over the limit
        2025-10-21 19:00 to 2025-10-21 20:00 UTC, up to 10.0 C, cost 1h34m extra in 1h00m

    Verdicts compared:
      Old verdict  PASS  REVIEW  REJECT
      accept          0       0       0
      reject          0       0       1
      unreadable      0       0       0

    Loads that hid a warm spell behind a good average: 0

    """)
}

test "glitches outside the trip aren't counted, but the old mean takes them in" with scenarios {
  shipment = Shipment {
    name: "outside-the-trip",
    departed: "2025-10-21T19:00:00Z",
    minutes: 60,
    records: [(-1, [850]), (0, [0]), (20, [0]), (40, [0]), (60, [0]), (61, [850])],
  }

  strawberries_allowed("96.000").expect_report([shipment], 0, """
    outside-the-trip (strawberries): PASS
      Trip: 2025-10-21 19:00 to 2025-10-21 20:00 UTC, 1h00m
      Old verdict: reject, on a mean of 28.3 C
      Shelf life used: 1h00m at probe 1, of 96h00m allowed
      Costliest stretch: 2025-10-21 19:00 to 2025-10-21 20:00 UTC, up to 0.0 C, cost 1h00m in 1h00m
      Probe   Used  Measured  Unknown   Warm  Frozen  Coldest  Warmest
          1  1h00m     1h00m    0h00m  0h00m   0h00m    0.0 C    0.0 C

    Verdicts compared:
      Old verdict  PASS  REVIEW  REJECT
      accept          0       0       0
      reject          1       0       0
      unreadable      0       0       0

    Loads that hid a warm spell behind a good average: 0

    """)
}

test "a probe that's stuck on its error code is silent, and its load is held" with scenarios {
  with_loads(["stuck"], () => {
    write_file("dumps/stuck", half_hourly_dump([0, 850, 850, 850, 0]))
    expect_lines(run_command(arguments), 1, [
      "L-stuck (berries): REVIEW",
      "  Probe 1 was silent for 2h00m, and the allowed gap is 0h30m.",
      "  Probe 1 had 3 glitches, which were left out.",
    ])
  })
}
