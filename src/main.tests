// These tests run the real main, and the real C module, on a simulated machine.
import sim
import time
import server/scenarios { CommandResult, run_command, start_command, write_file }
import ./dumps { dump_of }
import ./fixtures { aging_csv, berries_row, loads_header, products_header }
import ./logger { Damage, Dump }
import ./units { Celsius }

const arguments = "loads.csv --products products.csv --aging aging.csv --loggers dumps"

fn half_hourly_dump(tenths: [i16]) -> List<u8> {
  dump_of(1, List.filled_by(tenths.size, index => (index * 30, List.filled(1, tenths[index]))))
}

// Each load is a two-hour trip of berries, and is named after its logger.
fn with_loads(loggers: [Str], scene: fn()) {
  rows = loggers.map(name => "L-{name},berries,1970-01-01T00:00:00Z,1970-01-01T02:00:00Z,{name}\n")
  scenarios.run(main, autostart: false, () => {
    write_file("aging.csv", aging_csv)
    write_file("products.csv", products_header + berries_row)
    write_file("loads.csv", loads_header + rows.join(""))
    write_file("dumps/cold", half_hourly_dump([0, 0, 0, 0, 0]))
    write_file("dumps/cool", half_hourly_dump([20, 20, 20, 20, 20]))
    write_file("dumps/spell", half_hourly_dump([0, 0, 200, 0, 0]))
    write_file("dumps/died", half_hourly_dump([0, 0, 0]))
    write_file("dumps/torn", half_hourly_dump([0, 0, 0, 0, 0])[..20])
    write_file("dumps/fatal", "fatal")
    write_file("outside", half_hourly_dump([0, 0, 0, 0, 0]))
    scene()
  })
}

fn expect_lines(result: CommandResult, exit_code: Int, lines: [Str]) {
  expect result.exit_code == exit_code and result.stderr == ""
  for line in lines { expect result.stdout.lines().has(line) }
}

test "the exit code is 0 only if every load passes" with scenarios {
  (logger, heading, exit_code) = each(
    ("cold", "L-cold (berries): PASS", 0),
    ("spell", "L-spell (berries): REJECT", 1),
    ("died", "L-died (berries): REVIEW", 1),
  )

  with_loads([logger], () => expect_lines(run_command(arguments), exit_code, [heading]))
}

test "one load that doesn't pass sets the exit code, wherever it's listed" with scenarios {
  var loggers: List<Str> = ["cold", "cool"]
  loggers.insert(each(0..=2), each("spell", "died", "torn", "lost"))
  with_loads(loggers, () => {
    expect_lines(run_command(arguments), 1, ["L-cold (berries): PASS", "L-cool (berries): PASS"])
  })
}

test "the report ends with the loads that hid a warm spell" with scenarios {
  with_loads(["spell", "cold"], () => {
    expect_lines(run_command(arguments), 1, [
      "Loads that hid a warm spell behind a good average: 1",
      "  L-spell (REJECT): the mean was 4.0 C, but probe 1 was warm for 0h30m and reached 20.0 C, which cost 3h36m extra",
    ])
  })
}

test "a logger is found however its path in the folder is spelled" with scenarios {
  logger = each("./spell", ".//spell", "././spell")
  with_loads([logger], () => {
    expect_lines(run_command(arguments), 1, ["L-{logger} (berries): REJECT"])
  })
}

test "a logger that can't be read holds its own load, and no other" with scenarios {
  (logger, reason) = each(
    ("torn", "torn: it's cut short, or has extra bytes"),
    ("lost", "dumps/lost: no such file or folder"),
    ("../outside", "../outside: it isn't a name inside the loggers' folder"),
    ("./../outside", "./../outside: it isn't a name inside the loggers' folder"),
    ("/outside", "/outside: it isn't a name inside the loggers' folder"),
    ("", "none is listed"),
  )

  with_loads([logger, "cold"], () => {
    expect_lines(run_command(arguments), 1, [
      "L-{logger} (berries): REVIEW",
      "  The logger can't be read, so the whole trip is unknown: {reason}",
      "L-cold (berries): PASS",
    ])
  })
}

// This is the real C module, except that one dump crashes it.
type FragileLogger {}

FragileLogger is Logger {
  fn decode(self, bytes: [u8], low: Celsius, high: Celsius) -> Dump fails Damage {
    if bytes == "fatal" { panic("the C module crashed") }
    Logger.decode(bytes, low, high)
  }
}

table LoggerFile | verdict: Str {
  cold           | "PASS"
  spell          | "REJECT"
  died           | "REVIEW"
  torn           | "REVIEW"
  lost           | "REVIEW"
  fatal          | "REVIEW"
}

type Fleet = List<LoggerFile> where it.size <= 6

test "each load gets its own verdict, whatever the other loggers do" (fleet: Fleet)
    with scenarios, Logger = FragileLogger {} {
  sim.allow_panics(fleet.count(file => file == :fatal))
  with_loads([], () => {
    var rows = Text(loads_header), expected = List<Text>()
    for index, file in fleet {
      rows.add("L{index},berries,1970-01-01T00:00:00Z,1970-01-01T02:00:00Z,{file.name}\n")
      expected.push("L{index} (berries): {file.verdict}")
    }

    write_file("loads.csv", rows)
    result = run_command(arguments)
    if fleet.is_empty() {
      expect result.exit_code == 2 and result.stdout == ""
      return
    }

    expect result.exit_code == if fleet.all(file => file == :cold) { 0 } else { 1 }
    expect result.stdout.lines().filter(line => line.contains("(berries)")).join("\n")
      == expected.join("\n")
    expect result.stdout.lines().has("Verdicts compared:")
  })
}

test "a mistake in any sheet stops the run before it prints a verdict" with scenarios {
  (file, column) =
    each(("aging.csv", "product"), ("products.csv", "product"), ("loads.csv", "load"))
  with_loads(["cold"], () => {
    write_file(file, "what\n")
    expect run_command(arguments) == CommandResult {
      exit_code: 2,
      stderr: "shelf-life: {file}: there's no column named {column}\n",
    }
  })
}

test "a list with no loads is refused, since blank lines aren't loads" with scenarios {
  text = each(loads_header.trim(), loads_header, "{loads_header}\n\n", "{loads_header}\r\n")
  name = each("loads.csv", "./loads.csv")
  with_loads([], () => {
    write_file("loads.csv", text)
    expect run_command(arguments.replace("loads.csv", name))
      == CommandResult { exit_code: 2, stderr: "shelf-life: {name}: it lists no loads\n" }
  })
}

test "any other mistake in a sheet is reported before a list with no loads" with scenarios {
  (file, text, mistake) = each(
    ("aging.csv", "what\n", "there's no column named product"),
    ("products.csv", products_header, "berries has an aging table, but isn't listed"),
    ("loads.csv", "load,product\n", "there's no column named departed"),
  )

  with_loads([], () => {
    write_file(file, text)
    expect run_command(arguments)
      == CommandResult { exit_code: 2, stderr: "shelf-life: {file}: {mistake}\n" }
  })
}

test "a missing sheet or option is refused" with scenarios {
  with_loads(["cold"], () => {
    expect run_command(arguments.replace("loads.csv", "x"))
      == CommandResult { exit_code: 2, stderr: "shelf-life: x: no such file or folder\n" }
    expect run_command("loads.csv").exit_code == 2
    expect run_command("--help").stdout.contains("--loggers FOLDER")
  })
}

test "--spells says how many are shown at each probe, and changes no verdict" with scenarios {
  (option, shown, has_others) = each(
    ("", 3, true),
    (" --spells 0", 0, false),
    (" --spells 1", 1, true),
    (" --spells 4", 4, false),
    (" --spells 1000", 4, false),
  )

  with_loads(["choppy"], () => {
    records = List.filled_by(9, index => (index * 15, List.filled(1, i16(index % 2 * 60))))
    write_file("dumps/choppy", dump_of(1, records))
    result = run_command(arguments + option)
    expect_lines(result, 0, [
      "L-choppy (berries): PASS",
      "  Warm spells at probe 1: 4, cost 0h24m extra in 1h00m",
    ])
    expect result.stdout.count("up to 6.0 C, cost 0h06m extra in 0h15m") == shown
    expect result.stdout.contains("Others") == has_others
  })
}

test "--spells takes only a whole number from 0 to 1000" with scenarios {
  value =
    each("-1", "1001", "99999999999999999999", "1.5", "1.0", "1e2", "0x10", "1,000", "all", "")
  with_loads(["cold"], () => {
    result = run_command("{arguments} --spells {value}")
    expect result.exit_code == 2 and result.stdout == "" and result.stderr.contains("--spells")
  })
}

test "a loggers' folder that isn't one is refused" with scenarios {
  name = each("x", "outside")
  with_loads(["cold"], () => {
    expect run_command(arguments.replace("dumps", name))
      == CommandResult { exit_code: 2, stderr: "shelf-life: {name}: no such folder\n" }
  })
}

test "a report that can't be written ends the run with 3" with scenarios {
  with_loads(["cold"], () => {
    process = start_command(arguments)
    process.close_output()
    expect process.wait_for_exit(1m) == 3
  })
}

const produce_rows = "strawberries,0.0,4.0,-0.8,10.000,30\nbananas,12.0,14.0,11.0,10.000,30\n"

const produce_aging_csv = """
  product,celsius,rate
  strawberries,0.0,1.000
  strawberries,5.0,1.800
  strawberries,10.0,3.200
  strawberries,15.0,5.600
  strawberries,20.0,9.500
  strawberries,30.0,20.000
  bananas,10.0,1.000
  bananas,30.0,5.000
  """

data Shipment {
  name: Str,
  product: Str = "strawberries",
  departed: Str,
  minutes: Int,
  records: List<(Int, List<i16>)>,  // Their minutes count from the departure.
}

fn expect_report(shipments: [Shipment], exit_code: u8, report: Str) {
  scenarios.run(main, autostart: false, () => {
    var rows = Text(loads_header)
    for shipment in shipments {
      name = shipment.name
      departed = time.parse(shipment.departed) else panic("a departure is a time")
      arrived = departed + 1m * shipment.minutes
      rows.add("{name},{shipment.product},{departed},{arrived},{name}.tlog\n")

      records = shipment.records.map(((at, tenths)) => (departed.seconds() / 60 + at, tenths))
      write_file("dumps/{name}.tlog", dump_of(u8(records[0].1.size), records))
    }

    write_file("aging.csv", produce_aging_csv)
    write_file("products.csv", products_header + produce_rows)
    write_file("loads.csv", rows)
    expect run_command(arguments) == CommandResult { exit_code, stdout: report }
  })
}

test "one warm reading is charged until the next reading, and no longer" with scenarios {
  shipment = Shipment {
    name: "one-warm-reading",
    departed: "2025-09-01T11:00:00Z",
    minutes: 90,
    records: [(0, [10]), (30, [260]), (60, [10]), (90, [10])],
  }

  expect_report([shipment], 0, """
    one-warm-reading (strawberries): PASS
      Trip: 2025-09-01 11:00 to 2025-09-01 12:30 UTC, 1h30m
      Old verdict: reject, on a mean of 7.3 C
      Shelf life used: 9h04m at probe 1, of 10h00m allowed
      Costliest stretch: 2025-09-01 11:30 to 2025-09-01 12:00 UTC, up to 26.0 C, cost 7h54m in 0h30m
      Probe   Used  Measured  Unknown   Warm  Frozen  Coldest  Warmest
          1  9h04m     1h30m    0h00m  0h30m   0h00m    1.0 C   26.0 C
      Warm spells at probe 1: 1, cost 7h05m extra in 0h30m
        2025-09-01 11:30 to 2025-09-01 12:00 UTC, up to 26.0 C, cost 7h05m extra in 0h30m

    Verdicts compared:
      Old verdict  PASS  REVIEW  REJECT
      accept          0       0       0
      reject          1       0       0
      unreadable      0       0       0

    Loads that hid a warm spell behind a good average: 0

    """)
}

test "each probe holds its own readings, however unevenly they come" with scenarios {
  shipment = Shipment {
    name: "uneven",
    departed: "2025-10-21T06:00:00Z",
    minutes: 75,
    records: [(0, [10, 20]), (7, [50, 20]), (30, [100, 0]), (31, [20, 120]), (55, [100, 30])],
  }

  expect_report([shipment], 0, """
    uneven (strawberries): PASS
      Trip: 2025-10-21 06:00 to 2025-10-21 07:15 UTC, 1h15m
      Old verdict: reject, on a mean of 4.7 C
      Shelf life used: 2h51m at probe 2, of 10h00m allowed
      Costliest stretch: 2025-10-21 06:31 to 2025-10-21 06:55 UTC, up to 12.0 C, cost 1h40m in 0h24m
      Probe   Used  Measured  Unknown   Warm  Frozen  Coldest  Warmest
          1  2h29m     1h15m    0h00m  0h44m   0h00m    1.0 C   10.0 C
          2  2h51m     1h15m    0h00m  0h24m   0h00m    0.0 C   12.0 C
      Warm spells at probe 1: 2, cost 0h37m extra in 0h44m
        2025-10-21 06:07 to 2025-10-21 06:31 UTC, up to 10.0 C, cost 0h06m extra in 0h24m
        2025-10-21 06:55 to 2025-10-21 07:15 UTC, up to 10.0 C, cost 0h32m extra in 0h20m
      Warm spells at probe 2: 1, cost 1h01m extra in 0h24m
        2025-10-21 06:31 to 2025-10-21 06:55 UTC, up to 12.0 C, cost 1h01m extra in 0h24m

    Verdicts compared:
      Old verdict  PASS  REVIEW  REJECT
      accept          0       0       0
      reject          1       0       0
      unreadable      0       0       0

    Loads that hid a warm spell behind a good average: 0

    """)
}

test "a warm reading at the arrival costs nothing, but can pass the table's end" with scenarios {
  warm = Shipment {
    name: "warm-at-arrival",
    departed: "2025-10-21T02:00:00Z",
    minutes: 60,
    records: [(0, [10]), (30, [10]), (60, [260])],
  }

  too_warm = Shipment {
    name: "past-the-table",
    departed: "2025-10-19T11:00:00Z",
    minutes: 60,
    records: [(0, [10]), (30, [10]), (60, [310])],
  }

  expect_report([warm, too_warm], 1, """
    warm-at-arrival (strawberries): PASS
      Trip: 2025-10-21 02:00 to 2025-10-21 03:00 UTC, 1h00m
      Old verdict: reject, on a mean of 9.3 C
      Shelf life used: 1h10m at probe 1, of 10h00m allowed
      Costliest stretch: 2025-10-21 02:00 to 2025-10-21 03:00 UTC, up to 1.0 C, cost 1h10m in 1h00m
      Probe   Used  Measured  Unknown   Warm  Frozen  Coldest  Warmest
          1  1h10m     1h00m    0h00m  0h00m   0h00m    1.0 C   26.0 C

    past-the-table (strawberries): REVIEW
      Trip: 2025-10-19 11:00 to 2025-10-19 12:00 UTC, 1h00m
      Old verdict: reject, on a mean of 11.0 C
      Shelf life used: at least 1h10m at probe 1, of 10h00m allowed
      Costliest stretch: 2025-10-19 11:00 to 2025-10-19 12:00 UTC, up to 1.0 C, cost 1h10m in 1h00m
      Probe 1 rose past the aging table's end at 30.0 C.
      Probe   Used  Measured  Unknown   Warm  Frozen  Coldest  Warmest
          1  1h10m     1h00m    0h00m  0h00m   0h00m    1.0 C   31.0 C

    Verdicts compared:
      Old verdict  PASS  REVIEW  REJECT
      accept          0       0       0
      reject          1       1       0
      unreadable      0       0       0

    Loads that hid a warm spell behind a good average: 0

    """)
}

test "a freezing reading rejects a load, even if it's charged for no minutes" with scenarios {
  on_the_way = Shipment {
    name: "chilled",
    product: "bananas",
    departed: "2025-10-20T21:00:00Z",
    minutes: 60,
    records: [(0, [125]), (20, [110]), (40, [125]), (60, [125])],
  }

  at_arrival = Shipment {
    name: "chilled-at-arrival",
    product: "bananas",
    departed: "2025-10-20T13:00:00Z",
    minutes: 60,
    records: [(0, [125]), (30, [125]), (60, [110])],
  }

  expect_report([on_the_way, at_arrival], 1, """
    chilled (bananas): REJECT
      Trip: 2025-10-20 21:00 to 2025-10-20 22:00 UTC, 1h00m
      Old verdict: accept, on a mean of 12.1 C
      Shelf life used: 1h24m at probe 1, of 10h00m allowed
      Costliest stretch: 2025-10-20 21:00 to 2025-10-20 21:20 UTC, up to 12.5 C, cost 0h30m in 0h20m
      Probe 1 fell to the freezing point of 11.0 C or below.
      Probe   Used  Measured  Unknown   Warm  Frozen  Coldest  Warmest
          1  1h24m     1h00m    0h00m  0h00m   0h20m   11.0 C   12.5 C

    chilled-at-arrival (bananas): REJECT
      Trip: 2025-10-20 13:00 to 2025-10-20 14:00 UTC, 1h00m
      Old verdict: accept, on a mean of 12.0 C
      Shelf life used: 1h30m at probe 1, of 10h00m allowed
      Costliest stretch: 2025-10-20 13:00 to 2025-10-20 14:00 UTC, up to 12.5 C, cost 1h30m in 1h00m
      Probe 1 fell to the freezing point of 11.0 C or below.
      Probe   Used  Measured  Unknown   Warm  Frozen  Coldest  Warmest
          1  1h30m     1h00m    0h00m  0h00m   0h00m   11.0 C   12.5 C

    Verdicts compared:
      Old verdict  PASS  REVIEW  REJECT
      accept          0       0       2
      reject          0       0       0
      unreadable      0       0       0

    Loads that hid a warm spell behind a good average: 0

    """)
}

test "a trip's first minutes take its first reading, and not one from before it" with scenarios {
  shipment = Shipment {
    name: "warm-outside-the-trip",
    departed: "2025-10-20T17:00:00Z",
    minutes: 60,
    records: [(-20, [260]), (29, [10]), (45, [50]), (61, [260])],
  }

  expect_report([shipment], 0, """
    warm-outside-the-trip (strawberries): PASS
      Trip: 2025-10-20 17:00 to 2025-10-20 18:00 UTC, 1h00m
      Old verdict: reject, on a mean of 14.5 C
      Shelf life used: 1h20m at probe 1, of 10h00m allowed
      Costliest stretch: 2025-10-20 17:45 to 2025-10-20 18:00 UTC, up to 5.0 C, cost 0h27m in 0h15m
      Probe   Used  Measured  Unknown   Warm  Frozen  Coldest  Warmest
          1  1h20m     1h00m    0h00m  0h15m   0h00m    1.0 C    5.0 C
      Warm spells at probe 1: 1, cost 0h03m extra in 0h15m
        2025-10-20 17:45 to 2025-10-20 18:00 UTC, up to 5.0 C, cost 0h03m extra in 0h15m

    Verdicts compared:
      Old verdict  PASS  REVIEW  REJECT
      accept          0       0       0
      reject          1       0       0
      unreadable      0       0       0

    Loads that hid a warm spell behind a good average: 0

    """)
}

test "a reading just before a silence that's too long is charged for no minutes" with scenarios {
  shipment = Shipment {
    name: "warm-then-silent",
    departed: "2025-09-01T15:00:00Z",
    minutes: 120,
    records: [(0, [10]), (30, [100]), (61, [50]), (90, [100]), (120, [10])],
  }

  expect_report([shipment], 1, """
    warm-then-silent (strawberries): REVIEW
      Trip: 2025-09-01 15:00 to 2025-09-01 17:00 UTC, 2h00m
      Old verdict: reject, on a mean of 5.4 C
      Shelf life used: at least 3h03m at probe 1, of 10h00m allowed
      Costliest stretch: 2025-09-01 16:30 to 2025-09-01 17:00 UTC, up to 10.0 C, cost 1h36m in 0h30m
      Probe 1 was silent for 0h31m, and the allowed gap is 0h30m.
      Probe   Used  Measured  Unknown   Warm  Frozen  Coldest  Warmest
          1  3h03m     1h29m    0h31m  0h59m   0h00m    1.0 C   10.0 C
      Warm spells at probe 1: 1, cost at least 0h52m extra in 0h59m
        2025-09-01 16:01 to 2025-09-01 17:00 UTC, up to 10.0 C, cost at least 0h52m extra in 0h59m

    Verdicts compared:
      Old verdict  PASS  REVIEW  REJECT
      accept          0       0       0
      reject          0       1       0
      unreadable      0       0       0

    Loads that hid a warm spell behind a good average: 0

    """)
}
