// Finding each load's dump, and what comes of one that can't be read.
import sim
import server/scenarios
import ../logger { Damage, Dump, Logger }
import ../units { Celsius }
import ./produce { berries }
import ./staging { Counts, Setup, Shipment, Summary, cold, died, spoiled, steady_hour }

test "a logger is found however its path in the folder is spelled" with scenarios {
  logger = each("./spoiled.tlog", ".//spoiled.tlog", "././spoiled.tlog")
  Setup([Shipment { ..spoiled, logger }]).expect_lines(1, ["spoiled (berries): REJECT"])
}

test "a logger that can't be read holds its own load, and no other" with scenarios {
  (logger, reason) = each(
    ("torn", "torn: it's cut short, or has extra bytes"),
    ("lost", "loggers/lost: no such file or folder"),
    ("../outside", "../outside: it isn't a name inside the loggers' folder"),
    ("./../outside", "./../outside: it isn't a name inside the loggers' folder"),
    ("/outside", "/outside: it isn't a name inside the loggers' folder"),
    ("", "none is listed"),
  )

  setup = Setup([Shipment { ..cold, name: "unread", logger }, cold])
    .with_file("loggers/torn", cold.dump()[..20])
    .with_file("outside", cold.dump())
  setup.expect_lines(1, [
    "unread (berries): REVIEW",
    "  The logger can't be read, so the whole trip is unknown: {reason}",
    "cold (berries): PASS",
  ])
}

test "each logger that can't be read is given its reason, and is counted" with scenarios {
  good = steady_hour("good", 10)
  shipments = [
    Shipment { ..good, name: "lost", logger: "missing.tlog" },
    Shipment { ..good, name: "text" },
    Shipment { ..good, name: "padded" },
    Shipment { ..good, name: "unlisted", logger: "" },
    Shipment { ..good, name: "outside", logger: "../aging.csv" },
    good,
  ]

  report = """
    lost (strawberries): REVIEW
      Trip: 2025-10-20 04:00 to 2025-10-20 05:00 UTC, 1h00m
      The logger can't be read, so the whole trip is unknown: loggers/missing.tlog: no such file or folder

    text (strawberries): REVIEW
      Trip: 2025-10-20 04:00 to 2025-10-20 05:00 UTC, 1h00m
      The logger can't be read, so the whole trip is unknown: text.tlog: it isn't a logger's dump

    padded (strawberries): REVIEW
      Trip: 2025-10-20 04:00 to 2025-10-20 05:00 UTC, 1h00m
      The logger can't be read, so the whole trip is unknown: padded.tlog: it's cut short, or has extra bytes

    unlisted (strawberries): REVIEW
      Trip: 2025-10-20 04:00 to 2025-10-20 05:00 UTC, 1h00m
      The logger can't be read, so the whole trip is unknown: none is listed

    outside (strawberries): REVIEW
      Trip: 2025-10-20 04:00 to 2025-10-20 05:00 UTC, 1h00m
      The logger can't be read, so the whole trip is unknown: ../aging.csv: it isn't a name inside the loggers' folder

    good (strawberries): PASS
      Trip: 2025-10-20 04:00 to 2025-10-20 05:00 UTC, 1h00m
      Old verdict: accept, on a mean of 1.0 C
      Shelf life used: 1h10m at probe 1, of 96h00m allowed
      Costliest stretch: 2025-10-20 04:00 to 2025-10-20 05:00 UTC, up to 1.0 C, cost 1h10m in 1h00m
      Probe   Used  Measured  Unknown   Warm  Frozen  Coldest  Warmest
          1  1h10m     1h00m    0h00m  0h00m   0h00m    1.0 C    1.0 C
    """

  setup = Setup(shipments)
    .with_file("loggers/text.tlog", "This is a note, and no dump.\n")
    .with_file("loggers/padded.tlog", concat([good.dump(), "\n"]))
  setup.expect_report(1, report, Summary {
    old_accept: Counts { pass: 1 },
    unreadable: Counts { review: 5 },
  })
}

// This is the real C module, except that one dump crashes it.
type FragileLogger {}

FragileLogger is Logger {
  fn decode(self, bytes: [u8], low: Celsius, high: Celsius) -> Dump fails Damage {
    if bytes == "fatal" { panic("the C module crashed") }
    Logger.decode(bytes, low, high)
  }
}

table LoggerFile | verdict: Str {
  cold           | "PASS"
  spoiled        | "REJECT"
  died           | "REVIEW"
  torn           | "REVIEW"
  lost           | "REVIEW"
  fatal          | "REVIEW"
}

type Fleet = List<LoggerFile> where it.size <= 6

test "each load gets its own verdict, whatever the other loggers do" (fleet: Fleet)
    with scenarios, Logger = FragileLogger {} {
  sim.allow_panics(fleet.count(file => file == :fatal))
  var shipments = List<Shipment>(), expected = List<Text>()
  for index, file in fleet {
    shipments.push(Shipment { ..cold, name: "L{index}", logger: file.name })
    expected.push("L{index} (berries): {file.verdict}")
  }

  result = Setup(shipments, unshipped: [berries])
    .with_file("loggers/cold", cold.dump())
    .with_file("loggers/spoiled", spoiled.dump())
    .with_file("loggers/died", died.dump())
    .with_file("loggers/torn", cold.dump()[..20])
    .with_file("loggers/fatal", "fatal")
    .run()
  if fleet.is_empty() {
    expect result.exit_code == 2 and result.stdout == ""
    return
  }

  expect result.exit_code == if fleet.all(file => file == :cold) { 0 } else { 1 }
  expect result.stdout.lines().filter(line => line.contains("(berries)")).join("\n")
    == expected.join("\n")
  expect result.stdout.lines().has("Verdicts compared:")
}
