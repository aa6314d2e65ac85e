// The command line and the exit codes. The other tests of whole runs are in scenes/, by subject.
import server/scenarios { start_command }
import ./scenes/staging { Setup, Shipment, berry_trip, cold, died, spoiled, usual_arguments }

// ## The command line

test "a missing sheet or option is refused" with scenarios {
  setup = Setup([cold])
  setup.with_arguments(usual_arguments.replace("loads.csv", "x"))
    .expect_refusal("x: no such file or folder")
  expect setup.with_arguments("loads.csv").run().exit_code == 2
  expect setup.with_arguments("--help").run().stdout.contains("--loggers FOLDER")
}

test "--spells takes only a whole number from 0 to 1000" with scenarios {
  value =
    each("-1", "1001", "99999999999999999999", "1.5", "1.0", "1e2", "0x10", "1,000", "all", "")
  result = Setup([cold]).with_options("--spells {value}").run()
  expect result.exit_code == 2 and result.stdout == "" and result.stderr.contains("--spells")
}

test "a loggers' folder that isn't one is refused" with scenarios {
  name = each("x", "a-file")
  Setup([cold])
    .with_file("a-file", cold.dump())
    .with_arguments(usual_arguments.replace("--loggers loggers", "--loggers {name}"))
    .expect_refusal("{name}: no such folder")
}

// ## Exit codes

test "the exit code is 0 only if every load passes" with scenarios {
  (shipment, heading, exit_code) = each(
    (cold, "cold (berries): PASS", 0),
    (spoiled, "spoiled (berries): REJECT", 1),
    (died, "died (berries): REVIEW", 1),
  )

  Setup([shipment]).expect_lines(exit_code, [heading])
}

test "one load that doesn't pass sets the exit code, wherever it's listed" with scenarios {
  torn = Shipment { ..cold, name: "torn", logger: "torn" }
  lost = Shipment { ..cold, name: "lost", logger: "lost" }
  var shipments: List<Shipment> = [cold, berry_trip("cool", [20, 20, 20, 20, 20])]
  shipments.insert(each(0..=2), each(spoiled, died, torn, lost))
  Setup(shipments)
    .with_file("loggers/torn", cold.dump()[..20])
    .expect_lines(1, ["cold (berries): PASS", "cool (berries): PASS"])
}

test "a report that can't be written ends the run with 3" with scenarios {
  Setup([cold]).play(() => {
    process = start_command(usual_arguments)
    process.close_output()
    expect process.wait_for_exit(1m) == 3
  })
}
