// These tests run the real main, and the real C module, on a simulated machine.
import server/scenarios { CommandResult, run_command, start_command, write_file }
import ./dumps { dump_of }
import ./fixtures { aging_csv, berries_row, loads_header, products_header }

const arguments = "loads.csv --products products.csv --aging aging.csv --loggers dumps"

fn half_hourly_dump(tenths: [i16]) -> List<u8> {
  dump_of(1, List.filled_by(tenths.size, index => (index * 30, List.filled(1, tenths[index]))))
}

// Each load is a two-hour trip of berries, and is named after its logger.
fn with_loads(loggers: [Str], scene: fn()) {
  rows = loggers.map(name => "L-{name},berries,1970-01-01T00:00:00Z,1970-01-01T02:00:00Z,{name}\n")
  scenarios.run(main, autostart: false, () => {
    write_file("aging.csv", aging_csv)
    write_file("products.csv", products_header + berries_row)
    write_file("loads.csv", loads_header + rows.join(""))
    write_file("dumps/cold", half_hourly_dump([0, 0, 0, 0, 0]))
    write_file("dumps/cool", half_hourly_dump([20, 20, 20, 20, 20]))
    write_file("dumps/spell", half_hourly_dump([0, 0, 200, 0, 0]))
    write_file("dumps/died", half_hourly_dump([0, 0, 0]))
    write_file("dumps/torn", half_hourly_dump([0, 0, 0, 0, 0])[..20])
    write_file("outside", half_hourly_dump([0, 0, 0, 0, 0]))
    scene()
  })
}

fn expect_lines(result: CommandResult, exit_code: Int, lines: [Str]) {
  expect result.exit_code == exit_code and result.stderr == ""
  for line in lines { expect result.stdout.lines().has(line) }
}

test "the exit code is 0 only if every load passes" with scenarios {
  (logger, heading, exit_code) = each(
    ("cold", "L-cold (berries): PASS", 0),
    ("spell", "L-spell (berries): REJECT", 1),
    ("died", "L-died (berries): REVIEW", 1),
  )

  with_loads([logger], () => expect_lines(run_command(arguments), exit_code, [heading]))
}

test "one load that doesn't pass sets the exit code, wherever it's listed" with scenarios {
  var loggers: List<Str> = ["cold", "cool"]
  loggers.insert(each(0..=2), each("spell", "died", "torn", "lost"))
  with_loads(loggers, () => {
    expect_lines(run_command(arguments), 1, ["L-cold (berries): PASS", "L-cool (berries): PASS"])
  })
}

test "a missing sheet or option is refused" with scenarios {
  with_loads(["cold"], () => {
    expect run_command(arguments.replace("loads.csv", "x"))
      == CommandResult { exit_code: 2, stderr: "shelf-life: x: no such file or folder\n" }
    expect run_command("loads.csv").exit_code == 2
    expect run_command("--help").stdout.contains("--loggers FOLDER")
  })
}

test "--spells takes only a whole number from 0 to 1000" with scenarios {
  value =
    each("-1", "1001", "99999999999999999999", "1.5", "1.0", "1e2", "0x10", "1,000", "all", "")
  with_loads(["cold"], () => {
    result = run_command("{arguments} --spells {value}")
    expect result.exit_code == 2 and result.stdout == "" and result.stderr.contains("--spells")
  })
}

test "a loggers' folder that isn't one is refused" with scenarios {
  name = each("x", "outside")
  with_loads(["cold"], () => {
    expect run_command(arguments.replace("dumps", name))
      == CommandResult { exit_code: 2, stderr: "shelf-life: {name}: no such folder\n" }
  })
}

test "a report that can't be written ends the run with 3" with scenarios {
  with_loads(["cold"], () => {
    process = start_command(arguments)
    process.close_output()
    expect process.wait_for_exit(1m) == 3
  })
}
