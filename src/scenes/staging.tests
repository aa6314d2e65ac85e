// How a scene is staged. It runs the real main, and the real C module, on a simulated machine.
import time
import server/scenarios { CommandResult, run_command, write_file }
import ../dumps { dump_of, records_every }
import ../fixtures { loads_header, products_header }
import ../main
import ./produce { Produce, berries, strawberries }

// A load, and what its logger recorded. The dump is saved as loggers/NAME.tlog.
pub data Shipment {
  name: Text,
  produce: Produce = strawberries,
  departed: Text = "2025-10-20T04:00:00Z",
  minutes: Int = 60,
  records: List<(Int, List<i16>)>,  // Their minutes count from the departure.
  logger: Text? = none,             // The list of loads gives this in place of the dump's name.
  more_cells: Text = "",            // These end its row in the list of loads.
}

// An hour of strawberries at one temperature, which is in tenths of a degree.
pub fn steady_hour(name: Str, tenths: i16) -> Shipment {
  Shipment { name, records: records_every(30, [tenths, tenths, tenths]) }
}

// Two hours of berries, which are read every half hour.
pub fn berry_trip(name: Str, tenths: [i16]) -> Shipment {
  Shipment { name, produce: berries, minutes: 120, records: records_every(30, tenths) }
}

// These are passed, rejected and held for review.
pub const cold = berry_trip("cold", [0, 0, 0, 0, 0])
pub const spoiled = berry_trip("spoiled", [0, 0, 200, 0, 0])
pub const died = berry_trip("died", [0, 0, 0])

pub fn Shipment.dump(self) -> List<u8> {
  start = @departure().seconds() / 60
  dump_of(u8(@records[0].1.size), @records.map(((at, tenths)) => (start + at, tenths)))
}

fn Shipment.departure(self) -> Moment { time.parse(@departed) else panic("a departure is a time") }

fn Shipment.row(self) -> Text {
  arrived = @departure() + 1m * @minutes
  logger = @logger else "{@name}.tlog"
  "{@name},{@produce.name},{@departed},{arrived},{logger}{@more_cells}\n"
}

pub const usual_arguments = "loads.csv --products products.csv --aging aging.csv --loggers loggers"

// The files and the command line of one run.
pub type Setup { files: Map<Text, List<u8>> = Map(), arguments: Text = usual_arguments }

// The products are those of the shipments, and then any that are `unshipped`. `more_columns` end
// the header of the list of loads.
pub fn Setup.new(
  shipments: [Shipment],
  unshipped: [Produce] = [],
  more_columns: Str = "",
) -> Setup {
  var products = List<Produce>()
  for produce in shipments.map(shipment => shipment.produce) + unshipped {
    products.push_unique(produce)
  }

  rows = shipments.map(shipment => shipment.row())
  var setup = Setup {}
    .with_file("loads.csv", "{loads_header.trim()}{more_columns}\n{rows.join("")}")
    .with_file("products.csv", products_sheet(products))
    .with_file("aging.csv", aging_sheet(products))
  for shipment in shipments {
    setup.files["loggers/{shipment.name}.tlog"] = shipment.dump()
  }

  setup
}

// It has the optional column only if some product needs it.
fn products_sheet(products: [Produce]) -> Text {
  has_threshold = products.any(produce => produce.hidden_spell_hours is not none)
  var sheet = Text(products_header.trim())
  if has_threshold { sheet.add(",hidden_spell_hours") }
  for produce in products {
    sheet.add("\n{produce.name},{produce.range_low},{produce.range_high},{produce.freezes_at}")
    sheet.add(",{produce.allowed_hours},30")
    if has_threshold { sheet.add(",") }
    if produce.hidden_spell_hours is some(hours) { sheet.add("{hours}") }
  }

  sheet + "\n"
}

fn aging_sheet(products: [Produce]) -> Text {
  var sheet = "product,celsius,rate\n"
  for produce in products {
    for (celsius, rate) in produce.rates { sheet.add("{produce.name},{celsius},{rate}\n") }
  }

  sheet
}

// Adds a file, or replaces one.
pub fn Setup.with_file(take self, path: Str, contents: [u8]) -> Setup {
  @files[path] = copy contents
  self
}

pub fn Setup.with_arguments(take self, arguments: Str) -> Setup { Setup { ..self, arguments } }

pub fn Setup.with_options(take self, options: Str) -> Setup {
  @arguments.add(" {options}")
  self
}

// Plays the scene on a machine that has these files.
pub fn Setup.play(self, scene: fn()) {
  scenarios.run(main.main, autostart: false, () => {
    for path, contents in @files { write_file(path, contents) }
    scene()
  })
}

pub fn Setup.run(self) -> CommandResult {
  var result: CommandResult? = none
  @play(() => { result = run_command(@arguments) })
  result else panic("the scene was played")
}

// How many loads got each new verdict.
pub data Counts { pass: Int = 0, review: Int = 0, reject: Int = 0 }

// What a report ends with: the counts for each old verdict, and the list of hidden spells.
pub data Summary {
  old_accept: Counts = Counts {},
  old_reject: Counts = Counts {},
  unreadable: Counts = Counts {},
  hidden: List<Text> = [],
}

fn Summary.text(self) -> Text {
  """
    Verdicts compared:
      Old verdict  PASS  REVIEW  REJECT
      accept     {@old_accept.columns()}
      reject     {@old_reject.columns()}
      unreadable {@unreadable.columns()}

    Loads that hid a warm spell behind a good average: {@hidden.size}
    {@hidden.map(line => "  {line}\n").join("")}
    """
}

fn Counts.columns(self) -> Text {
  "{@pass}".pad_start(6) + "{@review}".pad_start(8) + "{@reject}".pad_start(8)
}

// Compares the whole output, which is the report on the loads, a blank line and the summary.
pub fn Setup.expect_report(self, exit_code: Int, report: Str, summary: Summary) {
  expect @run() == CommandResult { exit_code, stdout: "{report}\n\n{summary.text()}" }
}

// The output has these lines, among others.
pub fn Setup.expect_lines(self, exit_code: Int, lines: [Str]) {
  result = @run()
  expect result.exit_code == exit_code and result.stderr == ""
  for line in lines { expect result.stdout.lines().has(line) }
}

// The run ends with this message, and gives no verdicts.
pub fn Setup.expect_refusal(self, message: Str) {
  expect @run() == CommandResult { exit_code: 2, stderr: "shelf-life: {message}\n" }
}
