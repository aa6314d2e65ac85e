// shelf-life LOADS --products FILE --aging FILE --loggers FOLDER [--spells N]
//
// Reads the files, has each load assessed, and prints the report. Only this module touches files.
import cli
import io
import system
import tasks
import ./catalog
import ./logger { Logger }
import ./manifest { Load }
import ./report
import ./sheet { Mistake }
import ./summary { Summary }
import ./verdict { Outcome, assess }

// Judges refrigerated loads by the shelf life that they lost in transit.
// Exits with 0 if every load passes, 1 if any doesn't, 2 for bad input and 3 if output was lost.
data Options {
  loads: cli.File,         // a CSV of load, product, departed, arrived and logger
  products: cli.File,      // a CSV of each product's range and limits
  aging: cli.File,         // a CSV of product, celsius and rate
  loggers: cli.File,       // the folder that has the loggers' dumps
  spells: SpellLimit = 3,  // show up to N warm spells at each probe
}

type SpellLimit = Int where 0 <= it <= 1000

Options is cli.Cli {
  loads as "LOADS",
  products as "--products FILE",
  aging as "--aging FILE",
  loggers as "--loggers FOLDER",
  spells as "--spells N"
}

const max_dump_bytes = 10_000_000

data BadInput { message: Text }

fn read_sheet<T: Owned>(file: cli.File, parse: fn(Str) -> T fails Mistake) -> T {
  text = io.read_text(file.path()) catch e { fail BadInput { message: e.unquoted() } }
  parse(text) catch mistake { fail BadInput { message: "{file}: {mistake.message}" } }
}

fn read_loads(options: Options) -> List<Load> {
  tables = read_sheet(options.aging, text => catalog.read_tables(text))
  products = read_sheet(options.products, text => catalog.read_products(text, tables))
  read_sheet(options.loads, text => manifest.read_loads(text, products))
}

// Without this, a mistyped folder would look like a fleet that had lost every logger.
fn check_folder(folder: cli.File) {
  stat = io.stat(folder.path()) catch e { fail BadInput { message: e.unquoted() } }
  if stat?.kind != :folder { fail BadInput { message: "{folder}: no such folder" } }
}

// A dump that crashes the C module or doesn't fit in memory is one load's problem, so it only stops
// the task that it's read in.
fn examine(load: Load, loggers: Path) -> Outcome {
  // The outcome is that of the load's own logger. If that work is stopped, it's held for review.
  claim before read_and_assess(judged, folder) { identical(judged, load) and folder == loggers }
  claim read_and_assess returned result or (result is :unreadable(_) and describe_stop called)

  tasks.isolated(() => read_and_assess(load, loggers)) catch tasks.StopReport(stop) {
    Outcome.unreadable("{load.logger}: {describe_stop(stop)}")
  }
}

fn describe_stop(stop: tasks.StopReport) -> Text {
  if stop.reason == :memory { "there isn't enough memory for it" } else { "decoding it crashed" }
}

// Returns the path of a load's dump, which can't lead out of the loggers' folder.
fn find_dump(loggers: Path, logger: Str) -> Path {
  // It's a path in that folder, for the logger's own name or for where that name really leads.
  claim if succeeds { Path.resolve_inside returned result }
  claim before Path.resolve_inside(folder, name) {
    folder == loggers and (name == logger or io.real_path returned name)
  }

  claim before io.real_path(path) { path == system.any_path(logger) }
  claim never uses files except [Path.resolve_inside, io.is_within, io.real_path]

  loggers.resolve_inside(logger) catch :absolute_outside {
    // This path doesn't begin as the folder's does, but links may still take it there.
    path = system.any_path(logger)
    is_inside = io.is_within(path, loggers) catch _ { false }
    if not is_inside { fail system.OutsideError.absolute_outside }
    loggers.resolve_inside(io.real_path(path))
  }
}

// A logger that's missing, too large or damaged doesn't end the run either.
fn read_and_assess(load: Load, loggers: Path) -> Outcome {
  // A load is assessed only if its logger was read and decoded, and is otherwise held for review.
  claim if result is :assessed(_) { io.read returned _ and Logger.decode returned _ }
  claim result.verdict() == :review or Logger.decode returned _
  claim after io.read(_, _) returned _ { Logger.decode called }
  claim if Logger.decode returned _ { result is :assessed(_) }

  // However large a file is, no more than 10,000,000 bytes of it are asked for or decoded.
  claim never uses files except [find_dump, io.read]
  claim before io.read(_, max_bytes) { max_bytes == 10_000_000 }
  claim before Logger.decode(bytes, _, _) { bytes.size <= 10_000_000 }

  // It's judged on its own logger, trip and product.
  claim before io.read(path, _) {
    any find_dump(folder, name) returned found {
      folder == loggers and name == load.logger and found == path
    }
  }

  claim before Logger.decode(bytes, low, high) {
    last io.read returned contents
      and bytes == contents
      and low == load.product.range_low
      and high == load.product.range_high
  }

  claim if result is :assessed(assessment) {
    any Logger.decode returned dump { assessment == assess(dump, load.trip, load.product) }
  }

  if load.logger.is_empty() { return :unreadable("none is listed") }
  path = find_dump(loggers, load.logger) catch e {
    return :unreadable(match e {
      system.OutsideError(_) => "{load.logger}: it isn't a name inside the loggers' folder"
      io.Error(problem) => problem.unquoted()
    })
  }

  bytes = io.read(path, max_bytes: max_dump_bytes) catch e {
    if e.reason is not :too_large { return :unreadable(e.unquoted()) }
    return :unreadable("{load.logger}: it's larger than {max_dump_bytes.with_commas()} bytes")
  }

  dump = Logger.decode(bytes, load.product.range_low, load.product.range_high) catch damage {
    return :unreadable("{load.logger}: {damage.message}")
  }

  :assessed(assess(dump, load.trip, load.product))
}

// Returns whether every load passed. Only one logger's readings are in memory at a time.
fn print_report(loads: [Load], loggers: Path, spell_limit: SpellLimit) -> Bool {
  // No load is skipped, whatever came of those before it, unless the output is lost.
  claim before examine(load, folder) {
    loads.get(examine.calls.size) is some(next) and identical(load, next) and folder == loggers
  }

  claim if succeeds { examine.calls.size == loads.size }
  claim if fails { io.write_stdout failed _ }
  claim if succeeds {
    result == every examine returned outcome {
      outcome is :assessed(assessment) and assessment.verdict == :pass
    }
  }

  // It only succeeds once it has written a part for each load, and the summary.
  claim if succeeds { io.write_stdout never failed _ }
  claim if succeeds { io.write_stdout.calls.size == loads.size + 1 }

  var summary = Summary.new()
  for load in loads {
    outcome = examine(load, loggers)
    io.write_stdout(report.describe(load, outcome, spell_limit) + "\n")
    summary.add(load, outcome)
  }

  io.write_stdout(summary.text())
  summary.all_passed()
}

fn report_error(exit_code: u8, message: Str) -> u8 {
  io.report(exit_code, "shelf-life: {system.unquoted_line(message)}")
}

fn main() -> u8 {
  // Once the options are read, the exit code is 0 exactly when every load on the list passed.
  claim if cli.read returned _ { (result == 0) == (print_report returned true) }
  claim result != 0 or print_report returned true or cli.read failed _
  claim if print_report returned false { result == 1 }
  claim before print_report(loads, _, _) {
    last read_loads returned listed and identical(loads, listed)
  }

  // The list isn't empty, so 0 also means that at least one load was judged.
  claim before print_report(loads, _, _) { loads.size > 0 }

  claim before print_report(_, loggers, _) {
    last cli.read<Options> returned given and loggers == given.loggers.path()
  }

  options = cli.read<Options>("shelf-life") catch e { return cli.report(e) }
  loads = read_loads(options) catch e { return report_error(2, e.message) }
  check_folder(options.loggers) catch e { return report_error(2, e.message) }
  all_passed = print_report(loads, options.loggers.path(), options.spells) catch e {
    return report_error(3, "the report is incomplete: {e.unquoted()}")
  }

  if all_passed { 0 } else { 1 }
}
