// Reads the CSV files that people keep, and says where they're wrong.
import csv

pub data Mistake { message: Text }

pub fn mistake_at(line: Int, message: Str) -> Mistake {
  Mistake { message: "{message}, on line {line}" }
}

pub type Name = Text where not it.is_empty(), "can't be blank"

// Returns each row below the header, with its line number. Columns are found by their names, and
// any others are ignored. Only those that are `optional` may be missing.
pub fn rows_of<T: csv.Csv + Owned>(text: Str, optional: [Str] = []) -> List<(Int, T)>
    fails Mistake {
  columns = csv.column_names<T>()
  var reader = csv.reader(text, ',')
  header = read_header(edit reader, columns)

  // A file with several mistakes is refused for the first that these three steps find.
  if find_hidden_row(edit reader) is some(line) { fail mistake_at(line, stray_quote_message) }
  header.check(columns, optional)
  decode_rows<T>(text, header, optional)
}

// The names are trimmed, and that of an unused column is left empty.
data Header { line: Size, names: List<Text> }

fn read_header(edit reader: csv.Reader, used: [Text]) -> Header fails Mistake {
  _ = reader.next() catch problem { fail Mistake { message: "{problem}" } }
  names = reader.row.map(cell => Text(if used.has(cell.trim()) { cell.trim() } else { "" }))
  Header { line: reader.line, names }
}

fn Header.check(self, used: [Text], optional: [Str]) fails Mistake {
  if used.any(column => @names.count(name => name == column) > 1) {
    fail mistake_at(@line, "two columns have the same name")
  }

  for column in used {
    if not @names.has(column) and not optional.has(column) {
      fail Mistake { message: "there's no column named {column}" }
    }
  }
}

// Goes down the rows, and stops at the first that isn't valid CSV or isn't a valid T.
fn decode_rows<T: csv.Csv + Owned>(text: Str, header: Header, optional: [Str]) -> List<(Int, T)>
    fails Mistake {
  // A named reader refuses any name that's repeated, even an unused one. So it takes its names from
  // a line that's put above the file, and each line number that it gives is one too high.
  named = "{header.names.join(",")}\n{text.trim_prefix(byte_order_mark)}"
  options = csv.RecordOptions { allow_missing: optional, trim_cells: true }

  var rows = List<(Int, T)>()
  {
    var reader = csv.named_reader(named, ',')
    _ = reader.next()  // This is the file's own header.
    while reader.next() { rows.push((reader.line - 1, reader.decode<T>(options))) }
  } catch e {
    fail Mistake {
      message: match e {
        csv.ParseError(problem) => "{csv.ParseError { ..problem, line: problem.line - 1 }}"
        csv.RecordError(problem) => "{csv.RecordError { ..problem, line: problem.line - 1 }}"
      },
    }
  }

  rows
}

const byte_order_mark = "\u{feff}"

const stray_quote_message =
  "a cell has a line break and enough commas to be a whole row (is there a stray quote?)"

// All that's between two stray quotes is valid CSV for one cell, even if it was meant as rows. This
// returns the line of the first row that could hide another, from the header that the reader is on
// down to the last row that can be read.
fn find_hidden_row(edit reader: csv.Reader) -> Size? {
  column_count = reader.row.size
  while not could_hide_row(reader.row, column_count) {
    has_valid_row = reader.next() catch _ { false }
    if not has_valid_row { return none }
  }

  reader.line
}

// A hidden row is either in one cell, or shared out among those that lie between ditto marks.
fn could_hide_row(row: [Text], column_count: Int) -> Bool {
  dittoed = row.filter(cell => is_between_ditto_marks(cell)).join("")
  row.any(cell => looks_like_row(cell, column_count)) or looks_like_row(dittoed, column_count)
}

fn looks_like_row(text: Str, column_count: Int) -> Bool {
  (text.has('\n') or text.has('\r')) and text.count(",") + 1 >= column_count
}

// A ditto mark is alone in its cell, so what's between two begins and ends with a separator.
fn is_between_ditto_marks(cell: Str) -> Bool {
  [cell.bytes.first(), cell.bytes.last()].all(end => end is some(',' | '\r' | '\n'))
}
