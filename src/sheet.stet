// Reads the CSV files that people keep, and says where they're wrong.
import csv

pub data Mistake { message: Text }

pub fn mistake_at(line: Int, message: Str) -> Mistake {
  Mistake { message: "{message}, on line {line}" }
}

pub type Name = Text where not it.is_empty(), "can't be blank"

// Returns each row below the header, with its line number. Columns are found by their names, and
// any others are ignored. Only those that are `optional` may be missing.
pub fn rows_of<T: csv.Csv + Owned>(text: Str, optional: [Str] = []) -> List<(Int, T)>
    fails Mistake {
  check_for_stray_quotes(text)

  var rows = List<(Int, T)>()
  {
    columns = csv.column_names<T>()
    renamed = with_plain_header(text, columns)
    var reader = csv.named_reader(renamed, ',')
    for column in columns {
      if not reader.names.has(column) and not optional.has(column) {
        fail Mistake { message: "there's no column named {column}" }
      }
    }

    options = csv.RecordOptions { allow_missing: optional, trim_cells: true }
    while reader.next() { rows.push((reader.line, reader.decode<T>(options))) }
  } catch e {
    fail match e {
      Mistake(mistake) => mistake
      csv.ParseError(problem) => Mistake { message: "{problem}" }
      csv.RecordError(problem) => Mistake { message: "{problem}" }
    }
  }

  rows
}

// The CSV reader refuses any name that's repeated, so this replaces each unused column's name with
// its position. It trims the other names, and leaves every row on the line where it was.
fn with_plain_header(text: Str, used: [Text]) -> Text {
  var reader = csv.reader(text, ',')
  if not reader.next() { return text }

  names = List.filled_by(reader.row.size, position => {
    name = reader.row[position].trim()
    if used.has(name) { Text(name) } else { "{position}" }
  })

  lines_before = reader.line - 1
  header_lines = 1 + reader.row.sum(name => name.count("\n"))
  var body = text
  for _ in 0..lines_before + header_lines { body = body.cut('\n').1 else "" }
  "\n".repeat(lines_before) + names.join(",") + "\n".repeat(header_lines) + body
}

// All that's between two stray quotes is valid CSV for one cell, even if it was meant as rows.
fn check_for_stray_quotes(text: Str) fails Mistake {
  var reader = csv.reader(text, ','), column_count = 0
  loop {
    // `rows_of` reports invalid CSV when it gets there, after any earlier mistake.
    has_row = reader.next() catch _ { false }
    if not has_row { return }

    if column_count == 0 { column_count = reader.row.size }

    // Ditto marks in several columns share out a hidden row's commas among several cells.
    dittoed = reader.row.filter(cell => is_between_ditto_marks(cell)).join("")
    if could_hide_row(dittoed, column_count)
        or reader.row.any(cell => could_hide_row(cell, column_count)) {
      fail mistake_at(
        reader.line,
        "a cell has a line break and enough commas to be a whole row (is there a stray quote?)",
      )
    }
  }
}

fn could_hide_row(cell: Str, column_count: Int) -> Bool {
  (cell.has('\n') or cell.has('\r')) and cell.count(",") + 1 >= column_count
}

// A ditto mark is alone in its cell, so what's between two begins and ends with a separator.
fn is_between_ditto_marks(cell: Str) -> Bool {
  [cell.bytes.first(), cell.bytes.last()].all(end => end is some(',' | '\r' | '\n'))
}
