import ./fixtures { mistake_in, stray_quote }

data Entry { id: Text }
Entry is csv.Csv

fn ids_in(text: Str) -> List<Text> { rows_of<Entry>(text).map(((_, entry)) => entry.id) }

type Line = Int where 0 <= it <= 4  // The header is line 0.
type Column = Int where 0 <= it <= 3
type Side = alone | before | after
data StrayQuote { line: Line, column: Column, side: Side }

// Quotes that touch text can join cells within a line, and so leave the one that spans lines with
// too few commas. That's just how a sound row with two notes looks, so it has to be taken.
fn reads_as_notes(text: Str, quotes: [StrayQuote]) -> Bool {
  quotes.any(quote => quote.side != :alone)
    and csv.rows(text, ',').any(row => row.any(cell => cell.has(',') and not cell.has('\n')))
}

// A sheet of four rows has to be refused or keep all four, when these quotes are added to its
// cells.
fn expect_no_row_lost(quotes: [StrayQuote], line_end: Str) {
  var lines: List<List<Text>> = [["a", "id", "b", "c"]]
  for id in 1..=4 { lines.push(["x", "{id}", "y", "z"]) }
  for quote in quotes {
    edit cell = lines[quote.line][quote.column]
    cell = match quote.side {
      :alone => "\""
      :before => "\"{cell}"
      :after => "{cell}\""
    }
  }

  text = lines.map(cells => cells.join(",")).join(line_end)
  is_refused = mistake_in(() => ids_in(text)) is not none
  expect is_refused or ids_in(text).size == 4 or reads_as_notes(text, quotes)
}

test "no row is lost between two stray quotes, wherever they are" {
  first = StrayQuote { line: each(0..=4), column: each(0..=3), side: :alone }
  second = StrayQuote { line: each(0..=4), column: each(0..=3), side: :alone }
  expect_no_row_lost([first, second], each("\n", "\r\n", "\n\n"))
}

test "no row is lost among ditto marks, in any of the cells of two rows running" {
  var quotes = List<StrayQuote>()
  for line in 1..=2 {
    for column in 0..=3 {
      if each(false, true) { quotes.push(StrayQuote { line, column, side: :alone }) }
    }
  }

  expect_no_row_lost(quotes, each("\n", "\r\n"))
}

test "ditto marks in three columns are refused, though no one cell has a row's commas" {
  text = each("id,a,b,c\n1,\",\",\"\n2,\",\",\"\n", "a,id,b,c\n\",\",\",z\nx,\",y,z\n")
  expect mistake_in(() => ids_in(text)) == "{stray_quote}, on line 2"
}

test "a note's commas aren't added to those of the other notes in its row" {
  other = each(`"c, d"`, `","`, "\"c,\nd\"")
  expect ids_in("id,a,b\n1,\"a,\nb\",{other}\n") == ["1"]
}

type RowQuotes = List<StrayQuote> where it.size <= 6

test "no row is lost among any number of stray quotes in the rows" (quotes: RowQuotes) {
  expect_no_row_lost(quotes.filter(quote => quote.line > 0), "\n")
}

table Piece | text: Str {
  comma     | ","
  word      | "x"
  quote     | `""`
  lf        | "\n"
  crlf      | "\r\n"
  cr        | "\r"
}

type Note = List<Piece> where it.size <= 10
type Width = Int where 2 <= it <= 6

test "a cell is refused exactly when it has a line break and a whole row's commas" (
  note: Note,
  width: Width,
  is_in_header: Bool,
) {
  cell = "\"{note.map(piece => piece.text).join("")}\""
  blanks = ",".repeat(width - 1)

  // The row with the note begins on line 3 or 6, after blank lines or a cell of two lines.
  (in_header, in_row, line) = if is_in_header { (cell[..], "", 3) } else { ("", cell[..], 6) }
  text = "\n\nid{blanks}{in_header}\n1{blanks}\"a\nb\"\n2{blanks}{in_row}\n3{blanks}\n"

  has_line_break = note.any(piece => piece is :lf | :crlf | :cr)
  if has_line_break and note.count(piece => piece == :comma) >= width - 1 {
    expect mistake_in(() => ids_in(text)) == "{stray_quote}, on line {line}"
  } else {
    expect ids_in(text) == ["1", "2", "3"]
  }
}

test "a stray quote is suggested, whatever else it does to its row" {
  text = each("id,a,b\n1,\",y\n2,x,\"\n", "\n\",a,id\n\",x,1\n", "id,a,b\n\",x,y\n1,x,y\n2,\",y\n")
  expect mistake_in(() => ids_in(text)) == "{stray_quote}, on line 2"
}

data Item { id: Text, size: Int? }
Item is csv.Csv

table Heading | text: Str          | name: Str {
  id          | "id"               | "id"
  padded_id   | "\" id\r\n\""      | "id"
  size        | "size"             | "size"
  padded_size | "\tsize "          | "size"
  capitals    | "ID"               | "ID"
  note        | "note"             | "note"
  padded_note | " note"            | "note"
  long_note   | "\"my\n\"\"note\"" | "my\n\"note"
  empty       | ""                 | ""
  quoted      | `""`               | ""
  space       | " "                | ""
}

// With only one column, any line break in a cell could hide a row.
type Headings = List<Heading> where 2 <= it.size <= 7
type LineCount = Int where 0 <= it <= 2

test "only the used columns' names matter, and each row keeps its line" (
  header: Headings,
  blank_lines: LineCount,
  has_mark: Bool,
  is_crlf: Bool,
) {
  line_end = if is_crlf { "\r\n" } else { "\n" }
  top = (if has_mark { "\u{feff}" } else { "" })
    + line_end.repeat(blank_lines)
    + header.map(heading => heading.text).join(",")
    + line_end

  // Each cell is the number of its column.
  text = top + List.filled_by(header.size, column => "{column}").join(",") + line_end
  names = header.map(heading => heading.name)
  if names.count(name => name == "id") > 1 or names.count(name => name == "size") > 1 {
    expect rows_of<Item>(text, optional: ["size"]) fails Mistake {
      message: "two columns have the same name, on line {blank_lines + 1}",
    }
  } else if names.find("id") is some(column) {
    expect rows_of<Item>(text, optional: ["size"])
      == [(top.count("\n") + 1, Item { id: "{column}", size: names.find("size") })]
  } else {
    expect rows_of<Item>(text, optional: ["size"]) fails Mistake {
      message: "there's no column named id",
    }
  }
}

test "a hidden row is reported first, then the header, and then the rows from the top" {
  dittoed = "\",1\n\",2\n"
  (text, message) = each(
    ("id,id\n{dittoed}", "{stray_quote}, on line 2"),
    ("id,size\na,big\nb\n{dittoed}", "{stray_quote}, on line 4"),
    ("size,size\n1\n", "two columns have the same name, on line 1"),
    ("name,size\n\"a\"b,1\n", "there's no column named id"),
    ("id,size\na,1.5\n\"b,1\n", "size: must be a whole number, on line 2"),
    ("id,size\na,1,2,\"b\n", "a row has a different number of cells than the header, on line 2"),
    // Nothing past invalid CSV can be read, so no hidden row is found there.
    (
      "id,size\na\nb\"c,1\n{dittoed}",
      "a row has a different number of cells than the header, on line 2",
    ),
    ("\nid,size\n\"a,1\n", "a quote isn't closed, on line 3"),
    ("\n\"id,size\n", "a quote isn't closed, on line 2"),
  )

  expect rows_of<Item>(text, optional: ["size"]) fails Mistake { message: Text(message) }
}
