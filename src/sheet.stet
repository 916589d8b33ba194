// Reads a CSV file that someone keeps by hand or in a spreadsheet.
import csv
import unicode

pub data InvalidSheet { line: Int, reason: Text }

// Returns each row with its line number. Only spaces and tabs are trimmed from its cells, except in
// a word column, whose cells lose their capitals and any space around them.
pub fn rows<Row: csv.Csv + Owned>(
  text: Str,
  optional_columns: [Str],
  word_columns: [Str] = [],
) -> List<(Int, Row)> {
  var reader = csv.reader(text, ',')
  decode<Row>(edit reader, optional_columns, word_columns) catch e {
    fail match e {
      csv.ParseError(error) => InvalidSheet { line: error.line, reason: "{error.kind.message()}" }
      csv.RecordError(error) => {
        hint = if error.hint.is_empty() { "" } else { " ({error.hint})" }
        InvalidSheet { line: reader.line, reason: "{error.column} {error.message}{hint}" }
      }
      InvalidSheet(invalid) => invalid
    }
  }
}

fn decode<Row: csv.Csv + Owned>(
  edit reader: csv.Reader,
  optional_columns: [Str],
  word_columns: [Str],
) -> List<(Int, Row)> {
  if not reader.next() { return [] }
  (header_line, headings) = (reader.line, reader.row.map(heading_of))
  names = headings.filter(heading => not heading.is_empty())
  if names.is_empty() and not next_filled_row(edit reader) { return [] }
  check_columns<Row>(names, optional_columns, header_line)

  options = csv.RecordOptions { allow_missing: optional_columns, trim_cells: true }
  var decoded = List<(Int, Row)>()
  while next_filled_row(edit reader) {
    var cells = headed_cells(reader, headings)
    for at, name in names {
      if word_columns.has(name) { cells[at] = unicode.name_key(cells[at]) }
    }

    // The library makes records only from CSV text, so each tidied row is written out again.
    var tidied = csv.Writer.for_programs(',')
    tidied.write_row(names)
    tidied.write_row(cells)
    decoded.push((reader.line, csv.decode<Row>(tidied.take_text(), ',', options).remove(0)))
  }

  decoded
}

fn heading_of(cell: Text) -> Text {
  if cell.is_blank() { "" } else { cell.trim().lower_ascii() }
}

fn check_columns<Row: csv.Csv>(names: [Text], optional_columns: [Str], line: Size) {
  if Set.of(names).size < names.size { fail csv.ParseError { line, kind: :duplicate_column } }

  // A misspelled optional column would otherwise be ignored without a word.
  known = csv.column_names<Row>()
  if names.first_where(name => not known.has(name)) is some(name) {
    fail InvalidSheet { line, reason: "the column \"{name}\" isn't one of {known.join(", ")}" }
  }

  for name in known {
    if not names.has(name) and not optional_columns.has(name) {
      fail InvalidSheet { line, reason: "the column \"{name}\" is missing" }
    }
  }
}

fn next_filled_row(edit reader: csv.Reader) -> Bool {
  while reader.next() {
    if not reader.row.all(cell => cell.is_blank()) { return true }
  }

  false
}

// Returns the row without its cells under blank headings, which it may also stop short of.
fn headed_cells(reader: csv.Reader, headings: [Text]) -> List<Text> {
  (row, line) = (reader.row, reader.line)
  if row.size > headings.size or headings[row.size..].any(heading => not heading.is_empty()) {
    fail csv.ParseError { line, kind: :wrong_cell_count }
  }

  var cells = List<Text>()
  for at, cell in row {
    if not headings[at].is_empty() {
      cells.push(cell)
    } else if not cell.is_blank() {
      fail InvalidSheet { line, reason: "column {at + 1} has no heading" }
    }
  }

  cells
}
