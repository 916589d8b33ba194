// Reads a CSV file that someone keeps by hand or in a spreadsheet.
import csv
import unicode

pub data InvalidSheet { line: Int, reason: Text }

// What a cell loses before it's read.
pub type Tidying =
  | padding  // the ordinary spaces and tabs around it
  | spaces   // the spaces of any kind and the line breaks around it
  | spaces_and_capitals

// A sheet has one of these for each field of its rows.
pub data Column { name: Str, loses: Tidying, is_optional: Bool = false }

// Returns each row with its line number.
pub fn rows<Row: csv.Csv + Owned>(contents: [u8], columns: [Column]) -> List<(Int, Row)> {
  var reader = csv.reader(utf8_text(contents), ',')
  decode<Row>(edit reader, columns) catch e {
    fail match e {
      csv.ParseError(error) => InvalidSheet { line: error.line, reason: "{error.kind.message()}" }
      csv.RecordError(error) => {
        hint = if error.hint.is_empty() { "" } else { " ({error.hint})" }
        InvalidSheet { line: reader.line, reason: "{error.column} {error.message}{hint}" }
      }
      InvalidSheet(invalid) => invalid
    }
  }
}

fn utf8_text(contents: [u8]) -> Str {
  if contents.utf8() is some(text) { return text }
  at = contents.find_invalid_utf8() else panic("it has an invalid byte")
  line = contents[..at].count(byte => byte == '\n') + 1
  fail InvalidSheet { line, reason: "this isn't UTF-8 text, so save the file as CSV UTF-8" }
}

fn decode<Row: csv.Csv + Owned>(edit reader: csv.Reader, columns: [Column]) -> List<(Int, Row)> {
  if not reader.next() { return [] }
  (header_line, headings) = (reader.line, reader.row.map(heading_of))
  names = headings.filter(heading => not heading.is_empty())
  if names.is_empty() and not next_filled_row(edit reader) { return [] }
  tidyings = match_columns(names, columns, header_line)

  optional = columns.filter(column => column.is_optional).map(column => column.name)
  options = csv.RecordOptions { allow_missing: optional }
  var decoded = List<(Int, Row)>()
  while next_filled_row(edit reader) {
    cells = headed_cells(reader, headings)

    // The library makes records only from CSV text, so each tidied row is written out again.
    var tidied = csv.Writer.for_programs(',')
    tidied.write_row(names)
    for at, cell in cells { tidied.write_cell(tidy(cell, tidyings[at])) }
    tidied.end_row()
    decoded.push((reader.line, csv.decode<Row>(tidied.take_text(), ',', options).remove(0)))
  }

  decoded
}

const padding = ascii_set(" \t")

fn tidy(cell: Str, loses: Tidying) -> Text {
  match loses {
    :padding => cell.trim_chars(padding)
    :spaces => unicode.trim(cell)
    :spaces_and_capitals => unicode.name_key(cell)
  }
}

fn heading_of(cell: Text) -> Text {
  if cell.is_blank() { "" } else { cell.trim().lower_ascii() }
}

// Checks the header's names, and returns the tidying for the cells under each.
fn match_columns(names: [Text], columns: [Column], line: Size) -> List<Tidying> {
  if Set.of(names).size < names.size { fail csv.ParseError { line, kind: :duplicate_column } }

  var tidyings = List<Tidying>()
  for name in names {
    // A misspelled optional column would otherwise be ignored without a word.
    found = columns.first_where(column => column.name == name) else {
      known = columns.map(column => column.name).join(", ")
      fail InvalidSheet { line, reason: "the column \"{name}\" isn't one of {known}" }
    }

    tidyings.push(found.loses)
  }

  for column in columns {
    if not column.is_optional and not names.has(column.name) {
      fail InvalidSheet { line, reason: "the column \"{column.name}\" is missing" }
    }
  }

  tidyings
}

fn next_filled_row(edit reader: csv.Reader) -> Bool {
  while reader.next() {
    if not reader.row.all(cell => cell.is_blank()) { return true }
  }

  false
}

// Returns the row without its cells under blank headings, which it may also stop short of.
fn headed_cells(reader: csv.Reader, headings: [Text]) -> List<Str> {
  (row, line) = (reader.row, reader.line)
  if row.size > headings.size or headings[row.size..].any(heading => not heading.is_empty()) {
    fail csv.ParseError { line, kind: :wrong_cell_count }
  }

  var cells = List<Str>()
  for at, cell in row {
    if not headings[at].is_empty() {
      cells.push(cell)
    } else if not cell.is_blank() {
      fail InvalidSheet { line, reason: "column {at + 1} has no heading" }
    }
  }

  cells
}
