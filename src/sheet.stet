// Reads a CSV file that someone keeps by hand or in a spreadsheet.
import csv

pub data InvalidSheet { line: Int, reason: Text }

// Returns each row with its line number. Only spaces and tabs are trimmed from its cells.
pub fn rows<Row: csv.Csv + Owned>(text: Str, optional_columns: [Str]) -> List<(Int, Row)> {
  decode<Row>(with_blank_rows_emptied(text), optional_columns) catch e {
    fail match e {
      csv.ParseError(error) => InvalidSheet { line: error.line, reason: "{error.kind.message()}" }
      csv.RecordError(error) => {
        hint = if error.hint.is_empty() { "" } else { " ({error.hint})" }
        InvalidSheet { line: error.line, reason: "{error.column} {error.message}{hint}" }
      }
      InvalidSheet(invalid) => invalid
    }
  }
}

fn decode<Row: csv.Csv + Owned>(text: Str, optional_columns: [Str]) -> List<(Int, Row)> {
  var reader = csv.named_reader(text, ',')
  if reader.names.is_empty() { return [] }
  reader.rename_columns(name => name.trim().lower_ascii())

  // A misspelled optional column would otherwise be ignored without a word.
  known = csv.column_names<Row>()
  if reader.names.first_where(name => not known.has(name)) is some(name) {
    reason = "the column \"{name}\" isn't one of {known.join(", ")}"
    fail InvalidSheet { line: reader.line, reason }
  }

  for name in known {
    if not reader.names.has(name) and not optional_columns.has(name) {
      fail InvalidSheet { line: reader.line, reason: "the column \"{name}\" is missing" }
    }
  }

  options = csv.RecordOptions { allow_missing: optional_columns, trim_cells: true }
  var decoded = List<(Int, Row)>()
  while reader.next() { decoded.push((reader.line, reader.decode<Row>(options))) }
  decoded
}

// Turns each row of blank cells below the header into as many empty lines as it spans. That has to
// be done first, since a reader with column names stops for good at a row of the wrong width.
fn with_blank_rows_emptied(text: Str) -> Text {
  var lines = text.split('\n').list(), reader = csv.reader(text, ','), is_header = true

  // Malformed CSV is left for `read_rows` to report in its turn.
  while reader.next() catch _ { false } {
    if not is_header and reader.row.all(cell => cell.is_blank()) {
      line_breaks = reader.row.sum(cell => cell.count("\n"))
      for line in reader.line..=reader.line + line_breaks { lines[line - 1] = "" }
    }

    is_header = false
  }

  lines.join("\n")
}
