// What the tests of sheets, lists and stories share.
import ../sheet { InvalidSheet }

// Returns the line and the reason with which `parse` refuses the text, or "accepted".
pub fn refusal_by<T>(parse: fn(Str) -> T fails InvalidSheet, text: Str) -> Text {
  _ = parse(text) catch e { return "{e.line}: {e.reason}" }
  "accepted"
}

// The ways to write a blank cell.
pub table Blank | cell: Str {
  empty         | ""
  quoted        | "\"\""
  spaces        | " \t"
  hard_space    | "\u{a0}"
  no_width      | "\u{200b}"
  line_break    | "\"\r\n \""
}
