import ./test_helpers/sheets { Blank, refusal_by }

data Pair { left: Text, right: Text }
Pair is csv.Csv

const pair_columns = [
  Column { name: "left", loses: :padding },
  Column { name: "right", loses: :padding },
]

fn pairs_of(text: Str) -> List<(Int, Pair)> { rows<Pair>(text, pair_columns) }

data BlankColumn { place: u8, cells: [Blank; 3] }

fn with_columns(columns: [BlankColumn]) -> List<List<Text>> {
  var grid: List<List<Text>> = [["Right", "left"], ["\"a,\r\n\"\"b\"", ""], ["c", "D"]]
  for column in columns {
    at = Int(column.place) % (grid[0].size + 1)
    for row, blank in column.cells { grid[row].insert(at, blank.cell) }
  }

  grid
}

fn text_of(grid: [List<Text>], ending: Str = "\n") -> Text {
  grid.map(cells => cells.join(",") + ending).join("")
}

fn line_of(grid: [List<Text>], row: Size) -> Int { text_of(grid[..row]).count("\n") + 1 }

test "blank columns, however many and wherever, change nothing" (columns: List<BlankColumn>) {
  grid = with_columns(columns)
  expect pairs_of(each("", "\u{feff}") + text_of(grid, each("\n", "\r\n"))) == [
    (line_of(grid, 1), Pair { left: "", right: "a,\r\n\"b" }),
    (line_of(grid, 2), Pair { left: "D", right: "c" }),
  ]
}

test "anything under any blank heading is refused with its line and column" (
  columns: [BlankColumn; 3],
  is_alone: Bool,
) {
  var grid = with_columns(columns)
  (row, column) = (each(1, 2), each(0..5))
  if grid[0][column] == "left" or grid[0][column] == "Right" { return }
  if is_alone { grid[row] = List.filled(5, Text("")) }
  grid[row][column] = "x"
  expect refusal_by(pairs_of, text_of(grid))
    == "{line_of(grid, row)}: column {column + 1} has no heading"
}

test "a row may stop short of blank headings, but not of others, and can't outrun the header" {
  header = "left,,right,,\n"
  expect pairs_of(header + each("a,,b", "a,,b,", "a,,b,,")) == [(2, Pair { left: "a", right: "b" })]
  expect pairs_of(header + each("a", "a,", "a,,b,,,", "a,,b,,,c")) fails InvalidSheet {
    line: 2,
    reason: "a row has a different number of cells than the header",
  }
}

test "only blank headings may be repeated" {
  expect pairs_of("left, ,right, ").is_empty()
  expect pairs_of("\nleft,,right,{each("left", " LEFT")}") fails InvalidSheet {
    line: 2,
    reason: "two columns have the same name",
  }
}

test "a sheet with only blank columns is empty, but a blank row can't be above the header" {
  expect pairs_of(each(" ", ",,", ",,\r\n, ,\r\n")).is_empty()
  expect pairs_of(",\nleft,right\na,b") fails InvalidSheet { line: 1, .. }
}
