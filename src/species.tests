import ./test_helpers/habits { Habits, csv_of }
import ./test_helpers/sheets { Blank, refusal_by }

const header = "name,color,growth,likes,overgrows,form,lifespan,spores\n"

fn refusal(rows: Str) -> Text { refusal_by(parse_list, header + rows) }

test "every column is read" {
  list = parse_list(
    header + "Map,#0aFF10,0.5,sun,,crust,400,abundant\nShield,#000000,2,damp,Map,rosette,50,rare\n"
  )
  expect list == [
    Species {
      name: "Map",
      color: 0x0aff10,
      growth: 0.5,
      likes: :sun,
      lifespan: 400,
      spores: :abundant,
      line: 2,
    },
    Species {
      name: "Shield",
      color: 0,
      growth: 2.0,
      likes: :damp,
      overgrows: [0],
      form: :rosette,
      lifespan: 50,
      spores: :rare,
      line: 3,
    },
  ]
}

test "the last four columns may be missing or blank" {
  expected = Species { name: "Map", color: 0x102030, growth: 1.0, likes: :either, line: 2 }
  expect parse_list("Name, Color, Growth, Likes\r\nMap, #102030, 1, either\r\n") == [expected]
  expect parse_list(header + "Map,#102030,1,either,,,,") == [expected]
}

test "a lichen may overgrow one that's listed later, in any spelling" {
  list =
    parse_list(header + "A,#000000,1,sun, c ;B;;b,,,\nB,#000000,1,sun,A,,,\nC,#000000,1,sun,,,,")
  expect list.map(species => species.overgrows) == [[2, 1], [0], []]
}

test "a list allows just the overgrowth that it names" (list: [Habits; 3]) {
  for lichen, species in parse_list(csv_of(list)) {
    for rival in 0..3 {
      expect species.overgrows.has(rival) == (rival != lichen and list[lichen].overgrows[rival])
    }
  }
}

test "a line break at the end of a name's cell isn't part of the name" {
  expect parse_list(header + "\"Map lichen\n\",#000000,1,sun,,,,")[0].name == "Map lichen"
}

test "a word may have any space around it, but a color only ordinary spaces and tabs" {
  space = each("\u{a0}", "\n")
  expect refusal("A, \t#000000\t ,1,\"{space}Sun{space}\",,\"{space}\",,") == "accepted"
  expect refusal("A,\"#000000{space}\",1,sun,,,,") == "2: color must look like #b9c93a"
}

table Piece    | text: Str  | is_space: Bool | is_printable: Bool {
  word         | "Map"      | false          | true
  accented     | "È"        | false          | true
  space        | " "        | true           | true
  hard_space   | "\u{a0}"   | true           | true
  tab          | "\t"       | true           | false
  line_feed    | "\n"       | true           | false
  vertical_tab | "\u{b}"    | true           | false
  separator    | "\u{2028}" | true           | false
  escape       | "\u{1b}"   | false          | false
  reversal     | "\u{202e}" | false          | false
}

type Pieces = List<Piece> where it.size <= 5

test "a name is kept without the space around it, or refused if that can't be printed" (
  pieces: Pieces,
) {
  row = "\"{pieces.map(piece => piece.text).join("")}\",#000000,1,sun,,,,"
  first = pieces.find_where(piece => not piece.is_space) else 0
  last = pieces.find_last_where(piece => not piece.is_space) else -1
  kept = pieces[first..last + 1]
  if kept.is_empty() or kept.any(piece => not piece.is_printable) {
    expect parse_list(header + row) fails InvalidSheet { line: 2, .. }
  } else {
    expect parse_list(header + row)[0].name == kept.map(piece => piece.text).join("")
  }
}

test "the name of a row is refused in any case, and with any space around it" {
  name = each("Bare rock", "BARE ROCK", "Dead crust", "dead Crust")
  space = each("", " ", "\u{a0}", "\n")
  expect refusal("\"{space}{name}{space}\",#000000,1,sun,,,,")
    == "2: {name} is a row of the table, so choose another name"
}

test "a mistake is refused with its line" {
  expect refusal("") == "1: the list has no lichens"
  expect refusal_by(parse_list, "") == "1: the list has no lichens"
  expect refusal("A,#000000,1,sun,,,,\na,#000000,1,sun,,,,") == "3: a is listed twice"
  expect refusal("A,#000000,1,sun,B,,,") == "2: B isn't in the list"
  expect refusal("A,#000000,1,sun,a,,,") == "2: A can't overgrow itself"
  expect refusal("A;B,#000000,1,sun,,,,") == "2: a name can't have a semicolon"
  expect refusal("A\u{1b}B,#000000,1,sun,,,,") == "2: a name can't have control characters"
  expect refusal(" ,#000000,1,sun,,,,") == "2: a lichen needs a name"
  expect refusal("A,{each("green", "#fff", "#12345g", "#+12345")},1,sun,,,,")
    == "2: color must look like #b9c93a"
  expect refusal("A,#000000,{each("0", "-1")},sun,,,,") == "2: growth must be more than 0"
  expect refusal("A,#000000,{each("nan", "inf", "1e999", "fast", "")},sun,,,,")
    .starts_with("2: growth ")
  expect refusal("A,#000000,1,sun,,,0,") == "2: lifespan must be at least 1"
  expect refusal("A,#000000,1,wind,,,,").starts_with("2: likes ")
  expect refusal("A,#000000,1").starts_with("2: ")
}

test "a missing column is blamed on the header, in a sentence" {
  expect parse_list("name,color,growth\nA,#000000,1") fails InvalidSheet {
    line: 1,
    reason: "the column \"likes\" is missing",
  }
}

test "a word that isn't allowed is refused with those that are" {
  reason = refusal("A,#000000,1,Sunny,,,,")
  expect ["sun", "damp", "either"].all(word => reason.contains(word))
}

fn with_capitals(word: Str, capitals: [Bool; 8]) -> Text {
  List
    .filled_by(word.size, at => {
      letter = word[at..at + 1]
      if capitals[at] { letter.upper_ascii() } else { Text(letter) }
    })
    .join("")
}

test "every word is read as itself, whichever of its letters are capitals" (capitals: [Bool; 8]) {
  (likes, form, spores) = (each(Liking.all), each(Form.all), each(Spores.all))
  words = [likes.name, form.name, spores.name].map(word => with_capitals(word, capitals))
  expect parse_list("likes,form,spores,name,color,growth\n{words.join(",")},SUN Map,#000000,1")
    == [Species { name: "SUN Map", color: 0, growth: 1.0, likes, form, spores, line: 2 }]
}

type BlankLines = Int where 0 <= it <= 3

test "whichever column has a mistake, the refusal gives its line and its name" (
  above: BlankLines,
  below: BlankLines,
) {
  names: List<Text> = header.trim().split(',').map(name => "{name}")
  cells: List<Text> = ["A", "#000000", "1", "sun", "", "crust", "9", "rare"]
  at = each(0..8)
  var headings = copy names, row = copy cells, line = above + 1
  var words: List<Text> = [names[at]]
  match each("misspelled", "missing", "wrong cell") {
    "misspelled" => {
      headings[at].add("x")
      words.push(headings[at])
    }
    "missing" => {
      if at >= 4 { return }  // These are optional.
      headings.remove(at)
      row.remove(at)
    }
    else => {
      row[at] = "x;y"
      line += below + 1
      match names[at] {
        "likes" => words += Liking.all.map(likes => "{likes.name}")
        "form" => words += Form.all.map(form => "{form.name}")
        "spores" => words += Spores.all.map(spores => "{spores.name}")
        "overgrows" => words = ["x isn't"]  // This one names the rival.
        else => {}
      }
    }
  }

  text = "\n".repeat(above) + headings.join(",") + "\n".repeat(below + 1) + row.join(",")
  message = refusal_by(parse_list, text)
  expect message.starts_with("{line}: ") and words.all(word => message.contains(word))
}

test "a misspelled column is refused" {
  expect parse_list("name,color,growth,likes,overgrow\nA,#000000,1,sun,") fails InvalidSheet {
    line: 1,
    ..,
  }
}

type EmptyRow = List<Blank> where it.size <= 10
type Gap = List<EmptyRow> where it.size <= 3

fn without_line(species: Species) -> Species { Species { ..species, line: 0 } }

test "empty rows of any width, anywhere below the header, change only line numbers" (
  above: BlankLines,
  gaps: [Gap; 3],
  is_crlf: Bool,
) {
  // The middle line of the last name looks like an empty row, but isn't one.
  rows = [header.trim(), "A,#000000,1,sun,,,,", "\"\n,,,\n\",#ffffff,2,damp,A,powder,9,rare"]
  ending = if is_crlf { "\r\n" } else { "\n" }
  var text = ending.repeat(above)
  for at, row in rows {
    text += row + ending
    for cells in gaps[at] { text += cells.map(blank => blank.cell).join(",") + ending }
  }

  list = parse_list(text)
  expect list.map(species => species.name) == ["A", ",,,"]
  expect list.map(without_line) == parse_list(rows.join("\n")).map(without_line)
  for mistake in ["B,red,1,sun,,,,", "B,#000000,0,sun,,,,", "B,#000000", "\"B"] {
    reason = refusal(mistake).trim_prefix("2: ")
    expect refusal_by(parse_list, text + mistake) == "{text.count("\n") + 1}: {reason}"
  }
}

test "a row with anything in any cell isn't skipped" {
  var cells = List.filled(each(1..11), Text(""))
  cells[each(0..cells.size)] = "x"
  expect refusal("A,#000000,1,sun,,,,\n" + cells.join(",")).starts_with("3: ")
}

test "a wrong cell is reported before a stray quote that's further down" {
  expect refusal(",,\nA,#000000,0,sun,,,,\n\"B") == "3: growth must be more than 0"
}

test "a damaged list is refused, or names only other lichens that it has" (
  position: u16,
  byte: u8,
) {
  var bytes = copy sample_csv.bytes
  bytes[Int(position) % bytes.size] = byte
  list = parse_list(bytes.utf8_lossy()) catch _ { return }
  for at, species in list {
    expect species.overgrows.all(rival => 0 <= rival < list.size and rival != at)
  }
}

expect parse_list(sample_csv).size == 7
expect parse_list(sample_csv).all(species => species.warning() is none)
