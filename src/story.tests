import ./species { parse_list, sample_csv }
import ./test_helpers/sheets { refusal_by }

const header = "year,event,side,lichens,until,caption\n"

const sample_story: Str = embed "../story.csv"

fn events_of(text: Str) -> List<Event> { parse_story(text, parse_list(sample_csv)).events }

fn refusal(rows: Str) -> Text { refusal_by(events_of, header + rows) }

test "every column is read" {
  expect events_of(sample_story) == [
    Event { year: 120, kind: :fire, side: :south, caption: "A grass fire" },
    Event { year: 170, kind: :smog, lichens: [2, 5], until: 230, caption: "The mill burns coal" },
    Event { year: 200, kind: :shade, side: :west, until: 280, caption: "An oak grows up" },
    Event { year: 260, kind: :scrape, side: :north, caption: "A plow" },
  ]
}

test "a story needs only a year and an event, and may have no rows" {
  expect events_of("\u{feff} Event ,YEAR\r\n,\r\nsmog,0\r\n") == [Event { year: 0, kind: :smog }]
  expect events_of(each("", "\u{feff}", "year,event", "year,event\n,,,\n")).is_empty()
}

test "words and names match in any case, and with any space around them" {
  space = each("", " ", "\u{a0}", "\n")
  rows = [["5", "SHADE", "NorthEast", "", "10000", "Oak"], ["6", "Smog", "", "map LICHEN;", "", ""]]
  lines = rows.map(row => row.map(cell => "\"{space}{cell}{space}\"").join(","))
  expect events_of(header + lines.join("\n")) == [
    Event { year: 5, kind: :shade, side: :northeast, until: 10_000, caption: "Oak" },
    Event { year: 6, kind: :smog, lichens: [0] },
  ]
}

table Space   | text: Str {
  ordinary    | " "
  hard        | "\u{a0}"
  ogham       | "\u{1680}"
  em          | "\u{2003}"
  figure      | "\u{2007}"
  thin        | "\u{2009}"
  narrow_hard | "\u{202f}"
  ideographic | "\u{3000}"
}

type Run = List<Space> where 1 <= it.size <= 3

fn spaced(name: Str, run: Run) -> Text { name.replace(" ", run.map(space => space.text).join("")) }

fn list_of(first: Str, second: Str, overgrown: Str = "") -> List<Species> {
  parse_list(
    "name,color,growth,likes,overgrows\n{first},#000000,1,sun,\n{second},#000000,1,sun,{overgrown}"
  )
}

test "wherever names are matched, any run of spaces is as good as any other" (
  listed_with: Run,
  named_with: Run,
) {
  (listed, named) = (spaced("Old man's beard", listed_with), spaced("old MAN'S beard", named_with))
  list = list_of(listed, "Oldman's beard", overgrown: named)
  expect list[0].name == listed and list[1].overgrows == [0]
  story = parse_story("year,event,lichens\n1,smog,{named}\n2,plant,{named};{listed}", list)
  expect story.events.map(event => event.lichens) == [[0], [0]]

  expect list_of(listed, named) fails InvalidSheet { line: 3, .. }
  expect list_of("Other", listed, overgrown: named) fails InvalidSheet { line: 3, .. }
  for row in ["Bare rock", "dead crust"] {
    expect list_of(listed, spaced(row, named_with)) fails InvalidSheet { line: 3, .. }
  }
}

test "a tab or a line break can stand for the space in a listed name" {
  expect events_of(header + "1,smog,,\"Rock{each("\t", "\r\n", " \n")}shield\",,")[0].lichens == [2]
}

test "events go by year, and then in the file's order" (years: List<u8>) {
  var text = "year,event,caption\n", expected = List<(Int, Int)>()
  for row, year in years {
    text += "{year % 4},fire,{row}\n"
    expected.push((year % 4, row))
  }

  expect events_of(text).map(event => event.caption) == expected.sorted().map(pair => "{pair.1}")
}

test "a mistake is refused with its line" {
  expect refusal_by(events_of, "year,event,where\n")
    .starts_with("1: the column \"where\" isn't one of year, ")
  expect refusal_by(events_of, "year,side\n") == "1: the column \"event\" is missing"
  expect refusal("1,fire,,,,\n,,\n1,flood,,,,")
    == "4: event must be one of fire, scrape, smog, shade, plant"
  expect refusal("1,,,,,").starts_with("2: event must be ")
  expect refusal("1,fire,top,,,").starts_with("2: side must be one of east, northeast, ")
  expect refusal("1,smog,,Map lichen; Moss,,") == "2: Moss isn't in the list"
  expect refusal("1,smog,,;,,") == "2: lichens must name a lichen, or be blank for all"
  expect refusal("5,shade,,,{each(4, 5)},") == "2: until must be later than year"
}

test "a year outside 0 to 10000 is refused" {
  wrong = each("-1", "10001", "1.5", "soon", "99999999999999999999")
  expect refusal("{wrong},fire,,,,") == "2: year must be a whole number from 0 to 10000"
  expect refusal("0,smog,,,{wrong},") == "2: until must be a whole number from 0 to 10000"
  expect refusal(",fire,,,,").starts_with("2: year ") and refusal("10000,fire,,,,") == "accepted"
}

test "a control character in a caption is refused" {
  expect refusal("1,fire,,,,\"A{each("\0", "\t", "\n", "\u{1b}", "\u{7f}", "\u{85}")}fire\"")
    == "2: a caption can't have control characters"
}

test refusal {
  "1,fire,,Map lichen,,"   => "2: lichens must be blank for fire"
  "1,fire,,,2,"            => "2: until must be blank for fire"
  "1,scrape,,Map lichen,," => "2: lichens must be blank for scrape"
  "1,scrape,,,2,"          => "2: until must be blank for scrape"
  "1,smog,east,,,"         => "2: side must be blank for smog"
  "1,shade,,Map lichen,,"  => "2: lichens must be blank for shade"
}

test "a planting names exactly one lichen, and has no side or end" {
  expect events_of(
    header + "0, Plant ,,{each(" rock SHIELD", "Rock shield;", "Rock shield;rock shield")},,Hi"
  ) == [Event { year: 0, kind: :plant, lichens: [2], caption: "Hi" }]
  expect refusal("1,plant,,{each("", " ", ";", "Map lichen; Rim lichen")},,")
    == "2: lichens must name exactly one lichen for plant"
  expect refusal_by(events_of, "year,event\n1,plant")
    == "2: lichens must name exactly one lichen for plant"
  expect refusal("1,plant,,Moss,,") == "2: Moss isn't in the list"
  expect refusal("1,plant,east,Map lichen,,") == "2: side must be blank for plant"
  expect refusal("1,plant,,Map lichen,2,") == "2: until must be blank for plant"
}

test "a damaged story is refused, or still makes sense" (position: u16, byte: u8) {
  var bytes = copy sample_story.bytes
  bytes[Int(position) % bytes.size] = byte
  events = events_of(bytes.utf8_lossy()) catch _ { return }
  for event in events {
    expect event.lichens.all(lichen => 0 <= lichen < 7)
    if event.until is some(until) { expect until > event.year }
  }
}
