// What befalls the boulder over the years, and how that's read from CSV.
import csv
import shading { Vec3 }
import ./calendar { Year }
import ./name_index { NameIndex }
import ./sheet { Column, InvalidSheet }
import ./side { Side }
import ./species { Species }

// The columns that each takes, besides `year`, `event` and `caption`.
pub table Kind | takes_side: Bool | takes_lichens: Bool | takes_until: Bool {
  fire         | true             | false               | false
  scrape       | true             | false               | false
  smog         | false            | true                | true
  shade        | true             | false               | true
  plant        | false            | true                | false
}

pub data Event {
  year: Year,
  kind: Kind,
  side: Side? = none,       // none for the whole boulder
  lichens: List<Int> = [],  // positions in the list, or empty for all of it
  until: Year? = none,      // none if it never ends
  caption: Text = "",
}

pub fn Event.covers(self, point: Vec3, radius: F32) -> Bool {
  @side?.covers(point, radius) else true
}

pub fn Event.names(self, lichen: Size) -> Bool { @lichens.is_empty() or @lichens.has(lichen) }

// The one that a planting names.
pub fn Event.lichen(self) -> Size {
  [lichen] = @lichens else panic("a planting names one lichen")
  lichen
}

fn Event.lasts_past(self, year: Int) -> Bool {
  @year <= year and not (@until is some(end) and end <= year)
}

fn Event.smogs(self, lichen: Size, year: Int) -> Bool {
  @kind is :smog and @lasts_past(year) and @names(lichen)
}

// The events are in the order that they happen.
pub type Story { pub readonly events: List<Event> }
  claim every at in 0..@events.size {
    every earlier in 0..at { @events[earlier].year <= @events[at].year }
  }

pub const no_story = Story { events: [] }

pub fn Story.of(take events: List<Event>) -> Story {
  events.sort_by(event => event.year)
  Story { events }
}

// A turn is a year in which an event happens or ends.
pub fn Story.turn_after(self, year: Int) -> Year? {
  claim if result is some(turn) { turn > year }
  claim every event in @events {
    if event.year > year { result is some(turn) and turn <= event.year }
  }

  var first: Year? = none
  for event in @events {
    turn = if event.year > year { event.year } else { event.until else continue }
    if turn > year { first = min(first else turn, turn) }
  }

  first
}

// Whether the lichen is in a smog when the event at this position happens. A smog that ends in that
// year is over, and one that begins in it counts only if it comes first.
pub fn Story.is_smogged_at(self, position: Size, lichen: Size) -> Bool {
  require position < @events.size
  claim result == any event in @events[..position] {
    event.kind is :smog
      and not (event.until is some(end) and end <= @events[position].year)
      and (event.lichens.is_empty() or event.lichens.has(lichen))
  }

  year = @events[position].year
  @events[..position].any(event => event.smogs(lichen, year))
}

// What the spans do to the boulder, from one turn to the next.
pub data Weather {
  smogged: List<Bool>,  // for each lichen
  shaded: List<Side?>,  // where none is the whole boulder
}

pub fn Weather.shades(self, point: Vec3, radius: F32) -> Bool {
  @shaded.any(side => side?.covers(point, radius) else true)
}

// The weather once the boulder has reached this age, for a list of so many lichens.
pub fn Story.weather(self, year: Int, list_size: Size) -> Weather {
  claim result.smogged.size == list_size and every lichen in 0..list_size {
    result.smogged[lichen] == any event in @events {
      event.kind is :smog
        and event.year <= year
        and not (event.until is some(end) and end <= year)
        and (event.lichens.is_empty() or event.lichens.has(lichen))
    }
  }

  smogged = List.filled_by(list_size, lichen => @events.any(event => event.smogs(lichen, year)))
  var shaded = List<Side?>()
  for event in @events {
    if event.kind is :shade and event.lasts_past(year) { shaded.push_unique(event.side) }
  }

  Weather { smogged, shaded }
}

data Row {
  year: Text,
  event: Text,
  side: Text = "",
  lichens: Text = "",
  until: Text = "",
  caption: Text = "",
}

Row is csv.Csv

const columns = [
  Column { name: "year", loses: :spaces },
  Column { name: "event", loses: :spaces_and_capitals },
  Column { name: "side", loses: :spaces_and_capitals, is_optional: true },
  Column { name: "lichens", loses: :padding, is_optional: true },
  Column { name: "until", loses: :spaces, is_optional: true },
  Column { name: "caption", loses: :spaces, is_optional: true },
]

pub fn parse_story(contents: [u8], list: [Species]) -> Story {
  index = NameIndex.of(list.map(species => species.name))
  var events = List<Event>()
  for (line, row) in sheet.rows<Row>(contents, columns) {
    events.push(parse_event(row, index, line))
  }

  Story.of(events)
}

fn parse_event(row: Row, index: NameIndex, line: Int) -> Event {
  year = parse_year("year", row.year, line)
  kind = Kind.from_name(row.event)
    else fail unknown_word("event", Kind.all.map(known => "{known.name}"), line)
  for (column, is_taken, is_blank) in [
    ("side", kind.takes_side, row.side.is_blank()),
    ("lichens", kind.takes_lichens, row.lichens.is_blank()),
    ("until", kind.takes_until, row.until.is_blank()),
  ] {
    if not is_taken and not is_blank {
      fail InvalidSheet { line, reason: "{column} must be blank for {kind.name}" }
    }
  }

  var event = Event { year, kind, caption: row.caption }
  if not row.side.is_blank() {
    side = Side.from_name(row.side)
      else fail unknown_word("side", Side.all.map(known => "{known.name}"), line)
    event.side = side
  }

  event.lichens = index.lichens_in(row.lichens, line)
  if kind is :plant and event.lichens.size != 1 {
    fail InvalidSheet { line, reason: "lichens must name exactly one lichen for plant" }
  }

  if event.lichens.is_empty() and not row.lichens.is_blank() {
    fail InvalidSheet { line, reason: "lichens must name a lichen, or be blank for all" }
  }

  if not row.until.is_blank() {
    until = parse_year("until", row.until, line)
    if until <= year {
      fail InvalidSheet { line, reason: "until must be later than year" }
    }

    event.until = until
  }

  if event.caption.chars.any(c => c.is_unsafe_to_print()) {
    fail InvalidSheet { line, reason: "a caption can't have control characters" }
  }

  event
}

fn parse_year(column: Str, cell: Str, line: Int) -> Year {
  if cell.to_int() is some(number) and Year.of(number) is some(year) { return year }
  fail InvalidSheet { line, reason: "{column} must be a whole number from 0 to 10000" }
}

fn unknown_word(column: Str, words: [Text], line: Int) -> InvalidSheet {
  InvalidSheet { line, reason: "{column} must be one of {words.join(", ")}" }
}
