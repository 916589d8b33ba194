// The naturalist's list of lichens, and how it's read from CSV.
import csv
import ./name_index { NameIndex, matching_key }
import ./sheet { Column, InvalidSheet }

// The list that's used when the naturalist gives none.
pub const sample_csv: Str = embed "../species.csv"

// The table has these rows as well as one for each lichen.
pub const dead_name = "Dead crust"
pub const bare_name = "Bare rock"

pub type Liking = sun | damp | either
pub type Form = crust | rosette | powder

// How many spores land on a square meter of rock in a century.
pub table Spores | per_century: F64 {
  rare           | 25.0
  common         | 70.0
  abundant       | 180.0
}

pub type GrowthRate = F64 where it.is_finite() and it > 0.0, "must be more than 0"
pub type Lifespan = Int where it >= 1, "must be at least 1"

const default_form = Form.crust
const default_lifespan = 100
const default_spores = Spores.common

// Throughout the code, a `species` is one of these, and a `lichen` is its position in the list.
pub data Species {
  name: Text,
  color: u32,          // 0xrrggbb
  growth: GrowthRate,  // millimeters a year, where it's happiest
  likes: Liking = :either,
  overgrows: List<Int> = [],  // positions in the list
  form: Form = default_form,
  lifespan: Lifespan = default_lifespan,  // years that a patch lives, at the least
  spores: Spores = default_spores,
  line: Int = 0,  // where its row starts, if it was read from CSV
}

// In millimeters. It's about the width of a patch.
const speck_limit = 2.0

pub fn Species.warning(self) -> Text? {
  if @growth * F64(@lifespan) > speck_limit { return none }
  "{@name} grows {speck_limit} mm or less in a lifespan, so it may stay as specks; "
    + "raise its growth or lifespan"
}

// A cell that's blank or missing is none.
data Row {
  name: Text,
  color: Text,
  growth: GrowthRate,
  likes: Liking,
  overgrows: Text = "",
  form: Form?,
  lifespan: Lifespan?,
  spores: Spores?,
}

Row is csv.Csv

const columns = [
  Column { name: "name", loses: :spaces },
  Column { name: "color", loses: :padding },
  Column { name: "growth", loses: :padding },
  Column { name: "likes", loses: :spaces_and_capitals },
  Column { name: "overgrows", loses: :padding, is_optional: true },
  Column { name: "form", loses: :spaces_and_capitals, is_optional: true },
  Column { name: "lifespan", loses: :padding, is_optional: true },
  Column { name: "spores", loses: :spaces_and_capitals, is_optional: true },
]

// No lichen shares its name with another, or with one of the table's own rows.
pub spec fn has_distinct_names(list: [Species]) -> Bool {
  every at in 0..list.size {
    list[at].name != "Dead crust"
      and list[at].name != "Bare rock"
      and every earlier in 0..at { list[earlier].name != list[at].name }
  }
}

pub fn parse_list(contents: [u8]) -> List<Species> {
  claim if succeeds { has_distinct_names(result) }

  rows = sheet.rows<Row>(contents, columns)
  if rows.is_empty() {
    fail InvalidSheet { line: 1, reason: "the list has no lichens" }
  }

  index = NameIndex.of(rows.map(((_, row)) => row.name))
  table_keys = [matching_key(dead_name), matching_key(bare_name)]
  for position, (line, row) in rows {
    invariant every at in 0..position {
      name = rows[at].1.name
      name != dead_name and name != bare_name and index.find(name) == at
    }

    if name_problem(row.name) is some(reason) { fail InvalidSheet { line, reason } }
    if table_keys.has(matching_key(row.name)) {
      fail InvalidSheet { line, reason: "{row.name} is a row of the table, so choose another name" }
    }

    if index.find(row.name) != position {
      fail InvalidSheet { line, reason: "{row.name} is listed twice" }
    }
  }

  var list = List<Species>()
  for position, (line, row) in rows {
    invariant list.size == position and every at in 0..position { list[at].name == rows[at].1.name }

    color = parse_color(row.color)
      else fail InvalidSheet { line, reason: "color must look like #b9c93a" }
    overgrows = index.lichens_in(row.overgrows, line)
    if overgrows.has(position) {
      fail InvalidSheet { line, reason: "{row.name} can't overgrow itself" }
    }

    list.push(Species {
      name: row.name,
      color,
      growth: row.growth,
      likes: row.likes,
      overgrows,
      form: row.form else default_form,
      lifespan: row.lifespan else default_lifespan,
      spores: row.spores else default_spores,
      line,
    })
  }

  list
}

fn name_problem(name: Str) -> Str? {
  if name.is_empty() { return "a lichen needs a name" }
  if name.has(';') { return "a name can't have a semicolon" }
  if name.chars.any(c => c.is_unsafe_to_print()) { return "a name can't have control characters" }
  none
}

fn parse_color(text: Str) -> u32? {
  digits = try text.strip_prefix("#")
  if digits.size != 6 { return none }
  u32.of(try digits.parse_digits(16))
}
