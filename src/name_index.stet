// Finds lichens by their names, for the list and for the story.
import unicode
import ./sheet { InvalidSheet }

// Names match if their keys do, which ignore case and count any run of spaces as one.
pub fn matching_key(name: Str) -> Text { unicode.name_key(unicode.words(name).join(" ")) }

pub type NameIndex { positions: Map<Text, Int> }

pub fn NameIndex.of(names: [Text]) -> NameIndex {
  var positions = Map<Text, Int>()
  for position, name in names { _ = positions.get_or_insert(matching_key(name), position) }
  NameIndex { positions }
}

// Returns the position of the first name that matches.
pub fn NameIndex.find(self, name: Str) -> Int? { @positions.get(matching_key(name)) }

// Reads a cell that has names with semicolons between them, and returns each lichen once.
pub fn NameIndex.lichens_in(self, cell: Str, line: Int) -> List<Int> {
  var lichens = List<Int>()
  for name in cell.split(';') {
    if name.is_blank() { continue }
    lichen = @find(name) else fail InvalidSheet { line, reason: "{name.trim()} isn't in the list" }
    lichens.push_unique(lichen)
  }

  lichens
}
