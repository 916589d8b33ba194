// Counts who holds how much rock, and writes the counts as tables.
import csv
import unicode
import ./calendar { days_per_year }
import ./ground { Ground, Patch }
import ./species { bare_name, dead_name, has_distinct_names }

pub data Census {
  year: Int,
  by_colony: List<Int>,   // living patches
  by_species: List<Int>,  // living patches
  dead: Int,              // patches under a dead crust
  bare: Int,
}

spec fn is_held_by_species(ground: Ground, patch: Patch, lichen: Int) -> Bool {
  patch is :living(id, _) and id < ground.colonies.size and ground.colonies[id].lichen == lichen
}

pub fn Census.of(ground: Ground, year: u16) -> Census {
  claim result.year == year

  // Each figure is exactly the number of such patches.
  claim result.by_colony.size == ground.colonies.size
    and result.by_species.size == ground.species.size
  claim every id in 0..ground.colonies.size {
    result.by_colony[id]
      == ground.patches.count(patch => patch is :living(owner, _) and owner == id)
  }

  claim every lichen in 0..ground.species.size {
    result.by_species[lichen]
      == ground.patches.count(patch => is_held_by_species(ground, patch, lichen))
  }

  claim result.dead
    == ground.patches.count(patch => patch is :dead(_, since, _) and year * 365 - since < 9 * 365)

  // No patch is counted twice or left out.
  claim result.by_species.sum() + result.dead + result.bare == ground.patches.size
  claim result.by_colony.sum() == result.by_species.sum()
  claim result.by_colony.sum() == ground.patches.count(patch => patch is :living(_, _))

  var by_colony = List.filled(ground.colonies.size, 0)
  var by_species = List.filled(ground.species.size, 0)
  var dead = 0, bare = 0
  for done, patch in ground.patches {
    invariant by_species.sum() + dead + bare == done

    if patch is :living(id, _) {
      by_colony[id] += 1
      by_species[ground.colonies[id].lichen] += 1
    } else if patch.is_clear(Int(year) * days_per_year) {
      bare += 1
    } else {
      dead += 1
    }
  }

  Census { year, by_colony, by_species, dead, bare }
}

pub fn Census.total(self) -> Int { @by_species.sum() + @dead + @bare }

// One line of the table. Only a species has colonies.
pub data Holder { name: Text, colonies: Int?, patches: Int }

pub fn Census.holders(self, ground: Ground) -> List<Holder> {
  require @by_species.size == ground.species.size, @by_colony.size <= ground.colonies.size

  spec list_size = ground.species.size
  claim result.size == list_size + 2
  claim every lichen in 0..list_size {
    result[lichen].name == ground.species[lichen].name
      and result[lichen].patches == @by_species[lichen]
      and result[lichen].colonies is some(count)
      and count == range_list(0, @by_colony.size)
        .count(id => ground.colonies[id].lichen == lichen and @by_colony[id] > 0)
  }

  claim result[list_size] == Holder { name: "Dead crust", colonies: none, patches: @dead }
  claim result[list_size + 1] == Holder { name: "Bare rock", colonies: none, patches: @bare }

  // No two rows have the same name.
  claim if has_distinct_names(ground.species) {
    every row in 0..result.size {
      every earlier in 0..row { result[earlier].name != result[row].name }
    }
  }

  var colonies = List.filled(@by_species.size, 0)
  for id, patches in @by_colony {
    if patches > 0 { colonies[ground.colonies[id].lichen] += 1 }
  }

  var holders = List<Holder>()
  for lichen, patches in @by_species {
    holders.push(Holder { name: ground.species[lichen].name, colonies: colonies[lichen], patches })
  }

  holders.push(Holder { name: dead_name, colonies: none, patches: @dead })
  holders.push(Holder { name: bare_name, colonies: none, patches: @bare })
  holders
}

// A species' number of colonies is how many held a living patch when they were counted, even though
// the table is written after more have landed.
pub proof fn table_counts_living_colonies(counted: Ground, later: Ground, year: u16, lichen: Size) {
  require identical(later.species, counted.species), counted.colonies.is_prefix_of(later.colonies)
  require lichen < counted.species.size

  claim Census.of(counted, year).holders(later)[lichen].colonies is some(count)
    and count == range_list(0, counted.colonies.size).count(id => {
      counted.colonies[id].lichen == lichen
        and counted.patches.any(patch => patch is :living(owner, _) and owner == id)
    })

  census = Census.of(counted, year)
  prove every id in 0..counted.colonies.size {
    (census.by_colony[id] > 0)
      == counted.patches.any(patch => patch is :living(owner, _) and owner == id)
  }
}

spec fn tenths_of_percent(part: Int, whole: Int) -> Int {
  require 0 <= part <= whole, whole > 0

  // It's off by half a tenth at most, and a tie goes up.
  claim -whole < 2 * (result * whole - 1000 * part) <= whole
  claim 0 <= result <= 1000

  (2000 * part + whole) / (2 * whole)
}

spec fn written_percent(part: Int, whole: Int) -> [u8] {
  require 0 <= part <= whole, whole > 0

  tenths = tenths_of_percent(part, whole)
  signed_decimal(tenths / 10) + ['.'] + signed_decimal(tenths % 10)
}

pub fn Census.percent(self, patches: Int) -> Text {
  require 0 <= patches <= @total(), @total() > 0
  claim result.bytes == written_percent(patches, @by_species.sum() + @dead + @bare)

  total = @total()
  tenths = patches.mul_div(1000, total, :half_up) else panic("a share is at most the whole")
  prove tenths == tenths_of_percent(patches, total)
  "{tenths / 10}.{tenths % 10}"
}

fn Census.cells(self, holder: Holder) -> List<Text> {
  require 0 <= holder.patches <= @total(), @total() > 0
  claim result.size == 4 and result[0] == holder.name
  claim result[1].bytes == if holder.colonies is some(count) { signed_decimal(count) } else { [] }
  claim result[2].bytes == signed_decimal(holder.patches)
  claim result[3].bytes == written_percent(holder.patches, @by_species.sum() + @dead + @bare)

  colonies = if holder.colonies is some(count) { "{count}" } else { "" }
  [holder.name, colonies, "{holder.patches}", @percent(holder.patches)]
}

// In these tables, `ground` may be later than a census, since colonies keep their ids for good.
pub fn text_table(ground: Ground, census: Census) -> Text {
  var rows: List<List<Text>> = [["Year {census.year}", "colonies", "patches", "percent"]]
  for holder in census.holders(ground) { rows.push(census.cells(holder)) }
  unicode.format_table(rows, [:left, :right, :right, :right])
}

// Without this, Excel doesn't read a CSV file as UTF-8.
const byte_order_mark = "\u{feff}"

pub fn cover_csv(ground: Ground, censuses: [Census]) -> Text {
  var out = csv.Writer.for_people(',', line_ending: :lf)
  out.write_row(["year", "holder", "colonies", "patches", "percent"])
  for census in censuses {
    for holder in census.holders(ground) {
      out.write_cell("{census.year}")
      for cell in census.cells(holder) { out.write_cell(cell) }
      out.end_row()
    }
  }

  byte_order_mark + out.take_text()
}

// Lists the colonies that are alive. They're numbered from 1, in the order that they landed.
pub fn colonies_csv(ground: Ground, censuses: [Census]) -> Text {
  var out = csv.Writer.for_people(',', line_ending: :lf)
  out.write_row(["year", "colony", "species", "landed", "patches"])
  for census in censuses {
    for id, patches in census.by_colony {
      if patches == 0 { continue }
      landed = ground.colonies[id].landed / days_per_year
      out.write_row([
        "{census.year}",
        "{id + 1}",
        ground.species_of(id).name,
        "{landed}",
        "{patches}",
      ])
    }
  }

  byte_order_mark + out.take_text()
}
