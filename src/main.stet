// lichens [SPECIES.csv] --out FOLDER
import cli
import io
import system
import ./ages { Ages, default_ages }
import ./calendar { Year }
import ./census { Census, colonies_csv, cover_csv, text_table }
import ./display { Panel, display_svg }
import ./growth { Growth }
import ./portrait { portrait }
import ./rock { Rock }
import ./side { Side }
import ./species { Species, has_distinct_names, parse_list, sample_csv }
import ./story { Story, no_story, parse_story }
import ./survey { Survey }
import ./view { View }

type Centimeters = Int where 5 <= it <= 300
type Pixels = Int where 16 <= it <= 6000

// Grows rival lichens on a boulder, and shows who holds how much of it at each age.
data Options {
  species: cli.File?,         // a CSV list of lichens, in place of the seven built in
  out: cli.File,              // the folder to save in
  story: cli.File?,           // a CSV list of fires, scrapes, smog, shade and plantings
  ages: Ages = default_ages,  // the years to show
  seed: Int = 1,              // each seed gives another boulder and history
  size: Centimeters = 60,     // about how wide the boulder is
  from: Side = :east,         // the side that the portraits show
  width: Pixels = 1600,       // how wide the portraits are
}

Options is cli.Cli {
  species as "SPECIES",
  out as "-o --out FOLDER",
  story as "--story FILE",
  ages as "--ages YEARS",
  size as "--size CM",
  from as "--from SIDE",
  width as "--width PIXELS"
}

data BadInput { message: Text }

fn located(file: cli.File, line: Int, message: Str) -> Text {
  "{file.text()}, line {line}: {message}"
}

fn read_input(file: cli.File) -> List<u8> {
  io.read(file.path()) catch e { fail BadInput { message: "{e}" } }
}

fn read_species(file: cli.File?) -> List<Species> {
  claim if succeeds { has_distinct_names(result) }

  named = file else return parse_list(sample_csv) catch _ { panic("the built-in list is valid") }
  contents = read_input(named)
  parse_list(contents) catch e { fail BadInput { message: located(named, e.line, e.reason) } }
}

fn read_story(file: cli.File?, list: [Species]) -> Story {
  named = file else return no_story
  contents = read_input(named)
  parse_story(contents, list) catch e {
    fail BadInput { message: located(named, e.line, e.reason) }
  }
}

fn log_warnings(file: cli.File, list: [Species]) {
  for species in list {
    warning = species.warning() else continue
    Log.line("lichens: {system.unquoted_line(located(file, species.line, warning))}")
  }
}

const poster_name = "display.svg"
const cover_name = "cover.csv"
const colonies_name = "colonies.csv"

fn portrait_name(year: Year) -> Text { "year-{year.zero_pad(3)}.ppm" }

fn refuse_to_overwrite(options: Options, file: cli.File?, what: Str) {
  input = file else return
  for name in options.ages.years.map(portrait_name) + [poster_name, cover_name, colonies_name] {
    if io.is_same_file(input.path(), "{options.out.path()}/{name}") {
      fail BadInput { message: "{name} would overwrite the {what}, so choose another folder" }
    }
  }
}

fn prepare_folder(options: Options) {
  io.make_folders(options.out.path())
  refuse_to_overwrite(options, options.species, "species list")
  refuse_to_overwrite(options, options.story, "story")
}

fn save(options: Options, name: Str, contents: [u8]) {
  io.save("{options.out.path()}/{name}", contents)
}

// What the poster, the tables and the printout are made from.
data Exhibit {
  growth: Growth,          // as it is at the last age
  panels: List<Panel>,     // one for each age
  timeline: List<Census>,  // the ages, and the chart's years between them
}

// Each portrait is saved as soon as it's drawn, so that only one is held at full size.
fn grow_and_save_portraits(options: Options, list: [Species], story: Story) -> Exhibit {
  claim if succeeds { identical(result.growth.ground.species[..], list) }

  rock = Rock.new(F32(options.size * 10), options.seed)
  view = View.new(rock, options.from, options.width)
  var growth = Growth.new(rock, list, options.seed, story)
  var timeline = List<Census>(), panels = List<Panel>()
  for year in options.ages.with_years_between(story) {
    growth.run_until(rock, year)
    census = Census.of(growth.ground, u16(year))
    if options.ages.years.has(year) {
      picture = portrait(view, Survey.of(rock, growth.ground, year))
      save(options, portrait_name(year), picture.to_ppm())
      panels.push(Panel.new(census, picture))
    }

    timeline.push(census)
  }

  Exhibit { growth, panels, timeline }
}

fn save_poster_and_tables(options: Options, exhibit: Exhibit) {
  Exhibit { growth, panels, timeline } = exhibit
  poster = display_svg(growth.ground, options.from, panels, timeline, growth.outcomes)
  save(options, poster_name, poster)

  censuses = panels.map(panel => panel.census)
  save(options, cover_name, cover_csv(growth.ground, censuses))
  save(options, colonies_name, colonies_csv(growth.ground, censuses))
}

fn Exhibit.printout(self) -> Text {
  ground = @growth.ground
  var blocks = @panels.map(panel => text_table(ground, panel.census))
  if not @growth.outcomes.is_empty() {
    blocks.push(@growth.outcomes.map(outcome => outcome.line(ground.species)).join(""))
  }

  blocks.join("\n")
}

fn run(options: Options) {
  // A run that's refused has saved nothing, and given no warning.
  claim if fails BadInput(_) { io.save never called }
  claim if fails BadInput(_) { Log.line never called }

  // Its tables are only made for a list that gives each row a name of its own.
  claim before text_table(ground, _) { has_distinct_names(ground.species) }
  claim before cover_csv(ground, _) { has_distinct_names(ground.species) }
  claim before display_svg(ground, _, _, _, _) { has_distinct_names(ground.species) }

  list = read_species(options.species)
  story = read_story(options.story, list)
  prepare_folder(options)
  if options.species is some(file) { log_warnings(file, list) }

  exhibit = grow_and_save_portraits(options, list, story)
  save_poster_and_tables(options, exhibit)
  io.write_stdout(exhibit.printout())
}

fn main() -> u8 {
  options = cli.read<Options>("lichens", reject_repeats: true) catch e { return cli.report(e) }
  run(options) catch e {
    return match e {
      BadInput(bad) => io.report(2, "lichens: {system.unquoted_line(bad.message)}")
      io.Error(error) => io.report(1, "lichens: {error}")
    }
  }

  0
}
