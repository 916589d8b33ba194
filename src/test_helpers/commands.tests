// Runs the command and reads what it saved, for tests that are inside `with_tool`.
import server/scenarios {
  CommandResult, main_host, read_file, read_file_bytes, run_command, write_file,
}

pub const small = "--size 16 --width 32"

// Every test's machine has this list as two.csv.
pub const two_lichens = """
  name,color,growth,likes,overgrows,spores
  Meek,#ffff00,0.5,either,,abundant
  Bold,#0000ff,0.3,either,Meek,abundant
  """

pub fn printed(arguments: Str) -> Text {
  run = run_command(arguments)
  expect run.exit_code == 0
  run.stdout
}

// The result of a run that's refused with this message.
pub fn refused(message: Str) -> CommandResult {
  CommandResult { exit_code: 2, stderr: "lichens: {message}\n" }
}

// Grows the list, as list.csv, for 200 years.
pub fn run_list(list: [u8]) -> CommandResult {
  write_file("list.csv", list)
  run_command("list.csv --out out --size 15 --width 16 --ages 200")
}

// Writes story.csv and any list.csv, and returns the arguments that play that story.
pub fn story_command(story: Str, ages: Str, list: Str? = none, seed: Int = 1) -> Text {
  write_file("story.csv", story)
  options = "--story story.csv --out out --size 20 --seed {seed} --width 16 --ages {ages}"
  text = list else return options
  write_file("list.csv", text)
  "list.csv {options}"
}

pub fn saved_text(path: Str) -> Text { read_file(path) else panic("{path} wasn't saved") }

pub fn saved_bytes(path: Str) -> List<u8> {
  read_file_bytes(path) else panic("{path} wasn't saved")
}

pub fn saved_rows(path: Str) -> List<List<Text>> {
  saved_text(path).lines()[1..].map(line => line.split(',').map(cell => "{cell}"))
}

pub fn files_in(folder: Str) -> Map<Text, List<u8>> {
  var files = Map<Text, List<u8>>()
  main_host().edit_disk(disk => {
    for path, contents in disk.files {
      if path.strip_prefix("{folder}/") is some(name) { files[name] = contents }
    }
  })

  files
}

pub fn between(text: Str, start: Str, end: Str) -> Text {
  rest = text.cut_text(start).1 else panic("{start} is missing")
  rest.cut_text(end).0
}
