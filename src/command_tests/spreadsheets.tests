// The command reads what a spreadsheet saves, and saves what a spreadsheet can read.
import server/scenarios { CommandResult, run_command, write_file }
import ../main { with_tool }
import ../test_helpers/commands {
  files_in, printed, refused, run_list, saved_bytes, small, story_command,
}

test "a spreadsheet's empty rows are skipped" with scenarios {
  sheet = "\u{feff}name,color,growth,likes\r\n,,,\r\nLécanore,#dddad0,1,either\r\n , ,\"\",\r\n"
    + "Sunburst,#e8922e,1,sun\r\n,,,\r\n"
  stdout = """
    Year 200    colonies  patches  percent
    Lécanore           1     4376     54.1
    Sunburst           3     1588     19.6
    Dead crust                547      6.8
    Bare rock                1578     19.5

    """
  with_tool(() => {
    expect run_list(sheet) == CommandResult { exit_code: 0, stdout }
  })
}

test "an empty row counts as a line, but not as a lichen" with scenarios {
  with_tool(() => {
    expect run_list("name,color,growth,likes\nRim,#dddad0,1,either\n,,,\n,,,sun\n")
      == refused("list.csv, line 4: growth is empty, but must be a number")

    expect run_list("name,color,growth,likes\n,,,\n,,,\n")
      == refused("list.csv, line 1: the list has no lichens")
  })
}

test "a spreadsheet's blank columns are ignored" with scenarios {
  with_tool(() => {
    plain = run_list("name,color,growth,likes\nRim,#dddad0,1,sun\n")
    expect run_list("name,color,growth,likes,\nRim,#dddad0,1,sun,\n")
      == CommandResult { exit_code: 0, stdout: plain.stdout }
  })
}

test "a cell under a blank heading is refused, and nothing is saved" with scenarios {
  with_tool(() => {
    story = "year,event,,\n10,fire,,\n20,scrape,,north\n"
    expect run_command(story_command(story, "50"))
      == refused("story.csv, line 3: column 4 has no heading")

    expect files_in("out").is_empty()
  })
}

test "words with capitals are read, among blank columns too" with scenarios {
  with_tool(() => {
    list = """
      name,color,,growth,likes,form,spores,
      Gold,#e8922e,,1,Sun,Rosette,ABUNDANT,
      Dust,#8fc096, ,1,DAMP,Powder,Common,

      """
    story = ",year,event,side, ,\n,80,fire,south,,\n"
    expect printed(story_command(story, "100", list)) == """
      Year 100    colonies  patches  percent
      Gold               6     3305     22.9
      Dust               0        0      0.0
      Dead crust                  0      0.0
      Bare rock               11147     77.1

      Year 80: fire killed 3533 patches and 3 colonies

      """
  })
}

const not_utf8 = "this isn't UTF-8 text, so save the file as CSV UTF-8"

test "a Windows-1252 list is refused with its line, and with advice" with scenarios {
  with_tool(() => {
    expect run_list(concat(["name,color,growth,likes\r\nL", [0xe9], "canore,#dddad0,1,sun\r\n"]))
      == refused("list.csv, line 2: {not_utf8}")
  })
}

table BadBytes   | bytes: [u8] {
  windows_accent | [0xe9]
  windows_quote  | [0x92]
  utf16_mark     | [0xff, 0xfe]
  cut_short      | [0xe5, 0x9c]
  surrogate      | [0xed, 0xa0, 0x80]
}

test "wherever a list or a story stops being UTF-8, it's refused at that line" (
  lines_above: List<Text>,
  bad: BadBytes,
  rest: Text?,
) with scenarios {
  above = lines_above.join(each("\n", "\r\n", "é\"\n\n"))
  var contents = concat([above, bad.bytes])
  if rest is some(text) { contents += concat([text, "\n", bad.bytes]) }
  option = each("", "--story ")
  with_tool(() => {
    write_file("sheet.csv", contents)
    expect run_command("{option}sheet.csv --out out")
      == refused("sheet.csv, line {above.split('\n').count()}: {not_utf8}")

    expect files_in("out").is_empty()
  })
}

const utf8_mark: [u8] = [0xef, 0xbb, 0xbf]

test "a table with an accented name tells Excel that it's UTF-8" with scenarios {
  with_tool(() => {
    write_file("list.csv", "name,color,growth,likes\nLécanore,#dddad0,1,either\n")
    _ = printed("list.csv -o out --ages 0 {small}")
    expect saved_bytes("out/cover.csv")
      .starts_with(concat([utf8_mark, "year,holder,colonies,patches,percent\n0,Lécanore,"]))
  })
}

test "whatever the name, each CSV file begins with one mark, and nothing else does" with scenarios {
  name = each("Map", "Lécanore", "地衣", "\u{feff}Map", "=Map")
  list_mark = each("", "\u{feff}")
  with_tool(() => {
    write_file("list.csv", "{list_mark}name,color,growth,likes\n{name},#dddad0,1,either\n")
    expect printed("list.csv -o out --ages 0,90 --size 7 --width 16").starts_with("Year 0 ")
    files = files_in("out")
    expect files.has("cover.csv") and files.has("colonies.csv")
    for file, contents in files {
      if file.ends_with(".csv") {
        expect contents.starts_with(concat([utf8_mark, "year,"]))
      } else {
        expect not contents.starts_with(utf8_mark)
      }
    }
  })
}
