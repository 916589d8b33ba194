// These tests run the real main on a simulated machine. They cover its options, its exit codes and
// its care of its inputs, and command_tests/ has a file for each other topic.
import server/scenarios { run_command, write_file }
import ./test_helpers/commands {
  files_in, printed, refused, run_list, saved_text, small, story_command, two_lichens,
}

pub fn with_tool(scene: fn()) {
  scenarios.run(main, autostart: false, files: [("two.csv", two_lichens)], scene)
}

test "bad input exits with 2, and a failed save with 1" with scenarios {
  with_tool(() => {
    write_file("bad.csv", "name,color,growth,likes\nA,red,1,sun\n")
    expect run_command("bad.csv -o out") == refused("bad.csv, line 2: color must look like #b9c93a")
    expect run_command("missing.csv -o out") == refused("\"missing.csv\": no such file or folder")

    for options in [
      "",
      "-o out --ages soon",
      "-o out --size 4",
      "-o out --size 301",
      "-o out --width 0",
      "-o out --from above",
    ] {
      expect run_command(options).exit_code == 2
    }

    expect run_command("-o two.csv/out {small}").exit_code == 1
  })
}

test "a bad list is refused with its file and line" with scenarios {
  header = "name,color,growth,likes"
  with_tool(() => {
    expect run_list("{header}\nRim,#dddad0,1,sun,\n")
      == refused("list.csv, line 2: a row has a different number of cells than the header")
    expect run_list("{header}\nRim,#dddad0,1,Sunny\n")
      == refused("list.csv, line 2: likes must be one of the allowed values (sun, damp, either)")
    expect run_list("{header},overgrows\nRock shield,#b4c9a2,1,sun,ROCK  shield\n")
      == refused("list.csv, line 2: Rock shield can't overgrow itself")
  })
}

test "a second story is refused, and nothing is saved" with scenarios {
  with_tool(() => {
    command = story_command("year,event\n10,fire\n", "50")
    write_file("more.csv", "year,event\n20,scrape\n")
    run = run_command("{command} --story more.csv")
    expect run.exit_code == 2 and run.stdout == ""
    expect run.stderr.contains("--story was given twice") and files_in("out").is_empty()
  })
}

test "any option that's given twice is refused by name, even with the same value" with scenarios {
  once = "--out out --story story.csv --ages 40 --seed 1 --size 5 --from east --width 16"
  words = once.words().list()
  at = 2 * each(0..words.size / 2)
  again = "{words[at]}{each(" ", "=")}{words[at + 1]}"
  with_tool(() => {
    write_file("story.csv", "")
    run = run_command("{once} {again}")
    expect run.exit_code == 2 and run.stderr.contains("{words[at]} was given twice")
    expect files_in("out").is_empty()
  })
}

test "-o and --out are one option" with scenarios {
  folders = each("-o a --out b", "--out a -o b", "-o a -ob")
  with_tool(() => {
    run = run_command("{folders} --ages 0 {small}")
    expect run.exit_code == 2 and run.stderr.contains("--out was given twice")
    expect files_in("a").is_empty() and files_in("b").is_empty()
  })
}

test "whichever saved file the list is named after, the run is refused and changes none"
    with scenarios {
  (ages, file_count) = each(("61", 4), ("5,61", 5))
  reason = "would overwrite the species list, so choose another folder"
  with_tool(() => {
    _ = printed("-o out --ages {ages} {small}")
    earlier = files_in("out")
    expect earlier.size == file_count
    for name, contents in earlier {
      write_file("out/{name}", two_lichens)
      before = files_in("out")
      expect run_command("out/{name} -o out --ages {ages} {small}") == refused("{name} {reason}")
      expect files_in("out") == before
      write_file("out/{name}", contents)
    }

    write_file("cover.csv", two_lichens)
    expect run_command("cover.csv -o . {small}") == refused("cover.csv {reason}")
    expect saved_text("cover.csv") == two_lichens
  })
}

test "the story is never overwritten" with scenarios {
  name = each("cover.csv", "colonies.csv", "display.svg", "year-100.ppm")
  with_tool(() => {
    write_file("out/{name}", "year,event\n50,fire\n")
    before = files_in("out")
    expect run_command("--story out/{name} --out out --size 20 --width 16 --ages 100")
      == refused("{name} would overwrite the story, so choose another folder")

    expect files_in("out") == before
  })
}
