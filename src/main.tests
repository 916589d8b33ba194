// These tests run the real main on a simulated machine.
import codec
import server/scenarios { read_file, read_file_bytes, run_command, write_file }
import ./picture { Picture }
import ./side { Side }
import ./test_helpers/commands {
  between, files_in, printed, refused, saved_bytes, saved_rows, saved_text, small, story_command,
  two_lichens,
}
import ./test_helpers/habits { Habits, csv_of }

const portrait_tag = `<image width="800" `

pub fn with_tool(scene: fn()) {
  scenarios.run(main, autostart: false, files: [("two.csv", two_lichens)], scene)
}

test "the saved and printed tables match a count of the patches" with scenarios {
  rock = Rock.new(160, 3)
  var growth = Growth.new(rock, parse_list(two_lichens), 3)
  growth.run_until(rock, 200)
  var by_holder = Map<Text, Int>(), by_colony = Map<Text, Int>()
  for patch in growth.ground.patches {
    holder = match patch {
      :living(id, _) => growth.ground.species_of(id).name
      :dead(_, since, _) if since > 191 * 365 => "Dead crust"
      else => "Bare rock"
    }

    by_holder.increment(holder)
    if patch is :living(id, _) { by_colony.increment("{id + 1}") }
  }

  expect by_holder.size == 4 and by_colony.size > 2
  with_tool(() => {
    run = run_command("two.csv -o out --seed 3 --ages 200 {small}")
    expect run.exit_code == 0
    cover = saved_rows("out/cover.csv")
    expect Map.of(cover, row => (row[1], row[3].to_int() else -1)) == by_holder
    expect Map.of(saved_rows("out/colonies.csv"), row => (row[1], row[4].to_int() else -1))
      == by_colony
    for at, row in cover {
      expect run.stdout.lines()[at + 1].words().list().join(" ")
        == row[1..].filter(cell => cell != "").join(" ")
    }
  })
}

test "a year's table is the same whichever other ages are chosen" with scenarios {
  with_tool(() => {
    alone = run_command("-o a --ages 120 {small}").stdout
    among = run_command("-o b --ages 120,0,45 {small}").stdout
    expect alone.starts_with("Year 120 ")
      and among.starts_with("Year 0 ")
      and among.ends_with(alone)
  })
}

test "whatever the list and the seed, other ages, sides and widths show the same history" (
  list: [Habits; 3],
  seed: Int,
  other_ages: [u8; 2],
  side: Side,
) with scenarios {
  with_tool(() => {
    write_file("list.csv", csv_of(list))
    common = "list.csv --seed={seed} --size 7"
    alone = printed("{common} -o alone --ages 150 --width 16")
    among = printed("{common} -o among --ages {other_ages[0]},150,{other_ages[1]} --width 16")
    expect among.contains(alone)
    expect printed("{common} -o turned --ages 150 --width 20 --from {side.name}") == alone
    expect saved_bytes("among/year-150.ppm") == saved_bytes("alone/year-150.ppm")
    for name in ["cover.csv", "colonies.csv"] {
      rows = saved_rows("alone/{name}")
      expect saved_rows("among/{name}").filter(row => row[0] == "150") == rows
      expect saved_rows("turned/{name}") == rows
    }
  })
}

// Grows a list of one rare lichen, given its growth, liking and lifespan.
fn printed_for_ring(habits: Str, options: Str) -> Text {
  write_file("ring.csv", "name,color,growth,likes,lifespan,spores\nRing,#e8922e,{habits},rare\n")
  printed("ring.csv --out out --width 16 {options}")
}

test "colonies that stopped spreading long ago are gone from the table" with scenarios {
  with_tool(() => {
    expect printed_for_ring("0.3,either,40", "--size 8 --seed 5 --ages 350") == """
      Year 350    colonies  patches  percent
      Ring               0        0      0.0
      Dead crust                  0      0.0
      Bare rock                2402    100.0

      """

    expect printed_for_ring("0.5,either,20", "--size 6 --seed 22 --ages 140") == """
      Year 140    colonies  patches  percent
      Ring               0        0      0.0
      Dead crust                  0      0.0
      Bare rock                1320    100.0

      """

    expect printed_for_ring("1.0,sun,55", "--size 10 --seed 1 --ages 350") == """
      Year 350    colonies  patches  percent
      Ring               0        0      0.0
      Dead crust                  0      0.0
      Bare rock                3586    100.0

      """
  })
}

test "a seed gives its known history while the colonies are young" with scenarios {
  with_tool(() => {
    expect printed_for_ring("0.3,either,40", "--size 8 --seed 5 --ages 200,260,285") == """
      Year 200    colonies  patches  percent
      Ring               1       45      1.9
      Dead crust                  0      0.0
      Bare rock                2357     98.1

      Year 260    colonies  patches  percent
      Ring               1      150      6.2
      Dead crust                 23      1.0
      Bare rock                2229     92.8

      Year 285    colonies  patches  percent
      Ring               1      111      4.6
      Dead crust                 26      1.1
      Bare rock                2265     94.3

      """

    expect printed("--out out --size 20 --width 16 --ages 90,160") == """
      Year 90          colonies  patches  percent
      Map lichen              4     1157      8.0
      Sunburst lichen         3     1272      8.8
      Rock shield             0        0      0.0
      Rim lichen              2     1454     10.1
      Rusty tile              4      467      3.2
      Salted shield           1      381      2.6
      Dust lichen             1     1034      7.2
      Dead crust                       0      0.0
      Bare rock                     8687     60.1

      Year 160         colonies  patches  percent
      Map lichen              6     1625     11.2
      Sunburst lichen         3     3865     26.7
      Rock shield             0        0      0.0
      Rim lichen              2     3021     20.9
      Rusty tile              2      365      2.5
      Salted shield           1     1587     11.0
      Dust lichen             1     1028      7.1
      Dead crust                     895      6.2
      Bare rock                     2066     14.3

      """
  })
}

test "there's a portrait of each age, of the size that was asked for" with scenarios {
  with_tool(() => {
    expect run_command("-o out --ages 0,1000 --from north {small}").exit_code == 0
    for name in ["year-000", "year-1000"] {
      ppm = read_file_bytes("out/{name}.ppm") else panic("{name} wasn't saved")
      expect ppm.strip_prefix("P6\n32 24\n255\n")?.size == 32 * 24 * 3
    }

    expect read_file("out/display.svg")?.count(portrait_tag) == 2
  })
}

// Grows the boulder of "two.csv --seed 3 --size 16" straight to one year, with no help from main.
fn portrait_alone(year: u8, side: Side) -> Picture {
  rock = Rock.new(160, 3)
  var growth = Growth.new(rock, parse_list(two_lichens), 3)
  growth.run_until(rock, year)
  portrait(View.new(rock, side, 32), Survey.of(rock, growth.ground, year))
}

test "each portrait and panel shows its own year, from the side that was asked for" with scenarios {
  side = each(Side.all)
  years: [u8; 3] = [61, 130, 200]
  pictures = years.map(year => portrait_alone(year, side))
  expect Set.of(pictures.map(picture => picture.to_ppm())).size == 3
  with_tool(() => {
    _ = printed("two.csv -o out --seed 3 --ages 200,61,130 --from {side.name} {small}")
    poster = saved_text("out/display.svg")
    expect poster.contains("Seen from the {side.name}.")
    panels = poster.cut_text("Who holds the rock").0.split_text(portrait_tag).list()[1..]
    expect panels.size == 3
    for index, year in years {
      expect saved_bytes("out/year-{Int(year).zero_pad(3)}.ppm") == pictures[index].to_ppm()
      expect codec.from_base64(between(panels[index], "base64,", `"`)) == pictures[index].to_bmp()
      expect between(panels[index], ">Year ", "<") == "{year}"

      figures = panels[index].split_text("<circle ").list()[1..].map(figure => {
        (between(figure, `x="31">`, "<"), between(figure, `"end">`, "%<"))
      })

      rows = saved_rows("out/cover.csv").filter(row => row[0] == "{year}")
      expect figures == rows.map(row => (row[1], row[4]))
    }
  })
}

test "the chart's bands are as thick as the table says, at each age" with scenarios {
  with_tool(() => {
    _ = printed("two.csv -o out --seed 3 --ages 61,130,200 {small}")
    poster = saved_text("out/display.svg")
    bands = poster.lines().filter(line => line.starts_with("<polygon ")).reversed()
    expect bands.size == 4
    for year in [61, 130, 200] {
      rows = saved_rows("out/cover.csv").filter(row => row[0] == "{year}")
      patches = rows.map(row => row[3].to_int() else panic("that's a count"))
      for index, band in bands {
        y = between(band, " {1580 * year / 200},", " ").to_float() else panic("that's a number")
        expect y.is_near(340.0 * F64(patches[index + 1..].sum()) / F64(patches.sum()), 0.051)
      }
    }
  })
}

test "a run replaces its own files and leaves others, and is seen from the east" with scenarios {
  expected = portrait_alone(130, :east).to_ppm()
  with_tool(() => {
    _ = printed("-o out --ages 61,130 --from north {small}")
    earlier = saved_bytes("out/year-061.ppm")
    _ = printed("two.csv -o out --seed 3 --ages 130 {small}")
    expect saved_bytes("out/year-061.ppm") == earlier
      and saved_bytes("out/year-130.ppm") == expected
    expect saved_rows("out/cover.csv").map(row => row[0]) == ["130", "130", "130", "130"]
  })
}

test "bad input exits with 2, and a failed save with 1" with scenarios {
  with_tool(() => {
    write_file("bad.csv", "name,color,growth,likes\nA,red,1,sun\n")
    expect run_command("bad.csv -o out") == refused("bad.csv, line 2: color must look like #b9c93a")

    expect run_command("missing.csv -o out") == refused("\"missing.csv\": no such file or folder")

    for options in [
      "",
      "-o out --ages soon",
      "-o out --size 4",
      "-o out --size 301",
      "-o out --width 0",
      "-o out --from above",
    ] {
      expect run_command(options).exit_code == 2
    }

    expect run_command("-o two.csv/out {small}").exit_code == 1
  })
}

test "whichever saved file the list is named after, the run is refused and changes none"
    with scenarios {
  (ages, file_count) = each(("61", 4), ("5,61", 5))
  reason = "would overwrite the species list, so choose another folder"
  with_tool(() => {
    _ = printed("-o out --ages {ages} {small}")
    earlier = files_in("out")
    expect earlier.size == file_count
    for name, contents in earlier {
      write_file("out/{name}", two_lichens)
      before = files_in("out")
      expect run_command("out/{name} -o out --ages {ages} {small}") == refused("{name} {reason}")
      expect files_in("out") == before
      write_file("out/{name}", contents)
    }

    write_file("cover.csv", two_lichens)
    expect run_command("cover.csv -o . {small}") == refused("cover.csv {reason}")
    expect saved_text("cover.csv") == two_lichens
  })
}

test "the story is never overwritten" with scenarios {
  name = each("cover.csv", "colonies.csv", "display.svg", "year-100.ppm")
  with_tool(() => {
    write_file("out/{name}", "year,event\n50,fire\n")
    before = files_in("out")
    expect run_command("--story out/{name} --out out --size 20 --width 16 --ages 100")
      == refused("{name} would overwrite the story, so choose another folder")

    expect files_in("out") == before
  })
}

test "the poster has the events that happened, and its chart drops in a fire's year"
    with scenarios {
  with_tool(() => {
    write_file("story.csv", "year,event,caption\n151,fire,Hot\n601,scrape,Too late\n")
    losses = between(printed("-o out --story story.csv --ages 600 {small}"), "fire killed ", "\n")
    poster = saved_text("out/display.svg")
    expect poster.contains(">Hot<") and poster.contains("Killed {losses}.")
    expect not poster.contains("Too late")

    living = poster.lines().filter(line => line.starts_with("<polygon "))[2]
    expect between(living, " {1580 * 150 / 600},", " ") != "340.0"
    expect between(living, " {1580 * 151 / 600},", " ") == "340.0"
  })
}

test "a second story is refused, and nothing is saved" with scenarios {
  with_tool(() => {
    command = story_command("year,event\n10,fire\n", "50")
    write_file("more.csv", "year,event\n20,scrape\n")
    run = run_command("{command} --story more.csv")
    expect run.exit_code == 2 and run.stdout == ""
    expect run.stderr.contains("--story was given twice") and files_in("out").is_empty()
  })
}

test "any option that's given twice is refused by name, even with the same value" with scenarios {
  once = "--out out --story story.csv --ages 40 --seed 1 --size 5 --from east --width 16"
  words = once.words().list()
  at = 2 * each(0..words.size / 2)
  again = "{words[at]}{each(" ", "=")}{words[at + 1]}"
  with_tool(() => {
    write_file("story.csv", "")
    run = run_command("{once} {again}")
    expect run.exit_code == 2 and run.stderr.contains("{words[at]} was given twice")
    expect files_in("out").is_empty()
  })
}

test "-o and --out are one option" with scenarios {
  folders = each("-o a --out b", "--out a -o b", "-o a -ob")
  with_tool(() => {
    run = run_command("{folders} --ages 0 {small}")
    expect run.exit_code == 2 and run.stderr.contains("--out was given twice")
    expect files_in("a").is_empty() and files_in("b").is_empty()
  })
}
