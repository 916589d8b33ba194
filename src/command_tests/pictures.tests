// The portraits and the poster that the command saves.
import codec
import server/scenarios { read_file, read_file_bytes, run_command, write_file }
import ../growth { Growth }
import ../main { with_tool }
import ../picture { Picture }
import ../portrait { portrait }
import ../rock { Rock }
import ../side { Side }
import ../species { parse_list }
import ../survey { Survey }
import ../test_helpers/commands {
  between, printed, saved_bytes, saved_rows, saved_text, small, two_lichens,
}
import ../view { View }

const portrait_tag = `<image width="800" `

test "there's a portrait of each age, of the size that was asked for" with scenarios {
  with_tool(() => {
    expect run_command("-o out --ages 0,1000 --from north {small}").exit_code == 0
    for name in ["year-000", "year-1000"] {
      ppm = read_file_bytes("out/{name}.ppm") else panic("{name} wasn't saved")
      expect ppm.strip_prefix("P6\n32 24\n255\n")?.size == 32 * 24 * 3
    }

    expect read_file("out/display.svg")?.count(portrait_tag) == 2
  })
}

// Grows the boulder of "two.csv --seed 3 --size 16" straight to one year, with no help from main.
fn portrait_alone(year: u8, side: Side) -> Picture {
  rock = Rock.new(160, 3)
  var growth = Growth.new(rock, parse_list(two_lichens), 3)
  growth.run_until(rock, year)
  portrait(View.new(rock, side, 32), Survey.of(rock, growth.ground, year))
}

test "each portrait and panel shows its own year, from the side that was asked for" with scenarios {
  side = each(Side.all)
  years: [u8; 3] = [61, 130, 200]
  pictures = years.map(year => portrait_alone(year, side))
  expect Set.of(pictures.map(picture => picture.to_ppm())).size == 3
  with_tool(() => {
    _ = printed("two.csv -o out --seed 3 --ages 200,61,130 --from {side.name} {small}")
    poster = saved_text("out/display.svg")
    expect poster.contains("Seen from the {side.name}.")
    panels = poster.cut_text("Who holds the rock").0.split_text(portrait_tag).list()[1..]
    expect panels.size == 3
    for index, year in years {
      expect saved_bytes("out/year-{Int(year).zero_pad(3)}.ppm") == pictures[index].to_ppm()
      expect codec.from_base64(between(panels[index], "base64,", `"`)) == pictures[index].to_bmp()
      expect between(panels[index], ">Year ", "<") == "{year}"

      figures = panels[index].split_text("<circle ").list()[1..].map(figure => {
        (between(figure, `x="31">`, "<"), between(figure, `"end">`, "%<"))
      })

      rows = saved_rows("out/cover.csv").filter(row => row[0] == "{year}")
      expect figures == rows.map(row => (row[1], row[4]))
    }
  })
}

test "a run replaces its own files and leaves others, and is seen from the east" with scenarios {
  expected = portrait_alone(130, :east).to_ppm()
  with_tool(() => {
    _ = printed("-o out --ages 61,130 --from north {small}")
    earlier = saved_bytes("out/year-061.ppm")
    _ = printed("two.csv -o out --seed 3 --ages 130 {small}")
    expect saved_bytes("out/year-061.ppm") == earlier
      and saved_bytes("out/year-130.ppm") == expected
    expect saved_rows("out/cover.csv").map(row => row[0]) == ["130", "130", "130", "130"]
  })
}

test "the chart's bands are as thick as the table says, at each age" with scenarios {
  with_tool(() => {
    _ = printed("two.csv -o out --seed 3 --ages 61,130,200 {small}")
    poster = saved_text("out/display.svg")
    bands = poster.lines().filter(line => line.starts_with("<polygon ")).reversed()
    expect bands.size == 4
    for year in [61, 130, 200] {
      rows = saved_rows("out/cover.csv").filter(row => row[0] == "{year}")
      patches = rows.map(row => row[3].to_int() else panic("that's a count"))
      for index, band in bands {
        y = between(band, " {1580 * year / 200},", " ").to_float() else panic("that's a number")
        expect y.is_near(340.0 * F64(patches[index + 1..].sum()) / F64(patches.sum()), 0.051)
      }
    }
  })
}

test "the poster has the events that happened, and its chart drops in a fire's year"
    with scenarios {
  with_tool(() => {
    write_file("story.csv", "year,event,caption\n151,fire,Hot\n601,scrape,Too late\n")
    losses = between(printed("-o out --story story.csv --ages 600 {small}"), "fire killed ", "\n")
    poster = saved_text("out/display.svg")
    expect poster.contains(">Hot<") and poster.contains("Killed {losses}.")
    expect not poster.contains("Too late")

    living = poster.lines().filter(line => line.starts_with("<polygon "))[2]
    expect between(living, " {1580 * 150 / 600},", " ") != "340.0"
    expect between(living, " {1580 * 151 / 600},", " ") == "340.0"
  })
}
