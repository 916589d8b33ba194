// The command's warnings of lichens that may stay as specks.
import server/scenarios { run_command, write_file }
import ../main { with_tool }
import ../species { Liking }
import ../test_helpers/commands { refused, run_list, small }

fn slow_warning(line: Int, name: Str) -> Text {
  "lichens: list.csv, line {line}: {name} grows 2 mm or less in a lifespan, "
    + "so it may stay as specks; raise its growth or lifespan\n"
}

test "a lichen that may stay as specks gets a warning, and the run goes on" with scenarios {
  with_tool(() => {
    usual = run_list("name,color,growth,likes\nArctic map,#bcc24e,0.02,either\n")
    expect usual.exit_code == 0 and usual.stderr == slow_warning(2, "Arctic map")
    expect usual.stdout == """
      Year 200    colonies  patches  percent
      Arctic map         3        5      0.1
      Dead crust                  0      0.0
      Bare rock                8084     99.9

      """

    given = run_list("""
        name,color,growth,likes,lifespan
        Arctic map,#bcc24e,0.02,either,5000
        Brief dust,#8fc096,0.5,either,4

        """)
    expect given.exit_code == 0 and given.stderr == slow_warning(3, "Brief dust")
    expect given.stdout == """
      Year 200    colonies  patches  percent
      Arctic map         4        9      0.1
      Brief dust         0        0      0.0
      Dead crust                  0      0.0
      Bare rock                8080     99.9

      """
  })
}

// Its growth is `excess` millionths of a millimeter above the most that makes 2 mm in a lifespan.
data NearLimit { lifespan: Years?, excess: Excess, likes: Liking, follows_empty_row: Bool }
type Years = Int where 1 <= it <= 100_000
type Excess = Int where -2 <= it <= 2

test "just the lichens that grow 2 mm or less in a lifespan get a warning, in order" (
  list: [NearLimit; 4],
) with scenarios {
  var text = "name,color,growth,likes,lifespan\n", warnings = ""
  for at, lichen in list {
    years = lichen.lifespan else 100
    millionths = 2_000_000 / years + lichen.excess
    growth = "{millionths / 1_000_000}.{(millionths % 1_000_000).zero_pad(6)}"
    lifespan = if lichen.lifespan is none { "" } else { "{years}" }
    name = "Lécanore {list.size - at}"
    if lichen.follows_empty_row { text += ",,,,\n" }
    text += " {name} ,#bcc24e,{growth},{lichen.likes.name},{lifespan}\n"
    if millionths * years <= 2_000_000 { warnings += slow_warning(text.count("\n"), name) }
  }

  with_tool(() => {
    write_file("list.csv", text)
    run = run_command("list.csv -o out --size 5 --width 16 --ages 0,1")
    expect run.exit_code == 0 and run.stderr == warnings
  })
}

test "a run that's refused gives only its refusal, even with a slow lichen" with scenarios {
  slow = "name,color,growth,likes\nArctic map,#bcc24e,0.02,either\n"
  with_tool(() => {
    expect run_list(slow + "Rim,red,1,sun\n")
      == refused("list.csv, line 3: color must look like #b9c93a")

    write_file("cover.csv", slow)
    expect run_command("cover.csv -o . {small}")
      == refused("cover.csv would overwrite the species list, so choose another folder")
  })
}
