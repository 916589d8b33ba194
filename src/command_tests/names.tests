// How the command matches lichens' names, and which it refuses.
import server/scenarios { CommandResult }
import ../main { with_tool }
import ../test_helpers/commands { files_in, printed, refused, run_list, story_command }

test "names match whatever the spaces inside them, and are shown as the list spells them"
    with scenarios {
  with_tool(() => {
    list = """
      name,color,growth,likes,overgrows
      Map  lichen,#bcc24e,1,either,
      Rock shield,#b4c9a2,1,either,Map lichen

      """
    story = "year,event,lichens\n120,smog,rock\u{a0}shield\n"
    expect printed(story_command(story, "119,120", list)) == """
      Year 119     colonies  patches  percent
      Map  lichen         1     4481     31.0
      Rock shield         3     1603     11.1
      Dead crust                   0      0.0
      Bare rock                 8368     57.9

      Year 120     colonies  patches  percent
      Map  lichen         1     4556     31.5
      Rock shield         0        0      0.0
      Dead crust                1662     11.5
      Bare rock                 8234     57.0

      Year 120: smog killed 1662 patches and 3 colonies

      """
  })
}

test "a lichen can't take the name of one of the table's own rows" with scenarios {
  header = "name,color,growth,likes\n"
  reason = "is a row of the table, so choose another name"
  with_tool(() => {
    expect run_list(header + "Rim,#dddad0,1,either\nBare rock,#aabbcc,1,either\n")
      == refused("list.csv, line 3: Bare rock {reason}")
    expect run_list(header + " dead CRUST ,#aabbcc,1,either\n")
      == refused("list.csv, line 2: dead CRUST {reason}")
    expect files_in("out").is_empty()

    longer = header + "Bare rock lichen,#aabbcc,1,either\nDead crusts,#aabb00,1,either\n"
    stdout = """
      Year 200          colonies  patches  percent
      Bare rock lichen         1     3850     47.6
      Dead crusts              3     2107     26.0
      Dead crust                      558      6.9
      Bare rock                      1574     19.5

      """
    expect run_list(longer) == CommandResult { exit_code: 0, stdout }
  })
}

test "a name that looks like another row's is refused" with scenarios {
  (rows, message) = each(
    ("Bare  rock,#aabbcc,1,sun\n", "2: Bare  rock is a row of the table, so choose another name"),
    ("Map\u{a0}lichen,#aabbcc,1,sun\nMap lichen,#bcc24e,1,sun\n", "3: Map lichen is listed twice"),
  )
  with_tool(() => {
    expect run_list("name,color,growth,likes\n{rows}") == refused("list.csv, line {message}")
    expect files_in("out").is_empty()
  })
}
