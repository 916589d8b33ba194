// What the command makes of a story's fires, scrapes, smogs and shades.
import server/scenarios { run_command, write_file }
import ../main { with_tool }
import ../test_helpers/commands { files_in, printed, refused, small, story_command }

test "a story in which nothing has happened yet changes no output" with scenarios {
  rows = each("", "201,fire\n201,shade\n201,smog\n201,scrape\n")
  with_tool(() => {
    write_file("story.csv", "year,event\n{rows}")
    expect printed("-o told --story story.csv --ages 200 {small}")
      == printed("-o plain --ages 200 {small}")
    expect files_in("told") == files_in("plain")
  })
}

test "an event comes before its year's count, and one after the last age doesn't happen"
    with scenarios {
  with_tool(() => {
    story = "\u{feff}Year,Event,Caption\r\n151,scrape,Too late to be seen\r\n,,\r\n150, Fire ,\"A hot, dry August\"\r\n"
    expect printed(story_command(story, "149,150")) == """
      Year 149         colonies  patches  percent
      Map lichen              6     1762     12.2
      Sunburst lichen         3     4103     28.4
      Rock shield             0        0      0.0
      Rim lichen              2     2807     19.4
      Rusty tile              2      451      3.1
      Salted shield           1     1660     11.5
      Dust lichen             1     1262      8.7
      Dead crust                     637      4.4
      Bare rock                     1770     12.2

      Year 150         colonies  patches  percent
      Map lichen              0        0      0.0
      Sunburst lichen         0        0      0.0
      Rock shield             0        0      0.0
      Rim lichen              0        0      0.0
      Rusty tile              0        0      0.0
      Salted shield           0        0      0.0
      Dust lichen             0        0      0.0
      Dead crust                   12662     87.6
      Bare rock                     1790     12.4

      Year 150: fire killed 12005 patches and 15 colonies

      """
  })
}

test "events of one year go in the file's order" with scenarios {
  with_tool(() => {
    list = """
      name,color,growth,likes,overgrows,lifespan
      Rim,#dddad0,0.6,either,,60
      Shield,#b4c9a2,1.1,either,Rim,50

      """
    story = "year,event,side,until\n120,scrape,,\n120,fire,,\n20,shade,south,80\n"
    expect printed(story_command(story, "119,120", list)) == """
      Year 119    colonies  patches  percent
      Rim                2     1997     13.8
      Shield             5     5107     35.3
      Dead crust                198      1.4
      Bare rock                7150     49.5

      Year 120    colonies  patches  percent
      Rim                0        0      0.0
      Shield             0        0      0.0
      Dead crust                  0      0.0
      Bare rock               14452    100.0

      Year 20: shade
      Year 120: scrape killed 7226 patches and 7 colonies
      Year 120: fire killed 0 patches and 0 colonies

      """
  })
}

test "a fire on one side spares the colonies on the other" with scenarios {
  with_tool(() => {
    write_file("story.csv", "year,event,side\n30,fire,southwest\n")
    stdout = printed("--story story.csv --out out --size 30 --seed 290 --width 16 --ages 30")
    expect stdout == """
      Year 30          colonies  patches  percent
      Map lichen              1       46      0.1
      Sunburst lichen         1       37      0.1
      Rock shield             0        0      0.0
      Rim lichen              0        0      0.0
      Rusty tile              0        0      0.0
      Salted shield           2      115      0.3
      Dust lichen             0        0      0.0
      Dead crust                     452      1.3
      Bare rock                    33302     98.1

      Year 30: fire killed 452 patches and 6 colonies

      """
  })
}

test "each smog kills the lichens that it names" with scenarios {
  with_tool(() => {
    story = """
      year,event,lichens,until
      100,smog,salted SHIELD,
      100,smog,Sunburst lichen; Dust lichen,130

      """
    expect printed(story_command(story, "100")) == """
      Year 100         colonies  patches  percent
      Map lichen              5     1486     10.3
      Sunburst lichen         0        0      0.0
      Rock shield             0        0      0.0
      Rim lichen              2     1749     12.1
      Rusty tile              3      590      4.1
      Salted shield           0        0      0.0
      Dust lichen             0        0      0.0
      Dead crust                    3761     26.0
      Bare rock                     6866     47.5

      Year 100: smog killed 622 patches and 1 colony
      Year 100: smog killed 3138 patches and 4 colonies

      """
  })
}

test "a smog lasts in full though a shorter one ends within it" with scenarios {
  with_tool(() => {
    story = "year,event,until\n170,smog,180\n150,smog,220\n"
    expect printed(story_command(story, "158,159,220")) == """
      Year 158         colonies  patches  percent
      Map lichen              0        0      0.0
      Sunburst lichen         0        0      0.0
      Rock shield             0        0      0.0
      Rim lichen              0        0      0.0
      Rusty tile              0        0      0.0
      Salted shield           0        0      0.0
      Dust lichen             0        0      0.0
      Dead crust                   12091     83.7
      Bare rock                     2361     16.3

      Year 159         colonies  patches  percent
      Map lichen              0        0      0.0
      Sunburst lichen         0        0      0.0
      Rock shield             0        0      0.0
      Rim lichen              0        0      0.0
      Rusty tile              0        0      0.0
      Salted shield           0        0      0.0
      Dust lichen             0        0      0.0
      Dead crust                       0      0.0
      Bare rock                    14452    100.0

      Year 220         colonies  patches  percent
      Map lichen              0        0      0.0
      Sunburst lichen         0        0      0.0
      Rock shield             0        0      0.0
      Rim lichen              0        0      0.0
      Rusty tile              0        0      0.0
      Salted shield           0        0      0.0
      Dust lichen             0        0      0.0
      Dead crust                       0      0.0
      Bare rock                    14452    100.0

      Year 150: smog killed 12005 patches and 15 colonies
      Year 170: smog killed 0 patches and 0 colonies

      """
  })
}

test "shades are printed in order of year, with no losses" with scenarios {
  with_tool(() => {
    rows = "Bare rock lichen,#aabbcc,1,either\nDead crusts,#aabb00,1,either\n"
    write_file("list.csv", "name,color,growth,likes\n{rows}")
    write_file("story.csv", "year,event,side,until\n90,shade,,\n20,shade,west,120\n")
    expect printed("list.csv --story story.csv --out out --size 15 --width 16 --ages 200") == """
      Year 200          colonies  patches  percent
      Bare rock lichen         1     3850     47.6
      Dead crusts              3     2107     26.0
      Dead crust                      558      6.9
      Bare rock                      1574     19.5

      Year 20: shade
      Year 90: shade

      """
  })
}

test "a bad story is refused with its file and line, and nothing is saved" with scenarios {
  (story, message) = each(
    (
      "year,event,lichens\n50,fire,\n,,\n900,smog,Beard lichen\n",
      "line 4: Beard lichen isn't in the list",
    ),
    ("year,event\n10,flood\n", "line 2: event must be one of fire, scrape, smog, shade, plant"),
    ("year,event,lichens\n10,smog,;\n", "line 2: lichens must name a lichen, or be blank for all"),
    ("year,event,until\n50,shade,50\n", "line 2: until must be later than year"),
    (
      "year,event,lichens,until\n10,plant,,\n",
      "line 2: lichens must name exactly one lichen for plant",
    ),
    (
      "year,event,lichens,until\n0,plant,Map lichen,\n900,plant,Map lichen; Rim lichen,\n",
      "line 3: lichens must name exactly one lichen for plant",
    ),
  )
  with_tool(() => {
    expect run_command(story_command(story, "100")) == refused("story.csv, {message}")
    expect run_command("--story missing.csv --out out").exit_code == 2
    expect files_in("out").is_empty()
  })
}
