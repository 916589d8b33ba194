// What the command makes of a story's plantings.
import server/scenarios { write_file }
import ../main { with_tool }
import ../test_helpers/commands { between, printed, saved_bytes, saved_rows, small, story_command }

test "a planting is counted in its own year, and printed as the list spells it" with scenarios {
  with_tool(() => {
    in_capitals = """
      year,event,lichens,caption
      0, Plant , dust LICHEN ,The first flake
      1,plant,Map lichen,Too late to be seen

      """
    named_twice = "year,event,lichens,,\n0,plant,\";dust\nlichen; Dust lichen;\"\n"
    expect printed(story_command(each(in_capitals, named_twice), "0")) == """
      Year 0           colonies  patches  percent
      Map lichen              0        0      0.0
      Sunburst lichen         0        0      0.0
      Rock shield             0        0      0.0
      Rim lichen              0        0      0.0
      Rusty tile              0        0      0.0
      Salted shield           0        0      0.0
      Dust lichen             1        1      0.0
      Dead crust                       0      0.0
      Bare rock                    14451    100.0

      Year 0: planted Dust lichen as colony 1

      """
  })
}

test "a planting after a scrape gets the next number" with scenarios {
  with_tool(() => {
    story = "year,event,lichens,until\n150,scrape,,\n150,plant,Rock shield,\n"
    expect printed(story_command(story, "149,150")) == """
      Year 149         colonies  patches  percent
      Map lichen              6     1762     12.2
      Sunburst lichen         3     4103     28.4
      Rock shield             0        0      0.0
      Rim lichen              2     2807     19.4
      Rusty tile              2      451      3.1
      Salted shield           1     1660     11.5
      Dust lichen             1     1262      8.7
      Dead crust                     637      4.4
      Bare rock                     1770     12.2

      Year 150         colonies  patches  percent
      Map lichen              0        0      0.0
      Sunburst lichen         0        0      0.0
      Rock shield             1        1      0.0
      Rim lichen              0        0      0.0
      Rusty tile              0        0      0.0
      Salted shield           0        0      0.0
      Dust lichen             0        0      0.0
      Dead crust                       0      0.0
      Bare rock                    14451    100.0

      Year 150: scrape killed 12005 patches and 15 colonies
      Year 150: planted Rock shield as colony 18

      """
  })
}

test "a planting doesn't take in a smog, and the run goes on" with scenarios {
  with_tool(() => {
    story = "year,event,lichens,until\n0,smog,,30\n29,plant,Map lichen,\n"
    expect printed(story_command(story, "29,100")) == """
      Year 29          colonies  patches  percent
      Map lichen              0        0      0.0
      Sunburst lichen         0        0      0.0
      Rock shield             0        0      0.0
      Rim lichen              0        0      0.0
      Rusty tile              0        0      0.0
      Salted shield           0        0      0.0
      Dust lichen             0        0      0.0
      Dead crust                       0      0.0
      Bare rock                    14452    100.0

      Year 100         colonies  patches  percent
      Map lichen              7     1809     12.5
      Sunburst lichen         0        0      0.0
      Rock shield             0        0      0.0
      Rim lichen              1      384      2.7
      Rusty tile              0        0      0.0
      Salted shield           1        1      0.0
      Dust lichen             1        5      0.0
      Dead crust                       0      0.0
      Bare rock                    12253     84.8

      Year 0: smog killed 0 patches and 0 colonies
      Year 29: planted Map lichen, which did not take in the smog

      """
  })
}

test "a smog that ends in a planting's year is over" with scenarios {
  with_tool(() => {
    story = "year,event,lichens,until\n30,plant,Map lichen,\n0,smog,,30\n"
    expect printed(story_command(story, "30")) == """
      Year 30          colonies  patches  percent
      Map lichen              1        1      0.0
      Sunburst lichen         0        0      0.0
      Rock shield             0        0      0.0
      Rim lichen              0        0      0.0
      Rusty tile              0        0      0.0
      Salted shield           0        0      0.0
      Dust lichen             0        0      0.0
      Dead crust                       0      0.0
      Bare rock                    14451    100.0

      Year 0: smog killed 0 patches and 0 colonies
      Year 30: planted Map lichen as colony 1

      """
  })
}

test "a smog that begins in a planting's year counts only if its row is earlier" with scenarios {
  with_tool(() => {
    story = """
      year,event,lichens,until
      0,plant,Rim lichen,
      0,smog,Rim lichen,
      0,scrape,,
      0,plant,Rim lichen,
      0,plant,Rusty tile,

      """
    expect printed(story_command(story, "0")) == """
      Year 0           colonies  patches  percent
      Map lichen              0        0      0.0
      Sunburst lichen         0        0      0.0
      Rock shield             0        0      0.0
      Rim lichen              0        0      0.0
      Rusty tile              1        1      0.0
      Salted shield           0        0      0.0
      Dust lichen             0        0      0.0
      Dead crust                       0      0.0
      Bare rock                    14451    100.0

      Year 0: planted Rim lichen as colony 1
      Year 0: smog killed 1 patch and 1 colony
      Year 0: scrape killed 0 patches and 0 colonies
      Year 0: planted Rim lichen, which did not take in the smog
      Year 0: planted Rusty tile as colony 2

      """
  })
}

test "a planting doesn't take until the summit's dead crust has flaked off" with scenarios {
  with_tool(() => {
    list = "name,color,growth,likes,lifespan,spores\nRim,#dddad0,2,either,1000,abundant\n"
    story = "year,event,lichens,until\n150,fire,,\n158,plant,Rim,\n159,plant,Rim,\n"
    expect printed(story_command(story, "158,159", list)) == """
      Year 158    colonies  patches  percent
      Rim                0        0      0.0
      Dead crust              14452    100.0
      Bare rock                   0      0.0

      Year 159    colonies  patches  percent
      Rim                1        1      0.0
      Dead crust                  0      0.0
      Bare rock               14451    100.0

      Year 150: fire killed 14452 patches and 4 colonies
      Year 158: planted Rim, which did not take on dead crust
      Year 159: planted Rim as colony 5

      """
  })
}

test "a planting takes a living summit only as the list allows, and is counted by its number"
    with scenarios {
  with_tool(() => {
    rows = ["Meek", "Meek", "Bold", "Meek", "Bold"].map(name => "1,plant,{name}\n").join("")
    write_file("story.csv", "year,event,lichens\n{rows}")
    expect printed("two.csv -o out --story story.csv --ages 1 {small}").ends_with("""

      Year 1: planted Meek as colony 1
      Year 1: planted Meek, which did not take on colony 1 (Meek)
      Year 1: planted Bold as colony 2
      Year 1: planted Meek, which did not take on colony 2 (Bold)
      Year 1: planted Bold, which did not take on colony 2 (Bold)

      """)
    expect saved_rows("out/colonies.csv") == [["1", "2", "Bold", "1", "1"]]
    expect saved_rows("out/cover.csv")[..2].map(row => row.join(","))
      == ["1,Meek,0,0,0.0", "1,Bold,1,1,0.0"]
  })
}

test "a failed planting names the colony that held the summit in its year" with scenarios {
  with_tool(() => {
    story = "year,event,lichens\n150,plant,Map lichen\n"
    expect printed(story_command(story, "200", seed: 13)) == """
      Year 200         colonies  patches  percent
      Map lichen              3      287      2.0
      Sunburst lichen         4      340      2.3
      Rock shield             2     1706     11.7
      Rim lichen              4     2826     19.4
      Rusty tile              4      423      2.9
      Salted shield           1      184      1.3
      Dust lichen             3      878      6.0
      Dead crust                     617      4.2
      Bare rock                     7275     50.0

      Year 150: planted Map lichen, which did not take on colony 14 (Rim lichen)

      """
  })
}

test "a failed planting gives the first reason that applies at its own turn" with scenarios {
  with_tool(() => {
    story = """
      year,event,lichens
      0,plant,Rim lichen
      0,plant,Map lichen
      0,plant,Rim lichen
      0,smog,Map lichen
      0,plant,Map lichen
      0,plant,Rock shield
      0,plant,Rim lichen
      0,fire,
      0,plant,Dust lichen
      0,plant,Map lichen

      """
    expect printed(story_command(story, "0")) == """
      Year 0           colonies  patches  percent
      Map lichen              0        0      0.0
      Sunburst lichen         0        0      0.0
      Rock shield             0        0      0.0
      Rim lichen              0        0      0.0
      Rusty tile              0        0      0.0
      Salted shield           0        0      0.0
      Dust lichen             0        0      0.0
      Dead crust                       1      0.0
      Bare rock                    14451    100.0

      Year 0: planted Rim lichen as colony 1
      Year 0: planted Map lichen, which did not take on colony 1 (Rim lichen)
      Year 0: planted Rim lichen, which did not take on colony 1 (Rim lichen)
      Year 0: smog killed 0 patches and 0 colonies
      Year 0: planted Map lichen, which did not take in the smog
      Year 0: planted Rock shield as colony 2
      Year 0: planted Rim lichen, which did not take on colony 2 (Rock shield)
      Year 0: fire killed 1 patch and 1 colony
      Year 0: planted Dust lichen, which did not take on dead crust
      Year 0: planted Map lichen, which did not take in the smog

      """
  })
}

test "a planting that fails changes no table, portrait or band of the chart" with scenarios {
  (rows, reason) = each(
    ("0,smog,,30\n29,plant,Rim lichen,\n", "in the smog"),
    ("0,plant,Rim lichen,\n21,fire,,\n23,plant,Rim lichen,\n", "on dead crust"),
  )
  with_tool(() => {
    write_file("tried.csv", "year,event,lichens,until\n{rows}")
    write_file("plain.csv", "year,event,lichens,until\n{rows.trim().cut_last('\n').0}")
    tried = printed("-o tried --story tried.csv --ages 600 {small}")
    plain = printed("-o plain --story plain.csv --ages 600 {small}")
    expect tried.strip_prefix(plain)?.cut(':').1
      == " planted Rim lichen, which did not take {reason}\n"
    for name in ["cover.csv", "colonies.csv", "year-600.ppm"] {
      expect saved_bytes("tried/{name}") == saved_bytes("plain/{name}")
    }

    bands = ["tried", "plain"].map(folder => {
      between(saved_bytes("{folder}/display.svg").utf8_lossy(), "<polygon ", "<path ")
    })

    expect bands[0] == bands[1]
  })
}
