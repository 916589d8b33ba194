// The tables that the command prints and saves, and the history behind them.
import server/scenarios { run_command, write_file }
import ../growth { Growth }
import ../main { with_tool }
import ../rock { Rock }
import ../side { Side }
import ../species { parse_list }
import ../test_helpers/commands { printed, saved_bytes, saved_rows, small, two_lichens }
import ../test_helpers/habits { Habits, csv_of }

test "the saved and printed tables match a count of the patches" with scenarios {
  rock = Rock.new(160, 3)
  var growth = Growth.new(rock, parse_list(two_lichens), 3)
  growth.run_until(rock, 200)
  var by_holder = Map<Text, Int>(), by_colony = Map<Text, Int>()
  for patch in growth.ground.patches {
    holder = match patch {
      :living(id, _) => growth.ground.species_of(id).name
      :dead(_, since, _) if since > 191 * 365 => "Dead crust"
      else => "Bare rock"
    }

    by_holder.increment(holder)
    if patch is :living(id, _) { by_colony.increment("{id + 1}") }
  }

  expect by_holder.size == 4 and by_colony.size > 2
  with_tool(() => {
    run = run_command("two.csv -o out --seed 3 --ages 200 {small}")
    expect run.exit_code == 0
    cover = saved_rows("out/cover.csv")
    expect Map.of(cover, row => (row[1], row[3].to_int() else -1)) == by_holder
    expect Map.of(saved_rows("out/colonies.csv"), row => (row[1], row[4].to_int() else -1))
      == by_colony
    for at, row in cover {
      expect run.stdout.lines()[at + 1].words().list().join(" ")
        == row[1..].filter(cell => cell != "").join(" ")
    }
  })
}

test "a year's table is the same whichever other ages are chosen" with scenarios {
  with_tool(() => {
    alone = run_command("-o a --ages 120 {small}").stdout
    among = run_command("-o b --ages 120,0,45 {small}").stdout
    expect alone.starts_with("Year 120 ")
      and among.starts_with("Year 0 ")
      and among.ends_with(alone)
  })
}

test "whatever the list and the seed, other ages, sides and widths show the same history" (
  list: [Habits; 3],
  seed: Int,
  other_ages: [u8; 2],
  side: Side,
) with scenarios {
  with_tool(() => {
    write_file("list.csv", csv_of(list))
    common = "list.csv --seed={seed} --size 7"
    alone = printed("{common} -o alone --ages 150 --width 16")
    among = printed("{common} -o among --ages {other_ages[0]},150,{other_ages[1]} --width 16")
    expect among.contains(alone)
    expect printed("{common} -o turned --ages 150 --width 20 --from {side.name}") == alone
    expect saved_bytes("among/year-150.ppm") == saved_bytes("alone/year-150.ppm")
    for name in ["cover.csv", "colonies.csv"] {
      rows = saved_rows("alone/{name}")
      expect saved_rows("among/{name}").filter(row => row[0] == "150") == rows
      expect saved_rows("turned/{name}") == rows
    }
  })
}

// Grows a list of one rare lichen, given its growth, liking and lifespan.
fn printed_for_ring(habits: Str, options: Str) -> Text {
  write_file("ring.csv", "name,color,growth,likes,lifespan,spores\nRing,#e8922e,{habits},rare\n")
  printed("ring.csv --out out --width 16 {options}")
}

test "colonies that stopped spreading long ago are gone from the table" with scenarios {
  with_tool(() => {
    expect printed_for_ring("0.3,either,40", "--size 8 --seed 5 --ages 350") == """
      Year 350    colonies  patches  percent
      Ring               0        0      0.0
      Dead crust                  0      0.0
      Bare rock                2402    100.0

      """

    expect printed_for_ring("0.5,either,20", "--size 6 --seed 22 --ages 140") == """
      Year 140    colonies  patches  percent
      Ring               0        0      0.0
      Dead crust                  0      0.0
      Bare rock                1320    100.0

      """

    expect printed_for_ring("1.0,sun,55", "--size 10 --seed 1 --ages 350") == """
      Year 350    colonies  patches  percent
      Ring               0        0      0.0
      Dead crust                  0      0.0
      Bare rock                3586    100.0

      """
  })
}

test "a seed gives its known history while the colonies are young" with scenarios {
  with_tool(() => {
    expect printed_for_ring("0.3,either,40", "--size 8 --seed 5 --ages 200,260,285") == """
      Year 200    colonies  patches  percent
      Ring               1       45      1.9
      Dead crust                  0      0.0
      Bare rock                2357     98.1

      Year 260    colonies  patches  percent
      Ring               1      150      6.2
      Dead crust                 23      1.0
      Bare rock                2229     92.8

      Year 285    colonies  patches  percent
      Ring               1      111      4.6
      Dead crust                 26      1.1
      Bare rock                2265     94.3

      """

    built_in = printed("--out out --size 20 --width 16 --ages 90,160")
    expect printed("--out out --size 20 --width 40 --from northwest --ages 160,90,160") == built_in
    expect built_in == """
      Year 90          colonies  patches  percent
      Map lichen              4     1157      8.0
      Sunburst lichen         3     1272      8.8
      Rock shield             0        0      0.0
      Rim lichen              2     1454     10.1
      Rusty tile              4      467      3.2
      Salted shield           1      381      2.6
      Dust lichen             1     1034      7.2
      Dead crust                       0      0.0
      Bare rock                     8687     60.1

      Year 160         colonies  patches  percent
      Map lichen              6     1625     11.2
      Sunburst lichen         3     3865     26.7
      Rock shield             0        0      0.0
      Rim lichen              2     3021     20.9
      Rusty tile              2      365      2.5
      Salted shield           1     1587     11.0
      Dust lichen             1     1028      7.1
      Dead crust                     895      6.2
      Bare rock                     2066     14.3

      """
  })
}
