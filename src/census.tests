import ./species { Species }
import ./test_helpers/layouts { huddle }

// By year 12, the second colony has lost its only patch, and one patch has died.
fn eight_patches() -> Ground {
  list: List<Species> = [
    Species { name: "Map, yellow", color: 0, growth: 1.0, lifespan: 10 },
    Species { name: "Shield", color: 0, growth: 1.0, overgrows: [0] },
  ]
  var ground = Ground.new(list, huddle(8))
  expect ground.settle(0, 0, 0) and ground.settle(0, 1, 0)
  expect ground.settle(1, 2, 400) and ground.settle(1, 3, 800)
  expect ground.spread(2, 1, 900) and ground.spread(0, 4, 1000) and ground.wither(0, 3650)
  ground
}

test "the printed table" {
  ground = eight_patches()
  expect text_table(ground, Census.of(ground, 12)) == """
    Year 12      colonies  patches  percent
    Map, yellow         1        1     12.5
    Shield              2        3     37.5
    Dead crust                   1     12.5
    Bare rock                    3     37.5

    """
}

test "dead crust counts as bare rock once it has flaked off" {
  ground = eight_patches()
  expect cover_csv(ground, [Census.of(ground, 18), Census.of(ground, 19)]) == """
    \u{feff}year,holder,colonies,patches,percent
    18,"Map, yellow",1,1,12.5
    18,Shield,2,3,37.5
    18,Dead crust,,1,12.5
    18,Bare rock,,3,37.5
    19,"Map, yellow",1,1,12.5
    19,Shield,2,3,37.5
    19,Dead crust,,0,0.0
    19,Bare rock,,4,50.0

    """
}

test "colonies of one species are listed apart, and one that's gone isn't listed" {
  ground = eight_patches()
  expect colonies_csv(ground, [Census.of(ground, 12)]) == """
    \u{feff}year,colony,species,landed,patches
    12,1,"Map, yellow",0,1
    12,3,Shield,1,2
    12,4,Shield,2,1

    """
}

fn percent_of(patches: Int, total: Int) -> Text {
  Census { year: 0, by_colony: [], by_species: [], dead: 0, bare: total }.percent(patches)
}

// The last two are ties. In floats, 0.15 would round down.
test percent_of {
  0, 3    => "0.0"
  1, 3    => "33.3"
  2, 3    => "66.7"
  3, 3    => "100.0"
  3, 2000 => "0.2"
  5, 2000 => "0.3"
}
