import shading { vec3 }
import ./ground { Patch }
import ./rock { Site }
import ./test_helpers/layouts { row }

const old_crust = Patch.dead(0, 3650, :age)

// Three patches lie to the west and three to the east. From the west, they have an old crust, the
// rest of that colony, two of a second colony, one of another species, and nothing.
fn six_patches() -> Ground {
  species = Species { name: "lichen", color: 0, growth: 1.0, lifespan: 10 }
  sites = row(6).map(site => Site { ..site, position: site.position - vec3(5, 0, 0) })
  var ground = Ground.new([species, species], Frozen.of(sites))
  expect ground.settle(0, 0, 0) and ground.settle(0, 2, 1000) and ground.settle(1, 4, 2000)
  expect ground.spread(0, 1, 3000) and ground.spread(1, 3, 3000) and ground.wither(0, 3650)
  ground
}

fn line_after(edit ground: Ground, event: Event) -> Text {
  Outcome { event, effect: strike(edit ground, event, 5) }.line([])
}

test "a fire kills its side, however young, and leaves older crust as it was" {
  var ground = six_patches()
  expect line_after(edit ground, Event { year: 11, kind: :fire, side: :west })
    == "Year 11: fire killed 2 patches and 1 colony\n"
  expect ground.patches[..3] == [old_crust, :dead(0, 4015, :fire), :dead(1, 4015, :fire)]
  expect ground.patches[3..] == six_patches().patches[3..]

  // Its crust blocks everyone for nine years, and the colony that died there for good.
  expect not ground.spread(1, 2, 7300) and not ground.settle(0, 2, 7299)
  expect ground.settle(0, 2, 7300)
}

test "a scrape clears the dead too, but counts only the living" {
  var ground = six_patches()
  expect line_after(edit ground, Event { year: 11, kind: :scrape, side: :west })
    == "Year 11: scrape killed 2 patches and 1 colony\n"
  expect ground.patches[..3].all(patch => patch is :bare)
  expect ground.patches[3..] == six_patches().patches[3..]
  expect ground.spread(1, 2, 5000)
}

test "a smog kills the lichens that it names, or all, and a colony is lost only once" {
  var ground = six_patches()
  expect line_after(edit ground, Event { year: 11, kind: :smog, lichens: [1] })
    == "Year 11: smog killed 1 patch and 1 colony\n"
  expect ground.patches[..4] == six_patches().patches[..4]
  expect ground.patches[4] == :dead(2, 4015, :smog)
  expect line_after(edit ground, Event { year: 11, kind: :smog })
    == "Year 11: smog killed 3 patches and 2 colonies\n"
}
