import ./portrait { portrait }
import ./rock { Site }
import ./side { Side }
import ./species { Species }
import ./story { Event, Kind }
import ./view { View }

// A red colony holds the west of the rock. The east is held by another, of the given species.
fn halves(rock: Rock, eastern_lichen: Size) -> Ground {
  list: List<Species> = [
    Species { name: "red", color: 0xff0000, growth: 1.0 },
    Species { name: "blue", color: 0x0000ff, growth: 1.0 },
  ]

  // Each half is covered on day 0, so the ground is told that every patch is at the spores' spot.
  origins = [false, true].map(is_east => {
    Size(
      rock.sites.find_where(site => (site.position.x > 0) == is_east) else panic("a half is empty")
    )
  })

  sites = rock.sites.map(site => Site { ..site, position: Vec3.zero(), neighbors: origins })
  var ground = Ground.new(list, Frozen.of(sites))
  for colony, lichen in [Size(0), eastern_lichen] {
    for at, site in rock.sites {
      if Int(site.position.x > 0) != colony { continue }
      if ground.colonies.size == colony {
        expect ground.settle(lichen, at, 0)
      } else {
        expect ground.spread(colony, at, 0)
      }
    }
  }

  ground
}

test "a point is shown as belonging to a patch that's right there" {
  rock = Rock.new(80, 1)
  survey = Survey.of(rock, halves(rock, 0), 20)
  for sight in View.new(rock, Side.south, 80).sights {
    :rock(spot) = sight else continue
    thallus = survey.thallus_at(spot) else panic("the whole rock is covered")
    expect thallus.years.is_near(20, 0.01) and thallus.decay == 0
    if spot.position.x.abs() > 2 { expect thallus.colony == Int(spot.position.x > 0) }
    if spot.position.x.abs() > 5 { expect thallus.rivalry == 0 and thallus.inset > 2 }
  }
}

test "each species is painted in its color, on its own side" {
  rock = Rock.new(80, 1)
  view = View.new(rock, Side.south, 80)
  picture = portrait(view, Survey.of(rock, halves(rock, 1), 20))
  var west = shading.black, east = shading.black
  for index, sight in view.sights {
    :rock(spot) = sight else continue
    if spot.position.x < 0 { west += picture.pixels[index] } else { east += picture.pixels[index] }
  }

  expect west.r > 3 * west.b and east.b > 3 * east.r
}

test "a dark line runs between two colonies of one species" {
  rock = Rock.new(80, 1)
  picture = portrait(View.new(rock, Side.south, 200), Survey.of(rock, halves(rock, 0), 1))
  for y in 50..90 {
    row = picture.pixels[y * 200 + 70..y * 200 + 130].map(pixel => pixel.r)
    expect row.any(red => red < 0.05) and row.count(red => red > 0.2) > 30
  }
}

test "dead crust is shown until it has flaked off" {
  rock = Rock.new(50, 1)
  var ground = halves(rock, 1)
  for at in 0..rock.sites.size { expect ground.wither(at, 100 * 365) }
  (dead, flaked) = (Survey.of(rock, ground, 100), Survey.of(rock, ground, 109))
  for sight in View.new(rock, Side.south, 20).sights {
    :rock(spot) = sight else continue
    expect dead.thallus_at(spot) is some(thallus) and thallus.decay > 0.2
    expect flaked.thallus_at(spot) is none
  }
}

// Returns the rock's pixels after everything has died in year 100, of age or else of the event.
fn remains(kind: Kind, is_already_dead: Bool) -> List<Rgb> {
  rock = Rock.new(50, 1)
  var ground = halves(rock, 1)
  if is_already_dead {
    for at in 0..rock.sites.size { expect ground.wither(at, 100 * 365) }
  }

  ground.suffer(Event { year: 100, kind }, 25)
  view = View.new(rock, Side.south, 60)
  pixels = portrait(view, Survey.of(rock, ground, 100)).pixels
  var seen = List<Rgb>()
  for index, sight in view.sights {
    if sight is :rock(_) { seen.push(pixels[index]) }
  }

  seen
}

test "only the crust that a fire killed looks charred" {
  ordinary = remains(:shade, true)
  expect remains(:smog, false) == ordinary and remains(:fire, true) == ordinary
  expect ordinary.count(pixel => pixel.r < 0.06) < ordinary.size / 3
  expect remains(:fire, false).count(pixel => pixel.r < 0.06) > ordinary.size * 3 / 4
}
