import math { pi }

fn small_rock() -> Rock { Rock.new(80, each(0..4)) }

test "patches touch both ways, and all can be reached from the summit" {
  rock = small_rock()
  var reached = Set<Size>.of([0]), waiting: List<Size> = [0]
  while waiting.pop() is some(id) {
    for neighbor in rock.sites[id].neighbors {
      expect rock.sites[neighbor].neighbors.has(id)
      if reached.add(neighbor) { waiting.push(neighbor) }
    }
  }

  expect reached.size == rock.sites.size
}

test "the summit is straight above the boulder's middle" {
  position = small_rock().sites[summit].position
  expect position.x == 0 and position.y == 0 and position.z > 20
}

test "sites lie on the surface, above the turf and apart" {
  rock = small_rock()
  for site in rock.sites {
    expect site.position.z >= 0 and rock.shape.distance(site.position).abs() < 0.3
    expect site.neighbors.all(
      other => (rock.sites[other].position - site.position).length() >= spacing
    )
  }
}

test "no rock is left without a site nearby" {
  rock = small_rock()
  for x in -40..40 {
    for z in 0..40 {
      point = rock.shape.hit(vec3(F32(x), -100, F32(z)), vec3(0, 1, 0)) else continue
      expect rock.grid.has_any_within(point, 1.5 * spacing)
    }
  }
}

test "the south side is sunnier, and the north side is damper" {
  rock = small_rock()
  south = rock.sites.filter(site => site.position.y < -20)
  north = rock.sites.filter(site => site.position.y > 20)
  expect south.count(site => site.sun > site.damp) > south.size / 2
  expect north.count(site => site.damp > site.sun) > north.size * 3 / 4
}

// The percentages and the rate of spores both count patches in place of measuring the rock.
test "patches are of the usual size on every side" {
  rock = small_rock()
  for side in [
    vec3(1, 0, 0.6),
    vec3(0, 1, 0.6),
    vec3(-1, 0, 0.6),
    vec3(0, -1, 0.6),
    vec3(0, 0, 1),
  ] {
    toward = side.normalize_or_zero()
    center = rock.shape.hit(toward * 70, toward * -1) else panic("the ray missed")
    patches = rock.sites.count(site => (site.position - center).length() < 14)
    expect (F64(patches) * patch_area / (pi * 14.0 * 14.0) - 1.0).abs() < 0.1
  }
}
