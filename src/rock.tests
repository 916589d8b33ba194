fn small_rock() -> Rock { Rock.new(80, each(0..4)) }

test "patches touch both ways, and all can be reached from the summit" {
  rock = small_rock()
  var reached = Set<Size>.of([0]), waiting: List<Size> = [0]
  while waiting.pop() is some(id) {
    for neighbor in rock.sites[id].neighbors {
      expect rock.sites[neighbor].neighbors.has(id)
      if reached.add(neighbor) { waiting.push(neighbor) }
    }
  }

  expect reached.size == rock.sites.size
}

test "sites lie on the surface, above the turf and apart" {
  rock = small_rock()
  for site in rock.sites {
    expect site.position.z >= 0 and rock.shape.distance(site.position).abs() < 0.3
    expect site.neighbors.all(
      other => (rock.sites[other].position - site.position).length() >= spacing
    )
  }
}

test "no rock is left without a site nearby" {
  rock = small_rock()
  for x in -40..40 {
    for z in 0..40 {
      point = rock.shape.hit(vec3(F32(x), -100, F32(z)), vec3(0, 1, 0)) else continue
      expect rock.grid.has_any_within(point, 1.5 * spacing)
    }
  }
}

test "the south side is sunnier, and the north side is damper" {
  rock = small_rock()
  south = rock.sites.filter(site => site.position.y < -20)
  north = rock.sites.filter(site => site.position.y > 20)
  expect south.count(site => site.sun > site.damp) > south.size / 2
  expect north.count(site => site.damp > site.sun) > north.size * 3 / 4
}
