import ./test_helpers/layouts { huddle, row }

// Species 1 overgrows species 0. Species 2 names itself, which a list read from CSV never does.
fn three_patches() -> Ground {
  list: List<Species> = [
    Species { name: "meek", color: 0, growth: 1.0, lifespan: 10 },
    Species { name: "bold", color: 0, growth: 1.0, overgrows: [0] },
    Species { name: "cannibal", color: 0, growth: 1.0, overgrows: [2] },
  ]
  Ground.new(list, huddle(3))
}

test "of all pairs of species, only the listed one overgrows" {
  taker = each(0..3)
  owner = each(0..3)
  var ground = three_patches()
  expect ground.settle(taker, 0, 0) and ground.settle(owner, 1, 0)
  is_allowed = (taker, owner) == (1, 0)
  expect ground.spread(0, 1, 5) == is_allowed
  expect ground.patches[1] == if is_allowed { Patch.living(0, 5) } else { Patch.living(1, 0) }
}

test "a spore can't settle on a living patch, even one that it could overgrow" {
  var ground = three_patches()
  expect ground.settle(0, 0, 0)
  expect not ground.settle(1, 0, 1)
  expect ground.colonies.size == 1
}

test "a planting takes a living patch only from a species that it may overgrow" {
  planted = each(0..3)
  owner = each(0..3)
  var ground = three_patches()
  expect ground.plant(owner, 0, 0)
  before = copy ground
  if (planted, owner) == (1, 0) {
    expect ground.plant(planted, 0, 5)
    expect ground.patches == [:living(1, 5), :bare, :bare]
    expect ground.colonies == before.colonies + [Colony { lichen: 1, origin: 0, landed: 5 }]
  } else {
    expect not ground.plant(planted, 0, 5)
    expect ground == before
  }
}

test "no planting takes on dead crust until it has flaked off" {
  planted = each(0..3)
  var ground = three_patches()
  expect ground.settle(0, 0, 0) and ground.wither(0, 3650)
  expect not ground.plant(planted, 0, 19 * 365 - 1) and ground.plant(planted, 0, 19 * 365)
  expect ground.patches[0] == :living(1, 19 * 365)
}

test "a patch dies at its lifespan, flakes off, and is then open to all but its last owner" {
  var ground = three_patches()
  expect ground.settle(0, 0, 100) and ground.settle(0, 1, 100)
  expect not ground.wither(0, 0) and not ground.wither(0, 3749) and not ground.wither(2, 3750)
  expect ground.wither(0, 3750)

  flaked = 3750 + 9 * 365
  expect not ground.spread(1, 0, flaked - 1) and not ground.settle(1, 0, flaked - 1)
  expect not ground.spread(0, 0, flaked)
  expect ground.spread(1, 0, flaked)
}

test "a colony takes bare, cleared or a rival's ground until the day that it's three lifespans old" {
  var ground = three_patches()
  expect ground.settle(1, 0, 77)
  target = each("bare", "cleared", "rival")
  if target != "bare" { expect ground.settle(0, 1, 77) }
  if target == "cleared" { expect ground.wither(1, 5000) }

  stopped = 77 + 300 * 365
  expect not ground.spread(0, 1, stopped)
  expect ground.spread(0, 1, stopped - 1)

  // That last patch still has its whole life.
  expect not ground.wither(1, stopped - 2 + 100 * 365)
  expect ground.wither(1, stopped - 1 + 100 * 365)
}

test "a colony that has stopped can still be overgrown" {
  var ground = three_patches()
  expect ground.settle(0, 0, 0) and ground.settle(1, 2, 0) and ground.spread(0, 1, 29 * 365)
  expect ground.spread(1, 1, 31 * 365)
}

test "a rival that has moved into a colony's dead center can be overgrown there" {
  var ground = three_patches()
  expect ground.settle(1, 0, 0) and ground.spread(0, 1, 50 * 365) and ground.wither(0, 100 * 365)
  expect not ground.spread(0, 0, 110 * 365)
  expect ground.settle(0, 0, 110 * 365) and ground.spread(0, 0, 115 * 365)
}

// At 1 mm a year, it takes 730 days to go from one patch to the next.
fn five_in_a_row() -> Ground {
  Ground.new([Species { name: "lichen", color: 0, growth: 1.0, lifespan: 10 }], row(5))
}

test "a colony can't jump a gap, or set out from another's patch or a dead one" {
  var ground = five_in_a_row()
  expect ground.settle(0, 0, 0) and ground.settle(0, 4, 0)
  expect not ground.spread(0, 2, 3650) and not ground.spread(0, 3, 3650)
  expect ground.spread(0, 1, 3650)

  expect ground.wither(4, 3650)
  expect not ground.spread(1, 3, 5000)
}

test "each step takes its time, counted from when the colony gained the patch that it leaves" {
  var ground = five_in_a_row()
  expect ground.settle(0, 0, 100)
  expect not ground.spread(0, 1, each(0, 100, 829)) and ground.spread(0, 1, 830)

  // Time that it lost on one step isn't made up on the next.
  expect ground.spread(0, 2, 3000)
  expect not ground.spread(0, 3, 3729) and ground.spread(0, 3, 3730)
}

test "cleared ground is reached no sooner than bare rock" {
  var ground = five_in_a_row()
  expect ground.settle(0, 0, 0) and ground.wither(0, 3650) and ground.settle(0, 1, 8000)
  expect not ground.spread(1, 0, 8729) and ground.spread(1, 0, 8730)
}
