import ./history { Gains, History, share_of_rate }
import ./species { Spores, parse_list, sample_csv }
import ./story { parse_story }
import ./test_helpers/drafts { Draft, Drafts, story_of_rows, told }
import ./test_helpers/habits { Habits, list_of }

fn growing_at(growth: F64, lifespan: Int = 5000, take overgrows: List<Int> = []) -> Species {
  Species { name: "lichen", color: 0, growth, lifespan, overgrows }
}

// Returns a boulder on which no spores land by themselves, with a colony of each (lichen, patch).
fn sown(rock: Rock, list: [Species], spores: [(Size, Size)], rows: Str = "") -> Growth {
  var growth = Growth.new(rock, list, 1, story_of_rows(rows, list))
  growth.queue.clear()
  for (lichen, at) in spores { growth.sow(rock, lichen, at) }
  growth
}

fn held(growth: Growth, colony: Size) -> Int {
  growth.ground.patches.count(patch => patch.owner() == colony)
}

fn from_summit(rock: Rock, at: Size) -> F32 {
  (rock.sites[at].position - rock.sites[0].position).length()
}

test "a colony spreads at most at its species' rate, and at least at half of it" {
  rock = Rock.new(120, 1)
  (rate, years) = each((0.25, 100), (1.0, 25), (25.0, 1))
  var growth = sown(rock, [growing_at(rate)], [(0, 0)])
  growth.run_until(rock, years)
  for at, patch in growth.ground.patches {
    if from_summit(rock, at) > 25 { expect patch == :bare }
    if from_summit(rock, at) < 12.5 { expect patch.owner() == 0 }
  }
}

test "two colonies that may not overgrow each other fill the rock, and their border stays put" {
  rock = Rock.new(80, 1)
  second_lichen = each(0, 1)
  var growth =
    sown(rock, [growing_at(2.0), growing_at(2.0)], [(0, 0), (second_lichen, rock.sites.size - 1)])
  growth.run_until(rock, 100)
  met = copy growth.ground.patches
  expect held(growth, 0) > 200 and held(growth, 1) > 200
  expect held(growth, 0) + held(growth, 1) == rock.sites.size

  growth.run_until(rock, 300)
  expect growth.ground.patches == met
}

test "a listed overgrower takes all of its rival, whichever reached the border first" {
  rock = Rock.new(80, 1)
  list = [growing_at(each(0.5, 20.0)), growing_at(2.0, overgrows: [0])]
  var growth = sown(rock, list, [(0, 0), (1, rock.sites.size - 1)])
  growth.run_until(rock, 300)
  expect held(growth, 1) == rock.sites.size
}

test "an old colony is a ring around a dead center" {
  rock = Rock.new(120, 1)
  var growth = sown(rock, [growing_at(1.0, lifespan: 20)], [(0, 0)])
  growth.run_until(rock, 19)
  expect not growth.ground.patches.any(patch => patch is :dead(_, _, _))

  growth.run_until(rock, 45)
  for at, patch in growth.ground.patches {
    if from_summit(rock, at) < 9 { expect patch is :dead(0, _, _) }
    if 23 < from_summit(rock, at) < 26 { expect patch.owner() == 0 }
  }
}

test "a ring stops spreading after three lifespans, and dies out" {
  rock = Rock.new(160, 1)
  var growth = sown(rock, [growing_at(1.0, lifespan: 20)], [(0, 0)])
  growth.run_until(rock, 60)
  expect held(growth, 0) > 0

  growth.run_until(rock, 120)
  expect held(growth, 0) == 0
  for at, patch in growth.ground.patches {
    if from_summit(rock, at) > 60 { expect patch == :bare }
  }
}

test "whatever their habits, colonies gain nothing after three lifespans, and die in their time" (
  habits: [Habits; 3],
) {
  rock = Rock.new(50, 1)
  list = list_of(habits)
  longest = list.map(species => species.lifespan).max() else panic("the list has three lichens")

  // The last spore lands in year 45, and no colony outlasts 3 + 1.34 lifespans.
  var growth = sown(rock, list, [(0, 0)])
  for year in 1..=45 + (longest * 434).ceil_div(100) {
    before = copy growth.ground.patches
    growth.run_until(rock, year)
    for at, patch in growth.ground.patches {
      if patch == before[at] { continue }
      match patch {
        :living(colony, gained) => {
          expect (year - 1) * 365 < gained <= year * 365
          age = gained - growth.ground.colonies[colony].landed
          expect age < 3 * 365 * growth.ground.species_of(colony).lifespan
        }
        :dead(colony, died, _) => {
          :living(_, gained) = before[at] else panic("only a living patch dies")
          lifespan = 365 * growth.ground.species_of(colony).lifespan
          expect lifespan <= died - gained <= (lifespan * 134).ceil_div(100)
        }
        :bare => panic("a patch never simply vanishes")
      }
    }

    if year <= 45 and year % 5 == 0 { growth.sow(rock, year % 3, year * rock.sites.size / 50) }
  }

  expect growth.ground.patches.all(patch => patch.owner() is none)
}

test "a rival that can't overgrow moves in once the dead crust has flaked off" {
  rock = Rock.new(80, 1)
  list = [growing_at(2.0, lifespan: 60), growing_at(2.0)]
  var growth = sown(rock, list, [(0, 0), (1, rock.sites.size - 1)])
  growth.run_until(rock, 300)
  expect held(growth, 1) == rock.sites.size
}

test "sun lovers end up on sunnier rock than damp lovers" {
  rock = Rock.new(200, each(0..3))
  list =
    [Liking.sun, Liking.damp].map(likes => Species { ..growing_at(2.0), likes, spores: :abundant })
  var growth = Growth.new(rock, list, 1), sun = [F32(0); 2], patches = [F32(0); 2]
  growth.run_until(rock, 300)
  for at, patch in growth.ground.patches {
    lichen = growth.ground.colonies[patch.owner() else continue].lichen
    sun[lichen] += rock.sites[at].sun
    patches[lichen] += 1
  }

  expect sun[0] / patches[0] > sun[1] / patches[1] + 0.2
}

test "on a crowded rock, each patch that a colony gains touches one that it held" {
  rock = Rock.new(70, 2)
  list = [
    growing_at(1.0, lifespan: 50, overgrows: [1]),
    growing_at(0.7, lifespan: 70, overgrows: [0, 2]),
    growing_at(0.4, lifespan: 60),
  ]
  spores = List.filled_by(12, i => (Size(i % 3), Size(i * rock.sites.size / 12)))
  var growth = sown(rock, list, spores), gains = 0

  // At these rates, no colony can cross two patches in a year.
  for year in 1..=240 {
    before = copy growth.ground.patches
    growth.run_until(rock, year)
    for at, patch in growth.ground.patches {
      colony = patch.owner() else continue
      if before[at].owner() == colony { continue }
      gains += 1
      expect rock.sites[at].neighbors.any(neighbor => before[neighbor].owner() == colony)
    }
  }

  expect gains > 2 * rock.sites.size
}

// Stops just short of the story's events for that year.
fn Growth.grow_before_turn(edit self, rock: Rock, year: Year) {
  while @has_plan_by(year * 365) and @next_day() is some(day) {
    @today = day
    @step(rock)
  }
}

// Sows a spore every three years until year 45, and compares 120 years with the plain model.
fn checked_run(list: [Species], seed: Int, story: Story = no_story) -> Gains {
  rock = Rock.new(50, seed)
  var growth = Growth.new(rock, list, seed, story)
  var history = History.new(growth.ground, story, 25)
  for year in 0..=120 {
    growth.grow_before_turn(rock, year)
    history.record(growth.ground, year)
    growth.run_until(rock, year)
    history.record_plantings(growth.ground, year)
    history.record(growth.ground, year)
    if year <= 45 and year % 3 == 0 {
      growth.sow(rock, year / 3 % list.size, year * rock.sites.size / 46)
    }

    history.record(growth.ground, year)

    // However it got there, no colony is further from its spore than its rate allows.
    for at, patch in growth.ground.patches {
      :living(id, gained) = patch else continue
      colony = growth.ground.colonies[id]
      millimeters = (rock.sites[at].position - rock.sites[colony.origin].position).length()
      expect F64(millimeters) <= list[colony.lichen].growth * F64(gained - colony.landed) / 365.0
    }
  }

  history.check_creeps((colony, at) => 1.0 - 0.45 * unevenness(rock.sites[at].position / 9, colony))
}

test "on bare, cleared and rivals' ground, each creep arrives on the day that it's due" {
  list = [
    Species { ..growing_at(1.5, lifespan: 25, overgrows: [1]), likes: :sun },
    growing_at(1.2, lifespan: 30, overgrows: [0, 2]),
    Species { ..growing_at(1.0, lifespan: 12), likes: :damp },
  ]
  gains = checked_run(list, 1)
  expect gains.bare > 100 and gains.cleared > 100 and gains.overgrown > 100
}

test "whatever the list and the seed, each creep arrives on the day that it's due" (
  habits: [Habits; 3],
  seed: Int,
) {
  _ = checked_run(list_of(habits), seed)
}

test "a lichen keeps a twentieth of its rate in the poorest spot, and all of it in the best" {
  sunny = Site { position: Vec3.zero(), sun: 1, damp: 0, neighbors: [] }
  damp = Site { ..sunny, sun: 0, damp: 1 }
  expect vigor(:sun, damp) == 0.05 and vigor(:damp, sunny) == 0.05
  expect vigor(:sun, sunny) == 1.0 and vigor(:damp, damp) == 1.0
  expect vigor(:either, sunny) == 1.0 and vigor(:either, damp) == 1.0
}

test "a colony has its full pace for one and a half lifespans, and then slows to a stop" {
  species = growing_at(1.0, lifespan: 20)
  for year in 0..=30 { expect stamina(species, year * 365) == 1.0 }
  for year in 30..60 {
    expect stamina(species, (year + 1) * 365) < stamina(species, year * 365)
  }

  expect stamina(species, 45 * 365) == 0.5 and stamina(species, 60 * 365) == 0.0
}

// Returns the colonies that 200 like species start in 100 centuries. They never spread and soon
// die, so that few spores find their patch taken. An unlike species comes first in the list, to
// show that each goes by its own habits.
fn landings(rock: Rock, spores: Spores, likes: Liking, rows: Str = "") -> List<Colony> {
  speck = growing_at(1e-9, lifespan: 1)
  var list = List.filled(201, Species { ..speck, spores, likes })
  list[0] = speck
  var growth = Growth.new(rock, list, 1, story_of_rows(rows, list))
  growth.run_until(rock, 10_000)
  growth.ground.colonies.filter(colony => colony.lichen != 0)
}

// A patch is 3.7 square millimeters, and each colony blocks one for about ten of the 10,000 years.
fn landings_per_patch(per_square_meter_and_century: F64) -> F64 {
  spores = 200.0 * 100.0 * 3.7e-6 * per_square_meter_and_century
  spores / (1.0 + spores / 1000.0)
}

// Allows four standard deviations of a count of chance events.
fn is_about(count: Int, expected: F64) -> Bool {
  (F64(count) - expected).abs() <= 4.0 * expected.sqrt()
}

test "spores land at their species' rate, evenly through the years and over the rock" {
  rock = Rock.new(100, 1)
  (spores, per_century) = each((Spores.rare, 25.0), (Spores.common, 70.0), (Spores.abundant, 180.0))
  expect spores.per_century == per_century

  expected = F64(rock.sites.size) * landings_per_patch(per_century)
  colonies = landings(rock, spores, :either)
  expect is_about(colonies.size, expected)
  for fifth in 0..5 {
    expect is_about(colonies.count(colony => colony.landed / (2000 * 365) == fifth), expected / 5.0)
    expect is_about(
      colonies.count(colony => colony.origin * 5 / rock.sites.size == fifth),
      expected / 5.0,
    )
  }

  expect colonies.map(colony => colony.landed).is_sorted()
}

test "spores take hold as seldom as their lichen grows slowly" {
  rock = Rock.new(200, 1)
  likes = each(Liking.sun, Liking.damp)
  shares =
    landings(rock, :abundant, likes).map(colony => share_of_rate(likes, rock.sites[colony.origin]))
  for (low, high) in [(0.0, 0.06), (0.06, 0.5), (0.5, 0.99), (0.99, 1.0)] {
    var expected = 0.0
    for site in rock.sites {
      share = share_of_rate(likes, site)
      if low < share <= high { expected += landings_per_patch(180.0 * share) }
    }

    expect expected > 400.0 and is_about(shares.count(share => low < share <= high), expected)
  }
}

test "stopping to look doesn't change the history, but another seed does" {
  rock = Rock.new(160, 1)
  list = parse_list(sample_csv)
  var straight = Growth.new(rock, list, 1), paused = Growth.new(rock, list, 1)
  var other = Growth.new(rock, list, 2)
  straight.run_until(rock, 300)
  other.run_until(rock, 300)
  for year in 0..=300 { paused.run_until(rock, year) }
  expect paused.ground == straight.ground
  expect other.ground != straight.ground
}

test "the most extreme habits still run to the end" {
  rock = Rock.new(50, 1)
  rate = each(1e-300, F64.max_value())
  lifespan = each(1, Int.max_value())
  list = [growing_at(rate, lifespan, [1]), growing_at(rate, lifespan, [0])]
  var growth = sown(rock, list, [(0, 0), (1, 99)])
  growth.run_until(rock, 300)
  expected = if lifespan == 1 { 0 } else if rate < 1.0 { 2 } else { rock.sites.size }
  expect held(growth, 0) + held(growth, 1) == expected
}

test "whatever the story, each creep arrives on the day that it's due" (
  habits: [Habits; 3],
  seed: Int,
  drafts: Drafts,
) {
  _ = checked_run(list_of(habits), seed, told(drafts))
}

test "survivors creep back over scraped rock, but not over their own burned crust" {
  rock = Rock.new(60, 1)
  rows = each("50,scrape,north,", "50,fire,north,", "50,fire,north,\n70,scrape,north,")
  var growth = sown(rock, [growing_at(2.0)], [(0, 0)], rows)
  growth.run_until(rock, 50)
  survivors = held(growth, 0)
  expect growth.outcomes[0].effect == :losses(rock.sites.size - survivors, 0)
  expect rock.sites.size / 3 < survivors < rock.sites.size * 2 / 3

  growth.run_until(rock, 120)
  expect held(growth, 0) == if rows.contains("scrape") { rock.sites.size } else { survivors }
}

test "a creep that was beaten to a patch has no head start once that's scraped" {
  list = [growing_at(0.2), growing_at(3.0)]
  rows = List.filled_by(20, at => "{5 * at + 5},scrape,{["north", "east"][at % 2]},").join("\n")
  expect checked_run(list, each(1..=3), story_of_rows(rows, list)).bare > 1000
}

// Starts six colonies, since so small a rock gets few spores.
fn crowded(rock: Rock, list: [Species], drafts: [Draft]) -> Growth {
  var growth = Growth.new(rock, list, 1, told(drafts))
  for spore in 0..6 { growth.sow(rock, spore % 3, spore * rock.sites.size / 6) }
  growth
}

test "adding an event changes nothing before its year, down to the order of the plans" (
  habits: [Habits; 3],
  drafts: Drafts,
  added: Draft,
  row: u8,
) {
  rock = Rock.new(50, 1)
  at = Int(row) % (drafts.size + 1)
  var plain = crowded(rock, list_of(habits), drafts)
  var longer = crowded(rock, list_of(habits), drafts[..at] + [added] + drafts[at..])
  for year in 0..added.event().year {
    plain.run_until(rock, year)
    longer.run_until(rock, year)
    expect longer.ground.patches == plain.ground.patches and longer.outcomes == plain.outcomes
    expect longer.queue.unordered() == plain.queue.unordered()
  }
}

test "each event up to the last year happens once, in order, and pausing changes none" (
  habits: [Habits; 3],
  drafts: Drafts,
) {
  rock = Rock.new(50, 1)
  var straight = crowded(rock, list_of(habits), drafts), paused = copy straight
  straight.run_until(rock, 100)
  for year in 0..=100 { paused.run_until(rock, year) }
  expect paused.ground == straight.ground and paused.outcomes == straight.outcomes
  expect straight.outcomes.map(outcome => outcome.event)
    == told(drafts).events.filter(event => event.year <= 100)
}

test "a lichen's spores take hold in just the decades when no smog is on it" (drafts: Drafts) {
  rock = Rock.new(50, 1)
  var growth = Growth.new(rock, List.filled(3, growing_at(1e-9)), 1, told(drafts))
  events = drafts.map(Draft.event)
  for year in 0..=120 by 10 {
    growth.run_until(rock, year)
    for lichen in 0..3 {
      is_smogged = events.any(event => {
        event.kind is :smog and event.names(lichen) and event.year <= year < (event.until else 999)
      })

      before = growth.ground.colonies.size
      for _ in 0..8 { growth.handle(rock, :spore(lichen)) }
      expect (growth.ground.colonies.size == before) == is_smogged
    }
  }
}

test "a smog begins and ends after that day's spores" {
  rock = Rock.new(50, 1)
  (day, landed, alive) = each((365.0, 1, 0), (366.0, 0, 0), (730.0, 0, 0), (731.0, 1, 1))
  var growth = sown(rock, [growing_at(1e-9)], [], "1,smog,,2")
  growth.plan(day, :spore(0))
  growth.run_until(rock, 3)
  expect growth.ground.colonies.size == landed and held(growth, 0) == alive
}

test "shade kills nothing, and leaves dead crust as it was" {
  rock = Rock.new(50, 1)
  var growth = sown(rock, [growing_at(1.0, lifespan: 10)], [(0, 0)], "15,shade,,")
  growth.grow_before_turn(rock, 15)
  before = copy growth.ground
  expect held(growth, 0) > 0 and before.patches[0] is :dead(_, _, _)

  growth.run_until(rock, 15)
  expect growth.outcomes[0].line([]) == "Year 15: shade\n" and growth.ground == before
}

test "creeps keep to their pace as overlapping shades come and go from year to year" {
  list = [
    Species { ..growing_at(1.5, lifespan: 40, overgrows: [1]), likes: :sun },
    Species { ..growing_at(1.0, lifespan: 40, overgrows: [0]), likes: :damp },
  ]
  rows = List.filled_by(30, at => {
    "{4 * at},shade,{["south", "", "west", "northeast"][at % 4]},{4 * at + 1 + at % 7}"
  })

  gains = checked_run(list, 1, story_of_rows(rows.join("\n"), list))
  expect gains.bare > 100 and gains.overgrown > 100
}

test "a creep that shade would slow for over 10000 years still finishes once it's gone" {
  rock = Rock.new(50, 1)
  list = [Species { ..growing_at(0.003), likes: :sun }]
  var growth = sown(rock, list, [], each("0,shade,,10", "2,shade,,10"))
  growth.run_until(rock, 1)
  growth.sow(rock, 0, 0)
  growth.run_until(rock, 2500)
  expect rock.sites[0].neighbors.all(at => growth.ground.patches[at].owner() == 0)
}

test "if every lichen likes either, shade changes nothing" (habits: [Habits; 3], drafts: Drafts) {
  rock = Rock.new(50, 1)
  list = list_of(habits).map(species => Species { ..species, likes: :either })
  var plain = crowded(rock, list, [])
  var shaded = crowded(rock, list, drafts.map(draft => Draft { ..draft, kind: :shade }))
  for year in 0..=150 by 10 {
    plain.run_until(rock, year)
    shaded.run_until(rock, year)
    expect shaded.ground == plain.ground and shaded.queue.unordered() == plain.queue.unordered()
  }
}

test "shades that overlap or meet are as one" {
  rock = Rock.new(160, 1)
  list = parse_list(sample_csv)
  rows = each(
    "90,shade,,150\n50,shade,,90",
    "50,shade,,150\n70,shade,east,90",
    "50,shade,north,150\n50,shade,south,150",
  )
  grounds = [rows, "50,shade,,150", ""].map(story => {
    var growth = Growth.new(rock, list, 1, story_of_rows(story, list))
    growth.run_until(rock, 200)
    growth.ground
  })

  expect grounds[0] == grounds[1] and grounds[0] != grounds[2]
}

test "in shade, all of a damp lover's spores take hold, and a twentieth of a sun lover's" {
  rock = Rock.new(100, 1)
  (likes, share) = each((Liking.sun, 0.05), (Liking.damp, 1.0))
  expect is_about(
    landings(rock, :abundant, likes, "0,shade,,").size,
    F64(rock.sites.size) * landings_per_patch(180.0 * share),
  )
}

test "in sun or shade, a planted colony lives and dies as one whose spore landed that day" {
  rock = Rock.new(60, 1)
  list = [Species { ..growing_at(4.0, lifespan: 20), likes: each(Liking.all) }]
  shade = "{each(0, 30)},shade,"
  story = parse_story("year,event,lichens\n{shade}\n7,plant,lichen", list)
  var growth = Growth.new(rock, list, 1, story), landed = sown(rock, list, [], "{shade},")
  growth.queue.clear()
  landed.run_until(rock, 7)
  landed.sow(rock, 0, summit)
  for year in 7..=100 {
    growth.run_until(rock, year)
    landed.run_until(rock, year)
    expect growth.ground == landed.ground
  }

  expect held(growth, 0) == 0 and growth.ground.patches.count(patch => patch is :dead(0, _, _)) > 5
}

// Follows each event with a planting, in its own year or the next decade.
fn with_plantings(drafts: [Draft], lichens: [[Bool; 3]; 6]) -> List<Draft> {
  var longer = List<Draft>()
  for at, draft in drafts {
    start = min(draft.start + Int(lichens[at][0]), 12)
    longer.extend([draft, Draft { ..draft, start, kind: :plant, lichens: lichens[at] }])
  }

  longer
}

test "whatever the story, each planting does and says what a plain model does" (
  habits: [Habits; 3],
  drafts: Drafts,
  lichens: [[Bool; 3]; 6],
) {
  rock = Rock.new(50, 1)
  rows = with_plantings(drafts, lichens)
  events = rows.map(Draft.event)
  list = list_of(habits)
  var growth = crowded(rock, list, rows)
  for year in 0..=120 by 10 {
    day = year * 365
    growth.grow_before_turn(rock, year)
    var top = growth.ground.patches[0], colonies = copy growth.ground.colonies
    var accounts = List<Text>()
    for row, event in events {
      if event.year != year or not event.covers(rock.sites[0].position, 25) { continue }
      match (event.kind, top) {
        (:scrape, _) => top = :bare
        (:fire, :living(id, _)) => top = :dead(id, day, :fire)
        (:smog, :living(id, _)) if event.names(colonies[id].lichen) => top = :dead(id, day, :smog)
        (:plant, _) => {
          lichen = event.lichens[0]
          var reasons = List<Text>()
          for smog_row, smog in events {
            is_on = (smog.year, smog_row) < (year, row) and year < (smog.until else 999)
            if smog.kind is :smog and smog.names(lichen) and is_on { reasons.push("in the smog") }
          }

          if top is :dead(_, died, _) and died > day - 9 * 365 { reasons.push("on dead crust") }
          if top is :living(id, _) and not list[lichen].overgrows.has(colonies[id].lichen) {
            reasons.push("on colony {id + 1} (L{colonies[id].lichen})")
          }

          if reasons.first() is some(reason) {
            accounts.push("planted L{lichen}, which did not take {reason}")
          } else {
            accounts.push("planted L{lichen} as colony {colonies.size + 1}")
            top = :living(colonies.size, day)
            colonies.push(Colony { lichen, origin: 0, landed: day })
          }
        }
        else => {}
      }
    }

    done = growth.outcomes.size
    growth.run_until(rock, year)
    plantings =
      growth.outcomes[done..].filter(outcome => outcome.effect is :planted(_) | :did_not_take(_))
    expect plantings.map(outcome => outcome.phrase(list)) == accounts
    expect growth.ground.patches[0] == top and growth.ground.colonies == colonies
  }
}

test "leaving out the plantings that failed changes nothing, down to the plans and their luck" (
  habits: [Habits; 3],
  drafts: Drafts,
  lichens: [[Bool; 3]; 6],
) {
  rock = Rock.new(50, 1)
  rows = with_plantings(drafts, lichens).sorted_by(draft => draft.start)
  var tried = crowded(rock, list_of(habits), rows), finished = copy tried, kept = List<Draft>()
  finished.run_until(rock, 120)
  for at, outcome in finished.outcomes {
    if outcome.effect is not :did_not_take(_) { kept.push(rows[at]) }
  }

  var plain = crowded(rock, list_of(habits), kept)
  for year in 0..=150 by 10 {
    tried.run_until(rock, year)
    plain.run_until(rock, year)
    expect tried.ground == plain.ground and tried.queue.unordered() == plain.queue.unordered()
  }

  expect tried.rng.float() == plain.rng.float()
}
