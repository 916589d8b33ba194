// A plain model of when colonies creep, which looks back over a whole run. It has no queue, and
// takes its figures from NOTES.md and not from the code.
import ./ground { Ground, Patch }
import ./rock { Site, summit }
import ./species { Liking }
import ./story { Story }

// A stretch of days in which a patch stayed as it was.
data Spell { patch: Patch, start: Int, end: Int }

pub type History {
  ground: Ground,
  story: Story,
  radius: F32,
  shade_years: List<Int>,
  spells: List<List<Spell>>,
}

// How many patches of each kind colonies crept onto.
pub data Gains { bare: Int = 0, cleared: Int = 0, overgrown: Int = 0 }

// The days on which a creep may arrive. They differ only where rounding could go either way.
data Arrival { earliest: Int, latest: Int }

pub fn History.new(ground: Ground, story: Story, radius: F32) -> History {
  var shade_years = List<Int>()
  for event in story.events.filter(event => event.kind is :shade) {
    shade_years.push(event.year)
    if event.until is some(until) { shade_years.push(until) }
  }

  History {
    ground,
    story,
    radius,
    shade_years: shade_years.sorted(),
    spells: List.filled(ground.patches.size, [Spell { patch: :bare, start: 0, end: 0 }]),
  }
}

// Call this once a year, and again after its events. That misses nothing, as growth doesn't change
// a patch twice within a year.
pub fn History.record(edit self, ground: Ground, year: Int) {
  @ground = ground
  for at, patch in ground.patches {
    edit spells = @spells[at]
    if patch != spells[spells.size - 1].patch {
      if patch is :bare {
        expect @story.events.any(event => event.kind is :scrape and event.year == year)
      }

      day: Int = if patch is :living(_, since) | :dead(_, since, _) { since } else { year * 365 }
      expect (year - 1) * 365 < day <= year * 365
      spells[spells.size - 1].end = day
      spells.push(Spell { patch, start: day, end: day })
    }

    spells[spells.size - 1].end = year * 365 + 1
  }
}

// Call this before `record`, after a year's events. A planted colony may be gone again by then, but
// it has still ended every creep onto the summit.
pub fn History.record_plantings(edit self, ground: Ground, year: Int) {
  edit spells = @spells[summit]
  day = year * 365
  for colony in @ground.colonies.size..ground.colonies.size {
    expect @story.events.any(event => event.kind is :plant and event.year == year)
    spells[spells.size - 1].end = day
    spells.push(Spell { patch: :living(colony, day), start: day, end: day })
  }
}

// Expects that each patch went to the first colony to arrive, on the day that it was due.
// `footing` gives the share of its pace that a colony keeps on a patch.
pub fn History.check_creeps(self, footing: fn(Size, Size) -> F64) -> Gains {
  var gains = Gains {}
  for to, spells in @spells {
    for index, target in spells {
      taker = spells.get(index + 1)?.patch.owner()
      var is_on_time = false
      for from in @ground.sites[to].neighbors {
        for source in @spells[from] {
          colony = source.patch.owner() else continue
          due = @arrival(colony, from, source, to, target, footing) else continue
          stopped = @ground.colonies[colony].landed + 3 * 365 * @ground.species_of(colony).lifespan

          // If two things happen on one day, either may come first.
          expect due.latest >= min(min(source.end, target.end), stopped)
          if taker == colony and due.earliest <= target.end <= min(due.latest, source.end) {
            is_on_time = true
          }
        }
      }

      winner = @ground.colonies[taker else continue]
      if winner.origin == to and winner.landed == target.end { continue }
      expect is_on_time
      match target.patch {
        :bare => gains.bare += 1
        :dead(_, _, _) => gains.cleared += 1
        :living(_, _) => gains.overgrown += 1
      }
    }
  }

  gains
}

// Returns none if the colony never sets out.
fn History.arrival(
  self,
  colony: Size,
  from: Size,
  source: Spell,
  to: Size,
  target: Spell,
  footing: fn(Size, Size) -> F64,
) -> Arrival? {
  start = max(source.start, try @opening_day(colony, target))
  if start > min(source.end, target.end) { return none }

  species = @ground.species_of(colony)
  site = @ground.sites[to]
  lifespans_old = F64(start - @ground.colonies[colony].landed) / F64(365 * species.lifespan)
  pace = species.growth * footing(colony, to) * (1.0 - eased(lifespans_old, 1.5, 3.0))
  millimeters = F64((site.position - @ground.sites[from].position).length())
  (wait, years) = if target.patch is :living(_, _) {
    (365, millimeters / (0.45 * pace))
  } else {
    (0, millimeters / pace)
  }

  // The code works out some shares in F32, which can be worth up to a tenth of a day at each pace.
  Arrival {
    earliest: max(start + 1, @walk(species.likes, site, start + wait, 365.0 * years, -0.1)),
    latest: max(start + 1, @walk(species.likes, site, start + wait, 365.0 * years, 0.1)),
  }
}

// Returns the day on which a creep ends, given how many days it would take in the best spot.
fn History.walk(self, likes: Liking, site: Site, start: Int, days: F64, error: F64) -> Int {
  var day = start, left = days, share = @share_in(start / 365, likes, site)
  for year in @shade_years {
    if year * 365 <= day or F64(year * 365 - day) >= left / share + error { continue }
    next_share = @share_in(year, likes, site)
    if next_share == share { continue }
    left -= (F64(year * 365 - day) - error) * share
    (day, share) = (year * 365, next_share)
  }

  day + (left / share + error).ceil().to_int_clamped(0, 1 << 40)
}

fn History.share_in(self, year: Int, likes: Liking, site: Site) -> F64 {
  is_shaded = @story.events.any(event => {
    event.kind is :shade
      and event.year <= year < (event.until else Int.max_value())
      and event.covers(site.position, @radius)
  })

  if not is_shaded { share_of_rate(likes, site) } else if likes is :sun { 0.05 } else { 1.0 }
}

fn History.opening_day(self, colony: Size, target: Spell) -> Int? {
  match target.patch {
    :bare => target.start
    :dead(whose, died, _) if whose != colony => died + 9 * 365
    :living(owner, since)
      if @ground.species_of(colony).overgrows.has(@ground.colonies[owner].lichen) => since
    else => none
  }
}

// A twentieth in the poorest spots, and all of it in the best. Where those begin is a matter of
// tuning, so the four thresholds are copied from the code.
pub fn share_of_rate(likes: Liking, site: Site) -> F64 {
  comfort = match likes {
    :sun => eased(F64(site.sun), 0.05, 0.6)
    :damp => eased(F64(site.damp), 0.2, 0.7)
    :either => 1.0
  }

  (1.0 + 19.0 * comfort) / 20.0
}

fn eased(value: F64, low: F64, high: F64) -> F64 {
  share = ((value - low) / (high - low)).clamp(0.0, 1.0)
  3.0 * share.powi(2) - 2.0 * share.powi(3)
}
