// Who holds each patch of the rock. Every change of hands goes through this module, so the rules
// that are claimed here hold whatever the simulation tries.
import ./calendar { Day, days_per_year }
import ./rock { Site }
import ./species { Species }
import ./story { Event }

// A dead crust stays on the rock this long, and nothing can grow there until it has flaked off.
pub const flaking_days = 9 * days_per_year

// A colony gains no patch from the day that it's this many of its species' lifespans old. Otherwise
// the remains of old rings would chase each other around the rock in spirals for ever.
pub const spreading_lifespans = 3

// A colony's id is its position in `Ground.colonies`.
pub data Colony { lichen: Size, origin: Size, landed: Day }

pub type Cause = age | fire | smog

// A patch has room for only one colony. A dead one remembers whose it was, even after it has
// flaked.
pub type Patch =
  | bare
  | living(colony: Size, since: Day)
  | dead(colony: Size, since: Day, cause: Cause)

pub type Ground {
  pub readonly species: List<Species>,
  pub readonly sites: Frozen<List<Site>>,  // shared with the rock
  pub readonly colonies: List<Colony>,
  pub readonly patches: List<Patch>,
}
  claim @patches.size == @sites.size
  claim every colony in @colonies { colony.lichen < @species.size }
  claim every patch in @patches {
    if patch is :living(id, _) | :dead(id, _, _) { id < @colonies.size }
  }

  // No colony holds a patch that it gained when it was three lifespans old, or older.
  claim every patch in @patches {
    if patch is :living(id, since) {
      spec colony = @colonies[id]
      since - colony.landed < 3 * @species[colony.lichen].lifespan * days_per_year
    }
  }

  // The list and the rock never change, and colonies are never merged, renamed or forgotten.
  claim every method {
    identical(@species, old @species)
      and identical(@sites, old @sites)
      and @patches.size == (old @patches).size
      and @colonies.size >= (old @colonies).size
      and every id in 0..(old @colonies).size { @colonies[id] == (old @colonies)[id] }
  }

  // A living patch passes to another colony only if the list lets that species overgrow its
  // owner's. It never passes to another colony of its owner's species, and it dies of age only
  // after its lifespan. Each method's own claims show that `suffer` alone ends it in any other way.
  claim every method {
    every at in 0..(old @patches).size {
      if (old @patches)[at] is :living(owner, since) {
        spec loser = (old @colonies)[owner].lichen
        match @patches[at] {
          :bare => true
          :living(taker, day) => (taker == owner and day == since)
            or (@colonies[taker].lichen != loser
              and @species[@colonies[taker].lichen].overgrows.has(loser))
          :dead(whose, day, cause) => whose == owner
            and (cause != :age or day - since >= @species[loser].lifespan * days_per_year)
        }
      }
    }
  }

  // Unless it's scraped, bare or dead ground changes only by coming to life. A dead crust blocks
  // everyone for nine years, and the colony that died there for good.
  claim every method {
    every at, before in old @patches {
      @patches[at] == before or @patches[at] is :bare or match before {
        :bare => @patches[at] is :living(_, _)
        :dead(whose, died, _) =>
          @patches[at] is :living(taker, day) and taker != whose and day - died >= 9 * 365
        :living(_, _) => true
      }
    }
  }

  // A colony gains only the patch where it lands or is planted, and ones that it has had time to
  // creep to.
  claim every method {
    every at, before in old @patches {
      if @patches[at] != before and @patches[at] is :living(id, day) {
        if id < (old @colonies).size {
          is_within_reach(old self, id, at, day)
        } else {
          @colonies[id].origin == at and @colonies[id].landed == day
        }
      }
    }
  }

// Whether the colony holds a patch that touches this one, and has held it for as long as its
// species takes to cross from the one's site to the other's, at its full rate.
spec fn is_within_reach(ground: Ground, colony: Int, at: Int, today: Day) -> Bool {
  require 0 <= colony < ground.colonies.size, 0 <= at < ground.patches.size

  millimeters_a_year = ground.species[ground.colonies[colony].lichen].growth
  any from in ground.sites[at].neighbors {
    ground.patches.get(from) is some(:living(owner, since))
      and owner == colony
      and F64(today - since)
        >= F64((ground.sites[at].position - ground.sites[from].position).length())
          / millimeters_a_year * 365.0
  }
}

pub fn Ground.new(take list: List<Species>, sites: Frozen<List<Site>>) -> Ground {
  claim identical(result.species, old list) and identical(result.sites, sites)
  claim result.colonies.is_empty() and every patch in result.patches { patch is :bare }

  Ground { species: list, sites, colonies: [], patches: List.filled(sites.size, Patch.bare) }
}

pub fn Ground.species_of(self, colony: Size) -> read Species { @species[@colonies[colony].lichen] }

// Returns the living colony that holds the patch.
pub fn Patch.owner(self) -> Size? {
  if self is :living(colony, _) { colony } else { none }
}

// Whether there's neither a living crust nor a dead one on the patch.
pub fn Patch.is_clear(self, today: Day) -> Bool {
  claim result == (self is :bare or (self is :dead(_, died, _) and today - died >= 9 * 365))

  match self {
    :bare => true
    :living(_, _) => false
    :dead(_, since, _) => today - since >= flaking_days
  }
}

// Starts a new colony, unless the spore lands on a crust.
pub fn Ground.settle(edit self, lichen: Size, at: Size, today: Day) -> Bool {
  require lichen < @species.size, at < @patches.size
  claim result == (old @patches)[at].is_clear(today)
  claim if result {
    @patches == (old @patches).with_item_at(at, :living((old @colonies).size, today))
      and @colonies == old @colonies + [Colony { lichen, origin: at, landed: today }]
  } else {
    identical(self, old self)
  }

  @patches[at].is_clear(today) and @plant(lichen, at, today)
}

// A planting takes on clear rock, or on a living rival that the list lets it overgrow.
pub spec fn Ground.is_open_to(self, lichen: Int, at: Int, today: Int) -> Bool {
  require 0 <= lichen < @species.size, 0 <= at < @patches.size

  match @patches[at] {
    :bare => true
    :dead(_, died, _) => today - died >= 9 * 365
    :living(owner, _) => {
      theirs = @colonies[owner].lichen
      lichen != theirs and @species[lichen].overgrows.has(theirs)
    }
  }
}

pub fn Ground.plant(edit self, lichen: Size, at: Size, today: Day) -> Bool {
  require lichen < @species.size, at < @patches.size
  claim result == (old self).is_open_to(lichen, at, today)
  claim if result {
    @patches == (old @patches).with_item_at(at, :living((old @colonies).size, today))
      and @colonies == old @colonies + [Colony { lichen, origin: at, landed: today }]
  } else {
    identical(self, old self)
  }

  is_overgrowing = @patches[at].owner() is some(owner) and @may_overgrow(lichen, owner)
  if not is_overgrowing and not @patches[at].is_clear(today) { return false }
  id = @colonies.size
  @colonies.push(Colony { lichen, origin: at, landed: today })
  @patches[at] = :living(id, today)
  true
}

fn Ground.may_overgrow(self, lichen: Size, owner: Size) -> Bool {
  rival = @colonies[owner].lichen
  lichen != rival and @species[lichen].overgrows.has(rival)
}

fn Ground.has_stopped(self, colony: Size, today: Day) -> Bool {
  // This divides the age, since a lifespan may be too large to multiply.
  years_old = (today - @colonies[colony].landed) / days_per_year
  years_old / spreading_lifespans >= @species_of(colony).lifespan
}

pub fn Ground.may_take(self, colony: Size, at: Size, today: Day) -> Bool {
  if @has_stopped(colony, today) { return false }
  match @patches[at] {
    :bare => true
    // A colony doesn't grow back into its own dead center, which is why old ones are rings.
    :dead(whose, _, _) => whose != colony and @patches[at].is_clear(today)
    :living(owner, _) => @may_overgrow(@colonies[colony].lichen, owner)
  }
}

fn Ground.has_reached(self, colony: Size, at: Size, today: Day) -> Bool {
  @sites[at].neighbors.any(from => {
    :living(owner, since) = @patches[from] else return false
    if owner != colony { return false }
    years = @sites[from].millimeters_to(@sites[at]) / @species_of(colony).growth
    F64(today - since) >= years * F64(days_per_year)
  })
}

pub fn Ground.spread(edit self, colony: Size, at: Size, today: Day) -> Bool {
  require colony < @colonies.size, at < @patches.size
  claim if result {
    @patches == (old @patches).with_item_at(at, :living(colony, today))
      and @colonies == old @colonies
  } else {
    identical(self, old self)
  }

  // Until it's three lifespans old, a colony is never refused bare rock, ground that another's dead
  // crust has flaked off, or a rival that the list allows, once it has reached them. From then on
  // it's refused them all.
  spec days_old = today - (old @colonies)[colony].landed
  spec lifespan = (old @species)[(old @colonies)[colony].lichen].lifespan
  spec is_young = days_old < 3 * lifespan * 365
  spec is_able = is_young and is_within_reach(old self, colony, at, today)
  claim if (old @patches)[at] is :bare { result == is_able }
  claim if (old @patches)[at] is :dead(whose, since, _) {
    result == (is_able and whose != colony and today - since >= flaking_days)
  }

  claim if (old @patches)[at] is :living(owner, _) {
    spec (mine, theirs) = (@colonies[colony].lichen, @colonies[owner].lichen)
    result == (is_able and mine != theirs and @species[mine].overgrows.has(theirs))
  }

  if not @may_take(colony, at, today) or not @has_reached(colony, at, today) { return false }
  @patches[at] = :living(colony, today)
  true
}

// Kills the patch if it has lived out its species' lifespan.
pub fn Ground.wither(edit self, at: Size, today: Day) -> Bool {
  require at < @patches.size

  // Only the patch's own age matters, and not whether its colony has stopped.
  claim if (old @patches)[at] is :living(owner, born)
      and today - born >= @species[(old @colonies)[owner].lichen].lifespan * 365 {
    result
      and @patches == (old @patches).with_item_at(at, :dead(owner, today, :age))
      and @colonies == old @colonies
  } else {
    not result and identical(self, old self)
  }

  :living(colony, since) = @patches[at] else return false
  if (today - since) / days_per_year < @species_of(colony).lifespan { return false }
  @patches[at] = :dead(colony, today, :age)
  true
}

// Kills or clears what the event does, on the day that the boulder reaches its year. The radius is
// the boulder's.
pub fn Ground.suffer(edit self, event: Event, radius: F32) {
  claim @colonies == old @colonies
  claim every at, before in old @patches {
    spec is_there = if event.side is some(side) { side.covers(@sites[at].position, radius) }
    spec after = @patches[at]
    match (event.kind, before) {
      (:scrape, _) if is_there => after is :bare
      (:fire, :living(id, _)) if is_there => after == :dead(id, event.year * 365, :fire)
      (:smog, :living(id, _))
        if event.lichens.is_empty() or event.lichens.has(@colonies[id].lichen) =>
          after == :dead(id, event.year * 365, :smog)
      else => after == before
    }
  }

  // It hands no patch to any colony.
  claim every at, patch in @patches {
    if patch is :living(_, _) { patch == (old @patches)[at] }
  }

  today = event.year * days_per_year
  @patches = List.filled_by(@patches.size, at => {
    patch = @patches[at]
    match (event.kind, patch) {
      (:scrape, _) if event.covers(@sites[at].position, radius) => Patch.bare
      (:fire, :living(id, _)) if event.covers(@sites[at].position, radius) =>
        :dead(id, today, :fire)
      (:smog, :living(id, _)) if event.names(@colonies[id].lichen) => :dead(id, today, :smog)
      else => patch
    }
  })
}
