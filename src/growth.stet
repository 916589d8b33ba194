// The passing of the years. Spores land, colonies creep and old patches die, as plans in a queue.
// This module decides when each is tried, and the ground decides whether it's allowed. Time moves
// in steps, each of which is one plan or one turn of the story.
part pausing, turns

import random
import shading { Vec3, saturate, smoothstep, vec3 }
import ./calendar { Day, Year, days_per_year, max_years }
import ./ground { Colony, Ground, Patch, flaking_days, spreading_lifespans }
import ./noise
import ./outcome { Effect, Outcome, strike }
import ./rock { Rock, Site, patch_area, summit }
import ./species { Liking, Species }
import ./story { Event, Story, Weather, no_story }

// Climbing over a rival goes at this share of the usual pace, after a year spent at its edge.
const overgrowing_pace = 0.45

// A patch as it was when a plan was made. If it has changed since, the plan is dropped, and
// that change has planned whatever comes next.
data Seen { at: Size, patch: Patch }

// A run spends most of its time moving these in the queue, so their size matters.
data Creep {
  colony: Size,
  from: Size,
  held_since: Day,  // when the colony gained `from`
  to: Seen,
  sets_out: Day,  // after any wait at a rival's edge
  arrives: F64,   // the day before it's rounded, so that changes of pace add no error
}

type Plan = spore(lichen: Size) | creep(Creep) | wither(Seen) | flake(Seen)

data Planned { day: Day, plan: Plan }

fn is_sooner(a: Planned, b: Planned) -> Bool { a.day < b.day }

pub type Growth {
  pub readonly ground: Ground,
  pub readonly outcomes: List<Outcome>,  // of the story so far
  today: Day,
  queue: Heap<Planned>,
  distant: List<Creep>,  // too slow for the queue, unless their pace changes
  rng: random.Rng,
  story: Story,
  next_turn: Year?,
  weather: Weather,
}
  // No step is overdue, and nothing on the ground is dated in the future.
  claim is_heap(@queue.items(), is_sooner)
  claim every planned in @queue.items() { planned.day >= @today }
  claim if @next_turn is some(year) { year * 365 >= @today }
  claim every patch in @ground.patches {
    if patch is :living(_, day) | :dead(_, day, _) { day <= @today }
  }

  // Colonies are numbered in the order that they landed.
  claim every colony in @ground.colonies { colony.landed <= @today }
  claim every id in 1..@ground.colonies.size {
    @ground.colonies[id - 1].landed <= @ground.colonies[id].landed
  }

  // The story's events happen once each and in order, and none is early or passed over.
  claim @outcomes.size <= @story.events.size
  claim every at, outcome in @outcomes {
    outcome.event == @story.events[at] and outcome.event.year * 365 <= @today
  }

  claim every at in @outcomes.size..@story.events.size {
    @next_turn is some(year) and year <= @story.events[at].year
  }

  // A colony that's said to be planted is of that lichen, and began on the summit on that day.
  claim every outcome in @outcomes {
    if outcome.effect is :planted(id) {
      @ground.colonies.get(id) is some(colony)
        and outcome.event.lichens.has(colony.lichen)
        and colony.origin == summit
        and colony.landed == outcome.event.year * 365
    }
  }

  // The list and the story never change.
  claim every method { identical(@ground.species, (old @ground).species) }
  claim every method { identical(@story, old @story) }

  // Time never runs backward, and no change is backdated.
  claim every method {
    @today >= old @today
      and @ground.patches.size == (old @ground).patches.size
      and every at, patch in @ground.patches {
        patch == (old @ground).patches[at]
          or patch is :bare
          or (patch is :living(_, day) | :dead(_, day, _) and day >= old @today)
      }
  }

pub fn Growth.new(rock: Rock, list: [Species], seed: Int, story: Story = no_story) -> Growth {
  claim identical(result.ground.species[..], list)
  claim identical(result.story, story)

  var growth = Growth {
    ground: Ground.new(copy list, rock.sites),
    outcomes: [],
    today: 0,
    queue: Heap(),
    distant: [],
    rng: random.stream(seed, 1),
    story,
    next_turn: story.turn_after(-1),
    weather: story.weather(-1, list.size),
  }

  for lichen in 0..list.size { growth.plan_spore(rock, lichen) }
  growth
}

// Returns how many steps there were.
pub fn Growth.run_until(edit self, rock: Rock, year: Year) -> ignorable Size {
  require year * days_per_year >= @today

  // It takes each step that's due, and does nothing else but set the date.
  claim replayed(old self, rock, year * 365, result) is some(end)
    and identical(self, Growth { ..end, today: year * 365 })
  claim not @has_step_by(year * 365)
  claim every at, event in @story.events { (at < @outcomes.size) == (event.year <= year) }

  last_day = year * days_per_year
  var steps: Size = 0
  while @next_day() is some(day) and day <= last_day {
    invariant replayed(old self, rock, last_day, steps) is some(now) and identical(self, now)
    invariant @today >= old @today

    @today = day
    spec dated = self
    prove identical(replayed(old self, rock, last_day, steps + 1), stepped(dated, rock))
    @step(rock)
    prove stepped(dated, rock) is some(next) and identical(self, next)
    steps += 1
  }

  @today = last_day
  steps
}

fn Growth.has_plan_by(self, day: Day) -> Bool { @queue.peek() is some(next) and next.day <= day }

spec fn Growth.has_step_by(self, day: Day) -> Bool {
  @has_plan_by(day) or (@next_turn is some(year) and year * days_per_year <= day)
}

// The day of the next plan or turn of the story.
fn Growth.next_day(self) -> Day? {
  if @next_turn is some(year) and not @has_plan_by(year * days_per_year) {
    return year * days_per_year
  }

  @queue.peek()?.day
}

fn Growth.step(edit self, rock: Rock) {
  proved require @next_day() == @today

  // A turn of the story comes after that day's growth.
  claim if (old @next_turn) is some(year) and not (old self).has_plan_by(year * 365) {
    @today == year * 365
  } else {
    (old @queue).peek() is some(next)
      and @today == next.day
      and every at, patch in @ground.patches {
        patch == (old @ground).patches[at]
          or (patch is :living(_, since) | :dead(_, since, :age) and since == @today)
      }
  }

  if @next_turn is some(year) and not @has_plan_by(year * days_per_year) {
    @take_turn(rock, year)
    return
  }

  next = @queue.pop(is_sooner) else panic("the queue isn't empty")
  @handle(rock, next.plan)
}

fn Growth.handle(edit self, rock: Rock, plan: Plan) {
  // With the type's claims, this dates each change on the day of its plan.
  claim @today == old @today
  claim every at, patch in @ground.patches {
    patch == (old @ground).patches[at] or patch is :living(_, _) | :dead(_, _, :age)
  }

  match plan {
    :spore(lichen) => {
      @plan_spore(rock, lichen)
      at = @rng.below(rock.sites.size)
      takes_hold = @rng.chance(vigor_in(@weather, @ground.species[lichen].likes, rock, at))
      if takes_hold and not @weather.smogged[lichen] { @sow(rock, lichen, at) }
    }
    :creep(Creep { colony, from, held_since, to, .. }) => {
      if @ground.patches[from] != :living(colony, held_since) or not @is_unchanged(to) { return }
      if @ground.spread(colony, to.at, @today) { @plan_life(rock, colony, to.at) }
    }
    :wither(seen) => if @is_unchanged(seen) and @ground.wither(seen.at, @today) {
      @plan_flaking(seen.at)
    }
    :flake(seen) => if @is_unchanged(seen) { @invite_neighbors(rock, seen.at) }
  }
}

fn Growth.see(self, at: Size) -> Seen { Seen { at, patch: @ground.patches[at] } }
fn Growth.is_unchanged(self, seen: Seen) -> Bool { @ground.patches[seen.at] == seen.patch }

fn Growth.sow(edit self, rock: Rock, lichen: Size, at: Size) {
  if @ground.settle(lichen, at, @today) { @plan_life(rock, @ground.colonies.size - 1, at) }
}

// Plans what follows when a colony gains a patch: it creeps on, rivals close in, and it dies.
fn Growth.plan_life(edit self, rock: Rock, colony: Size, at: Size) {
  site = rock.sites[at]
  for neighbor in site.neighbors { @plan_creep(rock, colony, at, neighbor) }
  @invite_neighbors(rock, at)

  // Some spots hold on longer than others, which makes a dying center ragged.
  hardiness = 1.0 + 0.3 * unevenness(site.position / 14, colony) + 0.04 * @rng.float()
  days = F64(@ground.species_of(colony).lifespan) * F64(days_per_year) * hardiness
  @plan(days, :wither(@see(at)))
}

fn Growth.plan_flaking(edit self, at: Size) { @plan(F64(flaking_days), :flake(@see(at))) }

fn Growth.invite_neighbors(edit self, rock: Rock, at: Size) {
  for neighbor in rock.sites[at].neighbors {
    if @ground.patches[neighbor].owner() is some(colony) { @plan_creep(rock, colony, neighbor, at) }
  }
}

fn Growth.plan_creep(edit self, rock: Rock, colony: Size, from: Size, to: Size) {
  if not @ground.may_take(colony, to, @today) { return }
  species = @ground.species_of(colony)
  target = rock.sites[to]
  millimeters = rock.sites[from].millimeters_to(target)

  // The uneven footing gives a colony its lobed outline.
  footing = 1.0 - 0.45 * unevenness(target.position / 9, colony)
  strength = stamina(species, @today - @ground.colonies[colony].landed)
  years = millimeters
    / (species.growth * vigor_in(@weather, species.likes, rock, to) * footing * strength)
  is_overgrowing = @ground.patches[to] is :living(_, _)
  wait = if is_overgrowing { 1.0 + years / overgrowing_pace } else { years }
  days = wait * F64(days_per_year)
  sets_out = if is_overgrowing { @today + days_per_year } else { @today }
  :living(_, held_since) = @ground.patches[from] else panic("a colony creeps from its own patch")
  creep = Creep { colony, from, held_since, to: @see(to), sets_out, arrives: F64(@today) + days }
  @plan(days, :creep(creep))
}

fn Growth.plan_spore(edit self, rock: Rock, lichen: Size) {
  square_meters = F64(rock.sites.size) * patch_area / 1_000_000.0
  per_day = @ground.species[lichen].spores.per_century * square_meters / F64(100 * days_per_year)
  @plan(-(1.0 - @rng.float()).ln() / per_day, :spore(lichen))
}

// Rounds the wait up to whole days. A plan that no run could last long enough to see is left out.
fn Growth.plan(edit self, days: F64, plan: Plan) {
  wait = max(days.ceil(), 1.0).to_int(1, max_years * days_per_year) else {
    if plan is :creep(creep) { @distant.push(creep) }
    return
  }

  @queue.push(Planned { day: @today + wait, plan }, is_sooner)
}

const shaded_site = Site { position: Vec3.zero(), sun: 0, damp: 1, neighbors: [] }

fn vigor_in(weather: Weather, likes: Liking, rock: Rock, at: Size) -> F64 {
  site = rock.sites[at]
  if weather.shades(site.position, rock.shape.radius) {
    vigor(likes, shaded_site)
  } else {
    vigor(likes, site)
  }
}

// Returns the share of its full growth rate that a lichen reaches at a site.
fn vigor(likes: Liking, site: Site) -> F64 {
  comfort = match likes {
    :sun => smoothstep(0.05, 0.6, site.sun)
    :damp => smoothstep(0.2, 0.7, site.damp)
    :either => F32(1)
  }

  0.05 + 0.95 * F64(comfort)
}

// A colony slows after one and a half lifespans. A creep keeps the pace that it set out with, so it
// may arrive after its colony has stopped, and then the ground refuses it.
fn stamina(species: Species, days_old: Int) -> F64 {
  lifespans = F32(days_old) / days_per_year / F32(species.lifespan)
  F64(smoothstep(spreading_lifespans, 1.5, lifespans))
}

// Returns a value from 0 to 1 that varies smoothly over the rock, and differently for each colony.
fn unevenness(at: Vec3, colony: Size) -> F64 {
  claim 0.0 <= result <= 1.0

  F64(saturate(0.5 + 0.8 * noise.smooth(at + vec3(7.3, 3.1, 5.9) * F32(colony % 1000))))
}
