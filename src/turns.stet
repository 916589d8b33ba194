// The years in which the story's events happen or end. They're kept out of the queue, since
// whatever is in it affects which of one day's plans comes first, and so would change the years
// before it.
part of growth

fn Growth.take_turn(edit self, rock: Rock, year: Year) {
  require @today == year * days_per_year
  claim @today == old @today

  while @story.events.get(@outcomes.size) is some(event) and event.year == year {
    outcome = Outcome { event: copy event, effect: @play(rock, event) }
    @outcomes.push(outcome)
  }

  @change_weather(rock, @story.weather(year, @ground.species.size))
  @next_turn = @story.turn_after(year)
}

// Plays the event that's next in the story. A shade acts only through the weather.
fn Growth.play(edit self, rock: Rock, event: Event) -> Effect {
  require @today == event.year * days_per_year
  claim @today == old @today
  claim if event.kind is :shade { result is :shaded and identical(self, old self) }
  claim if result is :planted(id) {
    @ground.colonies.get(id) is some(colony)
      and event.lichens.has(colony.lichen)
      and colony.origin == summit
      and colony.landed == @today
  }

  match event.kind {
    :fire | :scrape | :smog => {
      before = copy @ground.patches
      losses = strike(edit @ground, event, rock.shape.radius)
      @plan_recovery(rock, before)
      losses
    }
    :shade => :shaded
    :plant => @plant(rock, event.lichen())
  }
}

// Plays the planting that's next in the story. It can't go by `weather`, which doesn't change until
// the year's events are done.
fn Growth.plant(edit self, rock: Rock, lichen: Size) -> Effect {
  require lichen < @ground.species.size, summit < @ground.patches.size
  claim @today == old @today
  claim (result is :planted(_))
    == ((old @ground).is_open_to(lichen, summit, @today)
      and not @story.is_smogged_at(@outcomes.size, lichen))

  // It starts the next colony on the summit, or changes nothing: not a plan or a random number.
  claim if result is :planted(id) {
    id == (old @ground).colonies.size
      and @ground.colonies
        == (old @ground).colonies + [Colony { lichen, origin: summit, landed: @today }]
      and @ground.patches == (old @ground).patches.with_item_at(summit, :living(id, @today))
  } else {
    result is :did_not_take(_) and identical(self, old self)
  }

  // The reason that it gives is true at this turn, and a smog comes before the others.
  claim (result is :did_not_take(:smog)) == @story.is_smogged_at(@outcomes.size, lichen)
  claim if result is :did_not_take(:dead_crust) {
    @ground.patches[summit] is :dead(_, died, _) and @today - died < 9 * 365
  }

  claim if result is :did_not_take(:colony(id, theirs)) {
    @ground.patches[summit] is :living(owner, _)
      and owner == id
      and @ground.colonies[id].lichen == theirs
  }

  if @story.is_smogged_at(@outcomes.size, lichen) { return :did_not_take(:smog) }
  colony = @ground.colonies.size
  if not @ground.plant(lichen, summit, @today) {
    holder = @ground.patches[summit].owner() else return :did_not_take(:dead_crust)
    return :did_not_take(:colony(holder, @ground.colonies[holder].lichen))
  }

  @plan_life(rock, colony, summit)
  :planted(colony)
}

// Plans what follows from the changes that an event has just made.
fn Growth.plan_recovery(edit self, rock: Rock, before: [Patch]) {
  var scraped = List<Size>()
  for at, patch in before {
    if @ground.patches[at] == patch { continue }
    if @ground.patches[at] is :bare { scraped.push(at) } else { @plan_flaking(at) }
  }

  if scraped.is_empty() { return }

  // A creep that lost the race for a bare patch would otherwise find it unchanged.
  _ = withdraw(edit @queue, edit @distant, creep => before[creep.to.at] != creep.to.patch)
  for at in scraped { @invite_neighbors(rock, at) }
}

// A creep whose pace changes keeps the distance that it has covered, and finishes at the new pace.
fn Growth.change_weather(edit self, rock: Rock, weather: Weather) {
  claim identical(@ground, old @ground)

  earlier = replace(edit @weather, weather)
  if weather.shaded == earlier.shaded { return }
  affected = withdraw(
    edit @queue,
    edit @distant,
    creep => slowdown(@ground, rock, creep, earlier, weather) != 1.0,
  )
  for creep in affected {
    start = max(creep.sets_out, @today)
    travel = (creep.arrives - F64(start)) * slowdown(@ground, rock, creep, earlier, weather)
    days = F64(start - @today) + travel
    @plan(days, :creep(Creep { ..creep, arrives: F64(@today) + days }))
  }
}

// Returns how many times as long a creep takes in the later weather.
fn slowdown(ground: Ground, rock: Rock, creep: Creep, earlier: Weather, later: Weather) -> F64 {
  likes = ground.species_of(creep.colony).likes
  vigor_in(earlier, likes, rock, creep.to.at) / vigor_in(later, likes, rock, creep.to.at)
}

// Takes out the chosen creeps. If the queue has none it isn't touched, so its ties keep their
// order.
fn withdraw(
  edit queue: Heap<Planned>,
  edit distant: List<Creep>,
  is_chosen: fn(Creep) -> Bool,
) -> List<Creep> {
  var chosen = List<Creep>()
  for planned in queue.unordered() {
    if planned.plan is :creep(creep) and is_chosen(creep) { chosen.push(creep) }
  }

  if not chosen.is_empty() {
    queue.retain(planned => not (planned.plan is :creep(creep) and is_chosen(creep)), is_sooner)
  }

  chosen.append(distant.filter(is_chosen))
  distant.retain(creep => not is_chosen(creep))
  chosen
}
