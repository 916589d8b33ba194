// The years in which the story's events happen or end. They're kept out of the queue, since
// whatever is in it affects which of one day's plans comes first, and so would change the years
// before it.
part of growth

fn Growth.take_turn(edit self, rock: Rock, year: Year) {
  require @today == year * days_per_year
  claim @today == old @today

  while @story.events.get(@outcomes.size) is some(event) and event.year == year {
    before = copy @ground.patches
    @outcomes.push(strike(edit @ground, event, rock.shape.radius))
    @plan_recovery(rock, before)
  }

  @weather = @story.weather(year, @ground.species.size)
  @next_turn = @story.turn_after(year)
}

// Plans what follows from the changes that an event has just made.
fn Growth.plan_recovery(edit self, rock: Rock, before: [Patch]) {
  var scraped = List<Size>()
  for at, patch in before {
    if @ground.patches[at] == patch { continue }
    if @ground.patches[at] is :bare { scraped.push(at) } else { @plan_flaking(at) }
  }

  if scraped.is_empty() { return }

  // A creep that lost the race for a bare patch would otherwise find it unchanged.
  @queue.retain(
    planned => not (planned.event is :creep(_, _, to) and before[to.at] != to.patch),
    is_sooner,
  )
  for at in scraped { @invite_neighbors(rock, at) }
}
