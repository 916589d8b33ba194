// What came of each of the story's events.
import ./census { Census }
import ./ground { Ground }
import ./species { Species }
import ./story { Event }

// What kept a planting from taking.
pub type Obstacle = smog | dead_crust | colony(id: Size, lichen: Size)

// Losses are the living patches that an event killed, and the colonies that it left with none.
pub type Effect =
  | losses(patches: Int, colonies: Int)
  | shaded
  | planted(colony: Size)
  | did_not_take(Obstacle)

pub data Outcome { event: Event, effect: Effect }

spec fn is_alive(ground: Ground, id: Int) -> Bool {
  ground.patches.any(patch => patch is :living(owner, _) and owner == id)
}

// Carries out a fire, a scrape or a smog, and returns its losses.
pub fn strike(edit ground: Ground, event: Event, radius: F32) -> Effect {
  claim result is :losses(killed, _)
    and killed
      == (old ground).patches.count(patch => patch is :living(_, _))
        - ground.patches.count(patch => patch is :living(_, _))
  claim result is :losses(_, lost)
    and lost == range_list(0, ground.colonies.size)
      .count(id => is_alive(old ground, id) and not is_alive(ground, id))

  before = Census.of(ground, u16(event.year)).by_colony
  prove every id in 0..before.size { (before[id] > 0) == is_alive(ground, id) }
  ground.suffer(event, radius)
  after = Census.of(ground, u16(event.year)).by_colony
  prove every id in 0..after.size { (after[id] == 0) == not is_alive(ground, id) }
  var colonies = 0
  for id in 0..before.size {
    if before[id] > 0 and after[id] == 0 { colonies += 1 }
  }

  :losses(before.sum() - after.sum(), colonies)
}

// The event's line in the printout.
pub fn Outcome.line(self, list: [Species]) -> Text {
  match @effect {
    :losses(_, _) => "Year {@event.year}: {@event.kind.name} {@phrase(list)}\n"
    :shaded | :planted(_) | :did_not_take(_) => "Year {@event.year}: {@phrase(list)}\n"
  }
}

// The words for the effect, which the printout and the poster share.
pub fn Outcome.phrase(self, list: [Species]) -> Text {
  match @effect {
    :losses(patches, colonies) =>
      "killed {counted(patches, "patch", "patches")} and {counted(colonies, "colony", "colonies")}"
    :shaded => "shade"
    :planted(id) => "planted {list[@event.lichen()].name} as colony {id + 1}"
    :did_not_take(obstacle) =>
      "planted {list[@event.lichen()].name}, which did not take {obstacle.phrase(list)}"
  }
}

// Like the tables, and unlike `with_noun`, this puts no commas in a number.
fn counted(count: Int, one: Str, many: Str) -> Text {
  "{count} {if count == 1 { one } else { many }}"
}

fn Obstacle.phrase(self, list: [Species]) -> Text {
  match self {
    :smog => "in the smog"
    :dead_crust => "on dead crust"
    :colony(id, lichen) => "on colony {id + 1} ({list[lichen].name})"
  }
}
