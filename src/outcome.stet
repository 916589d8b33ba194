// What came of each of the story's events.
import ./census { Census }
import ./ground { Ground }
import ./species { Species }
import ./story { Event }

// What kept a planting from taking.
pub type Obstacle = smog | dead_crust | colony(id: Size, lichen: Size)

// Losses are the living patches that an event killed, and the colonies that it left with none.
pub type Effect =
  | losses(patches: Int, colonies: Int)
  | planted(colony: Size)
  | did_not_take(Obstacle)

pub data Outcome { event: Event, effect: Effect }

spec fn is_alive(ground: Ground, id: Int) -> Bool {
  ground.patches.any(patch => patch is :living(owner, _) and owner == id)
}

pub fn strike(edit ground: Ground, event: Event, radius: F32) -> Outcome {
  claim result.event == event
  claim result.effect is :losses(killed, _)
    and killed
      == (old ground).patches.count(patch => patch is :living(_, _))
        - ground.patches.count(patch => patch is :living(_, _))
  claim result.effect is :losses(_, lost)
    and lost == range_list(0, ground.colonies.size)
      .count(id => is_alive(old ground, id) and not is_alive(ground, id))

  before = Census.of(ground, u16(event.year)).by_colony
  prove every id in 0..before.size { (before[id] > 0) == is_alive(ground, id) }
  ground.suffer(event, radius)
  after = Census.of(ground, u16(event.year)).by_colony
  prove every id in 0..after.size { (after[id] == 0) == not is_alive(ground, id) }
  var colonies = 0
  for id in 0..before.size {
    if before[id] > 0 and after[id] == 0 { colonies += 1 }
  }

  Outcome { event, effect: :losses(before.sum() - after.sum(), colonies) }
}

// Returns none for shade, which can't kill, and for a planting.
pub fn Outcome.losses(self) -> Text? {
  if @event.kind is :shade { return none }
  :losses(patches, colonies) = @effect else return none
  "{counted(patches, "patch", "patches")} and {counted(colonies, "colony", "colonies")}"
}

// Like the tables, and unlike `with_noun`, this puts no commas in a number.
fn counted(count: Int, one: Str, many: Str) -> Text {
  "{count} {if count == 1 { one } else { many }}"
}

// Says what was planted and whether it took. Returns none for any other event.
pub fn Outcome.planting(self, list: [Species]) -> Text? {
  match @effect {
    :losses(_, _) => none
    :planted(id) => "{list[@event.lichen()].name} as colony {id + 1}"
    :did_not_take(obstacle) =>
      "{list[@event.lichen()].name}, which did not take {obstacle.phrase(list)}"
  }
}

fn Obstacle.phrase(self, list: [Species]) -> Text {
  match self {
    :smog => "in the smog"
    :dead_crust => "on dead crust"
    :colony(id, lichen) => "on colony {id + 1} ({list[lichen].name})"
  }
}

pub fn Outcome.line(self, list: [Species]) -> Text {
  if @planting(list) is some(planting) { return "Year {@event.year}: planted {planting}\n" }
  killed: Text = if @losses() is some(losses) { " killed {losses}" } else { "" }
  "Year {@event.year}: {@event.kind.name}{killed}\n"
}
