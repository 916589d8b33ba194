// Counts what each of the story's events cost the lichens.
import ./census { Census }
import ./ground { Ground }
import ./story { Event }

// The living patches that an event killed, and the colonies that it left with none.
pub data Outcome { event: Event, patches: Int, colonies: Int }

spec fn is_alive(ground: Ground, id: Int) -> Bool {
  ground.patches.any(patch => patch is :living(owner, _) and owner == id)
}

pub fn strike(edit ground: Ground, event: Event, radius: F32) -> Outcome {
  claim result.event == event
  claim result.patches
    == (old ground).patches.count(patch => patch is :living(_, _))
      - ground.patches.count(patch => patch is :living(_, _))
  claim result.colonies == range_list(0, ground.colonies.size)
    .count(id => is_alive(old ground, id) and not is_alive(ground, id))

  before = Census.of(ground, u16(event.year)).by_colony
  prove every id in 0..before.size { (before[id] > 0) == is_alive(ground, id) }
  ground.suffer(event, radius)
  after = Census.of(ground, u16(event.year)).by_colony
  prove every id in 0..after.size { (after[id] == 0) == not is_alive(ground, id) }
  var colonies = 0
  for id in 0..before.size {
    if before[id] > 0 and after[id] == 0 { colonies += 1 }
  }

  Outcome { event, patches: before.sum() - after.sum(), colonies }
}

// Returns none for an event that can't kill.
pub fn Outcome.losses(self) -> Text? {
  if @event.kind is :shade { return none }
  "{counted(@patches, "patch", "patches")} and {counted(@colonies, "colony", "colonies")}"
}

// Like the tables, and unlike `with_noun`, this puts no commas in a number.
fn counted(count: Int, one: Str, many: Str) -> Text {
  "{count} {if count == 1 { one } else { many }}"
}

pub fn Outcome.line(self) -> Text {
  killed: Text = if @losses() is some(losses) { " killed {losses}" } else { "" }
  "Year {@event.year}: {@event.kind.name}{killed}\n"
}
