// Made-up rock for tests that place each colony by hand.
import shading { Vec3, vec3 }
import ../rock { Site }

// The patches all touch, and are no distance apart, so that a colony can reach any of them at once.
pub fn huddle(count: Size) -> Frozen<List<Site>> {
  all = List.filled_by(count, at => Size(at))
  Frozen.of(all.map(at => site(Vec3.zero(), all.filter(other => other != at))))
}

// The patches lie in a line, 2 mm apart.
pub fn row(count: Size) -> Frozen<List<Site>> {
  all = List.filled_by(count, at => Size(at))
  Frozen.of(
    all.map(at => site(vec3(F32(2 * at), 0, 0), all.filter(other => (other - at).abs() == 1)))
  )
}

fn site(position: Vec3, take neighbors: List<Size>) -> Site {
  Site { position, sun: 0, damp: 0, neighbors }
}
