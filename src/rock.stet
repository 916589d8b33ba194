// The boulder's surface, divided into patches of about equal size. A patch is the rock that's
// nearer to its site than to any other. Sites are scattered, as a grid would make colonies square.
import parallel
import random
import shading { Vec3, direction, saturate, smoothstep, vec3 }
import ./noise
import ./point_grid { PointGrid }
import ./shape { Shape }

// No two sites are nearer than this many millimeters.
pub const spacing: F32 = 1.6

// About how many square millimeters a patch covers.
pub const patch_area: F64 = 3.7

// Sites that are further apart than this never touch.
pub const reach: F32 = 2.3 * spacing

// The patch that's straight above the boulder's middle. `scatter` places its site first.
pub const summit = 0

pub data Site {
  position: Vec3,
  sun: F32,               // from 0 to 1
  damp: F32,              // from 0 to 1
  neighbors: List<Size>,  // the patches that touch this one
}

pub fn Site.millimeters_to(self, other: Site) -> F64 { F64((other.position - @position).length()) }

pub type Rock {
  pub readonly shape: Shape,
  pub readonly sites: Frozen<List<Site>>,
  pub readonly grid: PointGrid,
}

// The width is in millimeters.
pub fn Rock.new(width: F32, seed: Int) -> Rock {
  var rng = random.stream(seed, 0)
  shape = Shape.new(width, edit rng)
  (positions, grid) = scatter(shape, edit rng)
  sites = parallel.filled_by(positions.size, id => {
    position = positions[id]
    normal = shape.normal(position)
    sun = sunshine(normal)
    Site {
      position,
      sun,
      damp: dampness(shape, position, normal, sun),
      neighbors: touching(id, positions, grid),
    }
  })

  Rock { shape, sites: Frozen.of(sites), grid }
}

// Starts at the summit, and rings each site with new ones until there's no room above the turf.
fn scatter(shape: Shape, edit rng: random.Rng) -> (List<Vec3>, PointGrid) {
  var positions: List<Vec3> = [shape.summit()], grid = PointGrid.new(2 * reach), next = 0
  grid.add(positions[0], 0)
  while next < positions.size {
    parent = positions[next]
    next += 1
    normal = shape.normal(parent)
    across = normal.unit_perpendicular() else panic("the surface has a slope everywhere")
    along = normal.cross(across)
    first_angle = F32(rng.float()) * 6.3
    for attempt in 0..14 {
      offset =
        direction(first_angle + 2.4 * F32(attempt)) * (spacing * F32(1.02 + 0.4 * rng.float()))
      guess = parent + across * offset.x + along * offset.y
      if grid.has_any_within(guess, spacing) { continue }
      position = shape.onto_surface(guess, normal)
      if position.z < 0 or grid.has_any_within(position, spacing) { continue }
      grid.add(position, positions.size)
      positions.push(position)
    }
  }

  (positions, grid)
}

// Two patches touch if the point halfway between their sites is in no other patch.
fn touching(id: Size, positions: [Vec3], grid: PointGrid) -> List<Size> {
  here = positions[id]
  var nearby = List<Size>()
  grid.each_within(here, reach, (other, _) => if other != id { nearby.push(other) })
  nearby.filter(other => {
    not nearby.any(third => (here - positions[third]).dot(positions[other] - positions[third]) < 0)
  })
}

// Where the sun stands through a day in the northern hemisphere.
const sun_path = [vec3(0.78, -0.45, 0.43), vec3(0, -0.64, 0.77), vec3(-0.78, -0.45, 0.43)]

fn sunshine(normal: Vec3) -> F32 {
  var total = F32(0)
  for sun in sun_path { total += max(normal.dot(sun), 0) }
  saturate(total / 1.9)
}

// The rock stays wet in the shade, near the turf, in hollows and where rain runs down it.
fn dampness(shape: Shape, position: Vec3, normal: Vec3, sun: F32) -> F32 {
  at = position / shape.radius
  foot = smoothstep(0.35, 0, at.z)
  hollow = 1 - shape.openness(position, normal)
  runoff = noise.smooth(at * vec3(5, 5, 0.8))
  saturate(0.75 * (1 - sun) + 0.3 * foot + 0.6 * hollow + 0.25 * runoff - 0.1)
}
