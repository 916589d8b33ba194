// The boulder's shape: a rounded block with broken faces and bumps, sunk into the turf.
// Lengths are in millimeters. x runs east, y north and z up, and the turf is at z = 0.
import math { tau }
import random
import shading { Vec3, saturate, smoothstep, vec3 }
import ./noise

// A plane that cuts a face off the block.
data Face { normal: Vec3, offset: F32 }

// The faces are for a boulder whose radius is 1.
pub type Shape { pub readonly radius: F32, faces: List<Face>, noise_origin: Vec3 }

const face_count = 20
const half_axes = vec3(0.98, 1.1, 0.9)
const center = vec3(0, 0, 0.14)

pub fn Shape.new(width: F32, edit rng: random.Rng) -> Shape {
  var faces = List<Face>(), bearing = rng.float() * tau
  for index in 0..face_count {
    // The golden angle spreads the faces out, so that no side is left as a plain dome.
    bearing += 2.4 + 0.25 * rng.normal()
    rise = 1.0 - 1.35 * (F64(index) + rng.float()) / F64(face_count)
    level = (1.0 - rise * rise).sqrt()
    normal = vec3(F32(level * bearing.cos()), F32(level * bearing.sin()), F32(rise))
    faces.push(Face {
      normal,
      offset: (normal * half_axes).length() * F32(0.74 + 0.18 * rng.float()),
    })
  }

  noise_origin = vec3(F32(rng.float()), F32(rng.float()), F32(rng.float())) * 100
  Shape { radius: width / 2, faces, noise_origin }
}

// Returns roughly how far the point is above the surface, which is negative inside the rock.
pub fn Shape.distance(self, point: Vec3) -> F32 {
  at = point / @radius - center
  var block = ((at / half_axes).length() - 1) * 0.9
  for face in @faces {
    block = rounded_max(block, at.dot(face.normal) - face.offset, 0.07)
  }

  // The bumps cost the most, and don't matter from far away.
  nearness = saturate((0.4 - block) * 5)
  if nearness == 0 { return block * @radius }
  swells = noise.smooth(at * 1.7 + @noise_origin) * 0.06
  bumps = noise.layered(at * 4.5 - @noise_origin, 3) * 0.032
  (block + (swells + bumps) * nearness) * @radius
}

fn rounded_max(a: F32, b: F32, rounding: F32) -> F32 {
  overlap = max(rounding - (a - b).abs(), 0)
  max(a, b) + overlap * overlap / (4 * rounding)
}

pub fn Shape.normal(self, point: Vec3) -> Vec3 {
  var slope = Vec3.zero()
  for corner in [vec3(1, -1, -1), vec3(-1, -1, 1), vec3(-1, 1, -1), vec3(1, 1, 1)] {
    slope += corner * @distance(point + corner * (@radius * 0.002))
  }

  slope.normalize_or_zero()
}

// Moves a point that's near the surface onto it. One step isn't enough on a sharp edge.
pub fn Shape.onto_surface(self, near: Vec3, normal: Vec3) -> Vec3 {
  var point = near
  for _ in 0..3 { point -= normal * @distance(point) }
  point
}

// Returns where a ray from outside first meets the rock, or none if it meets the turf or the sky.
pub fn Shape.hit(self, from: Vec3, direction: Vec3) -> Vec3? {
  var point = from
  for _ in 0..300 {
    gap = @distance(point)
    if gap < @radius * 0.0005 { return point }
    point += direction * (gap * 0.8)
    if point.z < 0 or (gap > @radius and point.dot(direction) > 0) { return none }
  }

  // A ray that's still this close after so many steps is grazing the rock.
  point
}

pub fn Shape.summit(self) -> Vec3 {
  @hit(vec3(0, 0, 2 * @radius), vec3(0, 0, -1)) else panic("the boulder stands at the origin")
}

// Returns from 0 in a crevice to 1 where nothing blocks the sky.
pub fn Shape.openness(self, point: Vec3, normal: Vec3) -> F32 {
  var total = F32(0)
  for share in [F32(0.03), 0.08, 0.2] {
    reach = share * @radius
    total += saturate(@distance(point + normal * reach) / reach)
  }

  total / 3
}

// Returns from 0 in the rock's full shadow to 1 in full light.
pub fn Shape.light_from(self, toward: Vec3, point: Vec3) -> F32 {
  var light = F32(1), traveled = 0.03 * @radius
  while traveled < 2.5 * @radius and light > 0 {
    gap = @distance(point + toward * traveled)
    light = min(light, 9 * gap / traveled)
    traveled += max(gap, 0.03 * @radius)
  }

  smoothstep(0, 1, light)
}

test "every boulder stands on the turf, and is about as wide as asked" (seed: u16) {
  var rng = random.new(seed)
  shape = Shape.new(600, edit rng)
  expect 180 < shape.summit().z < 360

  for side in [vec3(1, 0, 0), vec3(0, 1, 0), vec3(-1, 0, 0), vec3(0, -1, 0)] {
    wall = shape.hit(side * 900 + vec3(0, 0, 30), side * -1) else panic("the ray missed")
    expect 180 < wall.dot(side) < 370
    expect shape.normal(wall).dot(side) > 0
  }
}
