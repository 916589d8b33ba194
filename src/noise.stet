// Smooth random values in space, for the rock's bumps and for textures.
import shading { Vec3, fract, mix, vec3 }

// Returns a value from about -1 to 1, whose bumps are about 1 apart.
pub fn smooth(at: Vec3) -> F32 {
  corner = at.map(F32.floor)
  offset = at - corner
  (x, y, z) = (corner.x.to_int_clamped(), corner.y.to_int_clamped(), corner.z.to_int_clamped())
  ease = offset.map(t => t * t * t * (t * (t * 6 - 15) + 10))
  mix(layer(x, y, z, offset, ease), layer(x, y, z +% 1, offset - vec3(0, 0, 1), ease), ease.z) * 1.5
}

// Adds up several sizes of noise, each about half as large and half as strong as the last.
pub fn layered(at: Vec3, octaves: Int) -> F32 {
  var total = F32(0), strength = F32(0.7), point = at
  for _ in 0..octaves {
    total += strength * smooth(point)
    strength *= 0.5
    point = vec3(point.y, point.z, point.x) * 2.07 + 5.3
  }

  total
}

// One of the cells that a mosaic divides space into.
pub data Cell {
  depth: F32,    // 0 at the cell's wall, and up to about 1 in its middle
  offset: Vec3,  // from the cell's center
  pick: F32,     // a random value from 0 to 1, which is the same all through the cell
}

// Finds a point's cell in a mosaic whose cells are about 1 across. They're round if `grain` is
// zero, and are drawn out along it more as its length nears 1.
pub fn cell(at: Vec3, grain: Vec3) -> Cell {
  corner = at.map(F32.floor)
  (x, y, z) = (corner.x.to_int_clamped(), corner.y.to_int_clamped(), corner.z.to_int_clamped())
  var nearest = F32(9), second = F32(9), found = Cell { depth: 0, offset: Vec3.zero(), pick: 0 }
  for index in 0..27 {
    (east, north, up) = (index % 3 - 1, index / 3 % 3 - 1, index / 9 - 1)
    jitter = slope(x +% east, y +% north, z +% up)
    offset = at - (corner + vec3(F32(east), F32(north), F32(up)) + 0.5 + jitter * 0.45)
    squared = offset.length_squared() - offset.dot(grain).powi(2)
    second = min(second, max(squared, nearest))
    if squared < nearest {
      nearest = squared
      (found.offset, found.pick) = (offset, fract(jitter.dot(vec3(17.3, 29.7, 41.1))))
    }
  }

  Cell { ..found, depth: second.sqrt() - nearest.sqrt() }
}

// Blends the slopes at the four corners of one face of a lattice cube.
inline fn layer(x: Int, y: Int, z: Int, offset: Vec3, ease: Vec3) -> F32 {
  near = mix(slope(x, y, z).dot(offset), slope(x +% 1, y, z).dot(offset - vec3(1, 0, 0)), ease.x)
  far = mix(
    slope(x, y +% 1, z).dot(offset - vec3(0, 1, 0)),
    slope(x +% 1, y +% 1, z).dot(offset - vec3(1, 1, 0)),
    ease.x,
  )
  mix(near, far, ease.y)
}

inline fn slope(x: Int, y: Int, z: Int) -> Vec3 {
  mixed = (u32.wrap(x) *% 0x8da6_b343) ^ (u32.wrap(y) *% 0xd816_3841) ^ (u32.wrap(z) *% 0xcb1a_b31f)
  hash = (mixed ^ (mixed >> 15)) *% 0x2c1b_3c6d
  vec3(F32(hash >> 24), F32((hash >> 16) & 255), F32((hash >> 8) & 255)) / 127.5 - 1
}

test "noise is small, and has no jumps at the lattice's walls" (x: i8, y: i8, z: i8) {
  at = vec3(F32(x), F32(y), F32(z)) / 4
  expect smooth(at).abs() < 2.3
  expect smooth(at - 0.001).is_near(smooth(at), 0.02)
}

test "a cell's center is in that cell" (x: i8, y: i8, z: i8) {
  at = vec3(F32(x), F32(y), F32(z)) / 7
  found = cell(at, Vec3.zero())
  center = cell(at - found.offset, Vec3.zero())
  expect found.depth >= 0 and center.pick == found.pick and center.offset.length() < 0.001
}
