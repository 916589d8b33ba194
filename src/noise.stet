// Smooth random values in space, for the rock's bumps and for textures.
import shading { Vec3, mix, vec3 }

// Returns a value from about -1 to 1, whose bumps are about 1 apart.
pub fn smooth(at: Vec3) -> F32 {
  corner = at.map(F32.floor)
  offset = at - corner
  (x, y, z) = (corner.x.to_int_clamped(), corner.y.to_int_clamped(), corner.z.to_int_clamped())
  ease = offset.map(t => t * t * t * (t * (t * 6 - 15) + 10))
  mix(layer(x, y, z, offset, ease), layer(x, y, z +% 1, offset - vec3(0, 0, 1), ease), ease.z) * 1.5
}

// Adds up several sizes of noise, each about half as large and half as strong as the last.
pub fn layered(at: Vec3, octaves: Int) -> F32 {
  var total = F32(0), strength = F32(0.7), point = at
  for _ in 0..octaves {
    total += strength * smooth(point)
    strength *= 0.5
    point = vec3(point.y, point.z, point.x) * 2.07 + 5.3
  }

  total
}

// Blends the slopes at the four corners of one face of a lattice cube.
inline fn layer(x: Int, y: Int, z: Int, offset: Vec3, ease: Vec3) -> F32 {
  near = mix(slope(x, y, z).dot(offset), slope(x +% 1, y, z).dot(offset - vec3(1, 0, 0)), ease.x)
  far = mix(
    slope(x, y +% 1, z).dot(offset - vec3(0, 1, 0)),
    slope(x +% 1, y +% 1, z).dot(offset - vec3(1, 1, 0)),
    ease.x,
  )
  mix(near, far, ease.y)
}

inline fn slope(x: Int, y: Int, z: Int) -> Vec3 {
  mixed = (u32.wrap(x) *% 0x8da6_b343) ^ (u32.wrap(y) *% 0xd816_3841) ^ (u32.wrap(z) *% 0xcb1a_b31f)
  hash = (mixed ^ (mixed >> 15)) *% 0x2c1b_3c6d
  vec3(F32(hash >> 24), F32((hash >> 16) & 255), F32((hash >> 8) & 255)) / 127.5 - 1
}

test "noise is small, and has no jumps at the lattice's walls" (x: i8, y: i8, z: i8) {
  at = vec3(F32(x), F32(y), F32(z)) / 4
  expect smooth(at).abs() < 2.3
  expect smooth(at - 0.001).is_near(smooth(at), 0.02)
}
