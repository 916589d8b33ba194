// Finds the points that are near a place, by sorting them into cubes.
import shading { Vec3, vec3 }

data Entry { point: Vec3, id: Size }
pub type PointGrid { cube_width: F32, cubes: Map<(Int, Int, Int), List<Entry>> }

// A search is quickest if its radius is at most half of `cube_width`.
pub fn PointGrid.new(cube_width: F32) -> PointGrid { PointGrid { cube_width, cubes: Map() } }

fn PointGrid.cube_of(self, point: Vec3) -> (Int, Int, Int) {
  corner = (point / @cube_width).map(F32.floor)
  (corner.x.to_int_clamped(), corner.y.to_int_clamped(), corner.z.to_int_clamped())
}

pub fn PointGrid.add(edit self, point: Vec3, id: Size) {
  cube = @cube_of(point)
  @cubes.get_or_insert(cube, []).push(Entry { point, id })
}

// Passes `visit` the id and the squared distance of each point within the radius.
pub fn PointGrid.each_within(self, center: Vec3, radius: F32, visit: fn(Size, F32)) {
  diagonal = vec3(radius, radius, radius)
  (low, high) = (@cube_of(center - diagonal), @cube_of(center + diagonal))
  for x in low.0..=high.0 {
    for y in low.1..=high.1 {
      for z in low.2..=high.2 {
        entries = @cubes.get((x, y, z)) else continue
        for entry in entries {
          squared = (entry.point - center).length_squared()
          if squared <= radius * radius { visit(entry.id, squared) }
        }
      }
    }
  }
}

pub fn PointGrid.has_any_within(self, center: Vec3, radius: F32) -> Bool {
  var is_found = false
  @each_within(center, radius, (_, _) => { is_found = true })
  is_found
}

test "a search finds what looking at every point does" (places: List<(i8, i8, i8)>, radius: u8) {
  points = places.map(((x, y, z)) => vec3(F32(x), F32(y), F32(z)))
  center = points.first() else Vec3.zero()
  var grid = PointGrid.new(50), found = List<Int>(), expected = List<Int>()
  for id, point in points {
    grid.add(point, id)
    if (point - center).length() <= F32(radius) { expected.push(id) }
  }

  grid.each_within(center, F32(radius), (id, _) => found.push(id))
  expect found.sorted() == expected
}
