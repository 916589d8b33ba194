// The eight sides of the boulder, and the half of it that each one names.
import shading { Vec3, direction, vec2, vec3 }
import ./noise

// Each side is four rows from its opposite.
pub table Side | degrees_from_east: F32 {
  east         | 0
  northeast    | 45
  north        | 90
  northwest    | 135
  west         | 180
  southwest    | 225
  south        | 270
  southeast    | 315
}

// The radius is half of the boulder's size.
pub fn Side.covers(self, point: Vec3, radius: F32) -> Bool {
  is_past_edge(Int(self) % 4, point / radius) == (Int(self) < 4)
}

// Opposite sides share no point and miss none.
claim every point: Vec3, radius: F32 {
  Side.east.covers(point, radius) != Side.west.covers(point, radius)
    and Side.north.covers(point, radius) != Side.south.covers(point, radius)
    and Side.northeast.covers(point, radius) != Side.southwest.covers(point, radius)
    and Side.northwest.covers(point, radius) != Side.southeast.covers(point, radius)
}

// How far an edge may stray from straight, in radii.
const max_stray: F32 = 0.16

fn is_past_edge(side: Int, at: Vec3) -> Bool {
  ahead = vec2(at.x, at.y).dot(direction(Side.all[side].degrees_from_east.to_radians()))
  if ahead.abs() > max_stray { return ahead > 0 }
  ahead > max_stray * noise.layered(at * 6 + vec3(11.3, 4.7, 8.1) * F32(side + 1), 4)
}

test "a side is the half that lies its way, with a ragged edge within a tenth of the size" {
  side = each(Side.all)
  size = each(F32(50), 3000)
  east = Int(side.name.contains("east")) - Int(side.name.contains("west"))
  north = Int(side.name.contains("north")) - Int(side.name.contains("south"))
  toward = vec3(F32(east), F32(north), 0).normalize_or_zero()
  var bulges = 0, dents = 0
  for index in 0..8000 {
    point = vec3(F32(index % 40 - 20), F32(index / 40 % 40 - 20), F32(index / 1600 * 4)) * size / 40
    ahead = point.dot(toward) / size
    is_covered = side.covers(point, size / 2)
    if ahead.abs() > 0.1 { expect is_covered == (ahead > 0) }
    if is_covered and ahead < -0.015 { bulges += 1 }
    if not is_covered and ahead > 0.015 { dents += 1 }
  }

  expect bulges > 10 and dents > 10
}
