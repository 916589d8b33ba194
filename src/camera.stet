// Where the boulder is seen from, and the daylight on it. There's no perspective.
import shading { Rgb, Vec2, Vec3, direction, rgb, saturate, vec2, vec3 }
import ./rock { Rock }
import ./side { Side }

pub data Camera {
  width: Size,
  height: Size,
  pixel_size: F32,  // in millimeters
  center: Vec3,
  forward: Vec3,
  right: Vec3,
  down: Vec3,
}

// Frames the whole boulder, with a little turf around it.
pub fn Camera.new(rock: Rock, side: Side, width: Size) -> Camera {
  toward = direction(side.degrees_from_east.to_radians())
  tilt = direction(F32(34).to_radians())
  forward = Vec3.of(toward * tilt.x, tilt.y) * -1
  right = vec3(-toward.y, toward.x, 0)
  down = forward.cross(right)

  var low = Vec2.zero(), high = Vec2.zero()
  for site in rock.sites {
    seen = vec2(site.position.dot(right), site.position.dot(down))
    (low, high) = (low.min(seen), high.max(seen))
  }

  (middle, span) = ((low + high) / 2, high - low)
  Camera {
    width,
    height: width * 3 / 4,
    pixel_size: 1.13 * max(span.x, span.y * 4 / 3) / F32(width),
    center: right * middle.x + down * middle.y,
    forward,
    right,
    down,
  }
}

// Returns the point at which a pixel's ray crosses the plane through the scene's center.
pub fn Camera.through(self, x: Int, y: Int) -> Vec3 {
  across = F32(x) + 0.5 - F32(@width) / 2
  below = F32(y) + 0.5 - F32(@height) / 2
  @center + (@right * across + @down * below) * @pixel_size
}

// Follows the line of sight through a point to the turf.
pub fn Camera.on_turf(self, point: Vec3) -> Vec3 { point - @forward * (point.z / @forward.z) }

// Returns where a point appears, in pixels from the top left corner.
pub fn Camera.project(self, point: Vec3) -> Vec2 {
  offset = (point - @center) / @pixel_size
  vec2(offset.dot(@right) + F32(@width) / 2, offset.dot(@down) + F32(@height) / 2)
}

// Every portrait is taken just before noon, with the sun a little east of south.
pub const to_sun = vec3(0.16, -0.64, 0.75)

const sunlight = rgb(1.05, 0.95, 0.78)
const skylight = rgb(0.46, 0.5, 0.57)
const turf_light = rgb(0.2, 0.2, 0.13)

// How much of the sun and of the sky reaches a point, each from 0 to 1.
pub data Exposure { sun: F32, sky: F32 }

pub fn Exposure.light(self, normal: Vec3) -> Rgb {
  ambient = turf_light.mix(skylight, 0.6 + 0.4 * normal.z)
  ambient * @sky + sunlight * (@sun * saturate(normal.dot(to_sun)))
}

test "a pixel's ray is drawn at that pixel, and up is up" {
  camera = Camera.new(Rock.new(60, 1), each(Side.all), 400)
  expect (
    camera.project(camera.through(30, 250) + camera.forward * 99) - vec2(30.5, 250.5)
  ).length() < 0.01
  expect camera.project(vec3(0, 0, 300)).y < camera.project(vec3(0, 0, 0)).y
}

test "seen from the east, the north is on the right" {
  expect Camera.new(Rock.new(60, 1), :east, 400).project(vec3(0, 20, 0)).x > 200
}

test "each side is seen from where its name says" {
  side = each(Side.all)
  east = Int(side.name.contains("east")) - Int(side.name.contains("west"))
  north = Int(side.name.contains("north")) - Int(side.name.contains("south"))
  forward = Camera.new(Rock.new(60, 1), side, 400).forward
  heading = vec2(forward.x, forward.y).normalize_or_zero()
  expect (heading + vec2(F32(east), F32(north)).normalize_or_zero()).length() < 0.001
}
