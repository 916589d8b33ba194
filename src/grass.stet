// The turf around the boulder. It's sized to the boulder, so that it frames any of them alike.
import math { tau }
import random
import shading { Rgb, Vec3, direction, mix, rgb, saturate, smoothstep, vec2, vec3 }
import ./camera { Camera, Exposure, to_sun }
import ./noise
import ./shape { Shape }

const blade_count = 60_000

data Blade { root: Vec3, lean: Vec3, height: F32, half_width: F32, color: Rgb }

// A blade's part of one pixel. `depth` grows away from the camera.
pub data Dab { index: Int, depth: F32, color: Rgb, coverage: F32 }

pub fn soil_color(shape: Shape, point: Vec3) -> Rgb {
  at = point / shape.radius
  color =
    rgb(0.04, 0.032, 0.018).mix(rgb(0.035, 0.055, 0.016), saturate(0.5 + noise.layered(at * 4, 3)))
  color * light_at(shape, point) * (1 + noise.layered(at * 70, 2))
}

fn light_at(shape: Shape, point: Vec3) -> Rgb {
  sky = mix(0.4, 1, smoothstep(0, 0.4, shape.distance(point) / shape.radius))
  Exposure { sun: shape.light_from(to_sun, point), sky }.light(vec3(0, 0, 1))
}

// Passes the blades' pixels to `paint`, from the farthest blade to the nearest.
pub fn draw_blades(shape: Shape, camera: Camera, paint: fn(Dab)) {
  var rng = random.new(0), blades = List<Blade>()

  // A thumbnail has too few pixels to show them all.
  for _ in 0..min(blade_count, camera.width * camera.height / 4) {
    if sprout(shape, camera, edit rng) is some(blade) { blades.push(blade) }
  }

  blades.sort_by(blade => -blade.root.dot(camera.forward))
  for blade in blades { draw(blade, camera, paint) }
}

fn sprout(shape: Shape, camera: Camera, edit rng: random.Rng) -> Blade? {
  // Some are rooted outside the frame, and lean into it.
  (across, below) = rng.float32_pair()
  through = camera.through(0, 0)
    + camera.right * ((1.1 * across - 0.05) * F32(camera.width) * camera.pixel_size)
    + camera.down * (1.15 * below * F32(camera.height) * camera.pixel_size)
  root = camera.on_turf(through)
  if shape.distance(root) < 0 { return none }

  at = root / shape.radius
  (vigor, dryness) = rng.float32_pair()
  (angle, droop) = rng.float32_pair()
  tuft = smoothstep(-0.2, 0.6, noise.layered(at * 5, 2))
  height = shape.radius * (0.025 + (0.04 + 0.11 * tuft) * vigor * vigor)
  green =
    rgb(0.055, 0.095, 0.025).mix(rgb(0.13, 0.16, 0.04), saturate(0.4 + noise.smooth(at * 2.5)))
  color = green.mix(rgb(0.3, 0.24, 0.11), smoothstep(0.8, 1, dryness)) * (0.6 + 0.7 * droop)
  Blade {
    root,
    lean: Vec3.of(direction(angle * F32(tau)) * (height * droop), 0),
    height,
    half_width: shape.radius * (0.002 + 0.002 * vigor),
    color: color * light_at(shape, root + vec3(0, 0, height / 2)),
  }
}

// Draws a blade as a row of discs, which get smaller and lighter toward its tip.
fn draw(blade: Blade, camera: Camera, paint: fn(Dab)) {
  steps = (1.5 * blade.height / camera.pixel_size).to_int_clamped() + 1
  for step in 0..steps {
    along = F32(step) / F32(steps)
    point = blade.root
      + blade.lean * (along * along)
      + vec3(0, 0, blade.height * along * (1.2 - 0.3 * along))
    center = camera.project(point)
    radius = blade.half_width * (1 - along * along) / camera.pixel_size
    color = blade.color * mix(0.35, 1.25, along)
    (left, right) = span(center.x, radius, camera.width)
    (top, bottom) = span(center.y, radius, camera.height)
    for y in top..bottom {
      for x in left..right {
        coverage = saturate(radius + 0.4 - (vec2(F32(x), F32(y)) + 0.5 - center).length())
        paint(Dab {
          index: y * camera.width + x,
          depth: point.dot(camera.forward),
          color,
          coverage,
        })
      }
    }
  }
}

// Returns the range of rows or columns that a disc touches inside the frame.
fn span(center: F32, radius: F32, size: Size) -> (Int, Int) {
  ((center - radius).to_int_clamped(0, size), (center + radius + 1).to_int_clamped(0, size))
}
