// Lights the boulder, with the fine relief of whatever covers it.
import parallel
import shading { Rgb, Vec3, smoothstep, srgb, vec2, vec3 }
import ./camera { Camera, Exposure, to_sun }
import ./picture { Picture }
import ./species { Form, Species }
import ./survey { Look, Survey, Thallus, max_inset }
import ./texture { coat_of }
import ./view { Coat, Share, Spot, View, granite }

pub fn portrait(view: View, survey: Survey) -> Picture {
  camera = view.camera
  coats = parallel.map(view.sights, sight => match sight {
    :rock(spot) => if survey.thallus_at(spot) is some(thallus) {
      coat_of(thallus, spot)
    } else {
      spot.stone
    }
    :turf(color) => Coat { color, height: 0 }
  })

  var pixels = parallel.filled_by(coats.size, index => match view.sights[index] {
    :rock(spot) => lit(camera, coats, index % camera.width, index / camera.width, spot)
    :turf(color) => color
  })

  soften_outline(view, edit pixels)
  Picture { width: camera.width, height: camera.height, pixels }
}

// A square from the middle of a grown colony, on flat rock in the open.
pub fn sample(species: Species) -> Picture {
  width = 96
  up = vec3(0, 0, 1)
  camera = Camera {
    width,
    height: width,
    pixel_size: 0.45,
    center: Vec3.zero(),
    forward: up * -1,
    right: vec3(1, 0, 0),
    down: vec3(0, -1, 0),
  }

  spots = List.filled_by(width * width, index => {
    position = camera.through(index % width, index / width)
    Spot {
      position,
      normal: up,
      exposure: Exposure { sun: 0.8, sky: 1 },
      stone: granite(position, 0),
      shares: [Share { patch: 0, weight: 0 }; 4],
    }
  })

  lifespan = F32(species.lifespan)
  look = Look { color: srgb(species.color), form: species.form, origin: Vec3.zero(), lifespan }
  thallus = Thallus {
    colony: 0,
    look,
    years: 0.4 * lifespan,
    decay: 0,
    char: 0,
    inset: max_inset,
    rivalry: 0,
  }

  coats = parallel.map(spots, spot => coat_of(thallus, spot))
  pixels = List.filled_by(
    spots.size,
    index => lit(camera, coats, index % width, index / width, spots[index]),
  )
  Picture { width, height: width, pixels }
}

// Pixels beyond the frame repeat those at its edge.
fn index_near(camera: Camera, x: Int, y: Int) -> Int {
  y.clamp(0, camera.height - 1) * camera.width + x.clamp(0, camera.width - 1)
}

fn height_at(camera: Camera, coats: [Coat], x: Int, y: Int) -> F32 {
  coats[index_near(camera, x, y)].height
}

fn lit(camera: Camera, coats: [Coat], x: Int, y: Int, spot: Spot) -> Rgb {
  coat = coats[y * camera.width + x]
  rise = vec2(
    height_at(camera, coats, x + 1, y) - height_at(camera, coats, x - 1, y),
    height_at(camera, coats, x, y + 1) - height_at(camera, coats, x, y - 1),
  ) / (2 * camera.pixel_size)
  uphill = camera.right * rise.x + camera.down * rise.y
  normal = (spot.normal * (1 + uphill.dot(spot.normal)) - uphill).normalize_or_zero()

  // A thick crust casts a short shadow.
  sunward = camera.project(spot.position + (to_sun - spot.normal * to_sun.dot(spot.normal)) * 1.2)
  blocker = height_at(camera, coats, sunward.x.to_int_clamped(), sunward.y.to_int_clamped())
  sun = spot.exposure.sun * (1 - 0.7 * smoothstep(0.3, 1.2, blocker - coat.height))
  coat.color * Exposure { ..spot.exposure, sun }.light(normal)
}

// Blends the pixels where rock meets turf, which would otherwise show as stairs.
fn soften_outline(view: View, edit pixels: List<Rgb>) {
  camera = view.camera
  var blended = List<(Int, Rgb)>()
  for index, sight in view.sights {
    (x, y) = (index % camera.width, index / camera.width)
    var total = pixels[index] * 4, is_outline = false
    for (right, down) in [(-1, 0), (1, 0), (0, -1), (0, 1)] {
      beside = index_near(camera, x + right, y + down)
      total += pixels[beside]
      if (view.sights[beside] is :turf(_)) != (sight is :turf(_)) { is_outline = true }
    }

    if is_outline { blended.push((index, total / 8)) }
  }

  for (index, color) in blended { pixels[index] = color }
}

test "a sample has its lichen's color, and a texture that tells the forms apart" {
  greens = Form.all.map(form => {
    pixels = sample(Species { name: "", color: 0x20c020, growth: 1.0, form }).pixels
    expect pixels.count(pixel => pixel.g > 2 * max(pixel.r, pixel.b)) > pixels.size * 9 / 10
    pixels.map(pixel => pixel.g)
  })

  for index, one in greens {
    for other in greens[..index] {
      unlike = List.filled_by(one.size, at => not one[at].is_near(other[at], 0.05))
      expect unlike.count(is_unlike => is_unlike) > one.size / 2
    }
  }
}
