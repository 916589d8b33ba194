// What each pixel looks at. This is worked out once, since the rock is the same at every age.
import parallel
import shading { Rgb, Vec3, mix, rgb, saturate, smoothstep }
import ./camera { Camera, Exposure, to_sun }
import ./grass { draw_blades, soil_color }
import ./noise
import ./rock { Rock, reach }
import ./side { Side }

// What covers a point of the rock. The height is in millimeters.
pub data Coat { color: Rgb, height: F32 }

pub fn Coat.mix(self, other: Coat, share: F32) -> Coat {
  Coat { color: @color.mix(other.color, share), height: mix(@height, other.height, share) }
}

// A patch's share in how a point looks.
pub data Share { patch: u32, weight: F32 }

pub data Spot {
  position: Vec3,
  normal: Vec3,
  exposure: Exposure,
  stone: Coat,
  shares: [Share; 4],  // nearest first, with weights that add up to 1, or 0 if none is in reach
}

// The turf is already lit, as it never changes.
pub type Sight = turf(Rgb) | rock(Spot)

pub data View { camera: Camera, sights: List<Sight> }

pub fn View.new(rock: Rock, side: Side, width: Size) -> View {
  camera = Camera.new(rock, side, width)
  var sights = parallel.filled_by(camera.width * camera.height, index => {
    through = camera.through(index % width, index / width)
    eye = through - camera.forward * (2 * rock.shape.radius)
    if rock.shape.hit(eye, camera.forward) is some(position) {
      Sight.rock(spot_at(rock, position))
    } else {
      Sight.turf(soil_color(rock.shape, camera.on_turf(through)))
    }
  })

  draw_blades(rock.shape, camera, dab => {
    match sights[dab.index] {
      :turf(behind) => sights[dab.index] = :turf(behind.mix(dab.color, dab.coverage))
      :rock(spot) => if dab.coverage > 0.5 and dab.depth < spot.position.dot(camera.forward) {
        sights[dab.index] = :turf(dab.color)
      }
    }
  })

  View { camera, sights }
}

fn spot_at(rock: Rock, position: Vec3) -> Spot {
  shape = rock.shape
  normal = shape.normal(position)
  foot = smoothstep(0.3, 0, position.z / shape.radius)
  exposure = Exposure {
    sun: shape.light_from(to_sun, position + normal * (0.01 * shape.radius)),
    sky: shape.openness(position, normal).powi(2) * (1 - 0.5 * foot),
  }

  Spot {
    position,
    normal,
    exposure,
    stone: granite(position, foot),
    shares: shares_at(rock, position),
  }
}

// The weights fall to 0 at the fifth nearest site, so that they don't jump from pixel to pixel.
fn shares_at(rock: Rock, position: Vec3) -> [Share; 4] {
  var nearest = [(reach * reach, Size(0)); 5]
  rock.grid.each_within(position, reach, (patch, squared) => {
    var entry = (squared, patch)
    for edit kept in nearest {
      if entry.0 < kept.0 { swap(edit entry, edit kept) }
    }
  })

  var shares = [Share { patch: 0, weight: 0 }; 4], total = F32(0)
  for k in 0..4 {
    (squared, patch) = nearest[k]
    shares[k] = Share { patch: u32(patch), weight: (nearest[4].0.sqrt() - squared.sqrt()).powi(2) }
    total += shares[k].weight
  }

  if total > 0 {
    for edit share in shares { share.weight /= total }
  }

  shares
}

// A gray stone with pink stains, pale and dark crystals, and a darker foot where it's wet.
pub fn granite(position: Vec3, foot: F32) -> Coat {
  stain = noise.layered(position / 90, 4)
  crystal = noise.layered(position / 1.7, 2)
  body = rgb(0.2, 0.2, 0.205).mix(rgb(0.3, 0.24, 0.2), saturate(0.45 + 1.2 * stain))
  color = body
    .mix(rgb(0.5, 0.46, 0.42), 0.6 * smoothstep(0.12, 0.35, crystal))
    .mix(rgb(0.04, 0.04, 0.045), 0.7 * smoothstep(-0.2, -0.4, crystal))
  Coat { color: color * mix(1, 0.6, foot), height: 0.2 * crystal }
}

test "the whole boulder is in the frame, and fills a good part of it" {
  view = View.new(Rock.new(50, each(0..8)), each(Side.east, Side.north, Side.southwest), 40)
  for index, sight in view.sights {
    (x, y) = (index % 40, index / 40)
    if x == 0 or x == 39 or y == 0 or y == 29 { expect sight is :turf(_) }
  }

  expect view.sights.count(sight => sight is :rock(_)) > view.sights.size / 3
}

test "grass hides a little of the boulder's foot, and nothing higher" {
  rock = Rock.new(50, 1)
  view = View.new(rock, Side.south, 240)
  var hidden = 0
  for index, sight in view.sights {
    eye = view.camera.through(index % 240, index / 240) - view.camera.forward * 50
    if sight is :turf(_) and rock.shape.hit(eye, view.camera.forward) is some(point) {
      expect point.z < 5
      hidden += 1
    }
  }

  expect 0 < hidden < view.sights.size / 50
}
