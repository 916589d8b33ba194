// The color and relief of each form of lichen. Lengths are in millimeters.
import shading { Rgb, Vec3, gray, mix, rgb, saturate, smoothstep, vec3 }
import ./noise
import ./survey { Thallus }
import ./view { Coat, Spot }

const seam_color = gray(0.012)
const dead_color = rgb(0.25, 0.2, 0.14)
const charred_color = rgb(0.024, 0.021, 0.02)
const ash_color = gray(0.13)

pub fn coat_of(thallus: Thallus, spot: Spot) -> Coat {
  // The ripple keeps cracks and lobes from having ruled edges.
  ripple = vec3(
    noise.smooth(spot.position / 3),
    noise.smooth(spot.position / 3 + 17),
    noise.smooth(spot.position / 3 - 29),
  )
  at = spot.position + ripple * 0.8
  living = match thallus.look.form {
    :crust => crust(thallus, at)
    :rosette => rosette(thallus, at, spot.stone)
    :powder => powder(thallus, at, spot.stone)
  }

  // A dark line keeps two colonies apart to the eye, even if they're of one species.
  seamed =
    living.mix(Coat { color: seam_color, height: 0.2 }, smoothstep(0.03, 0.2, thallus.rivalry))
  weathered(seamed, thallus, at, spot.stone)
}

fn paler(color: Rgb, share: F32) -> Rgb { color.mix(color.map(F32.sqrt), share) }

// Small tiles on a dark bed, which draw apart with age. Some bear a dark fruiting disc.
fn crust(thallus: Thallus, at: Vec3) -> Coat {
  tile = noise.cell(at / 4.4 + thallus.look.origin, Vec3.zero())
  maturity = smoothstep(0, 60, thallus.years)
  mottle = 0.74 + 0.26 * tile.pick + 0.2 * noise.smooth(at / 22)
  color = paler(thallus.look.color, 0.35 * smoothstep(7, 1, thallus.inset)) * mottle
  var coat = Coat { color, height: 0.5 + 0.35 * smoothstep(0, 0.45, tile.depth) }

  if tile.pick < 0.2 * maturity {
    disc = Coat { color: color * rgb(0.16, 0.09, 0.07), height: 0.8 }
    coat = coat.mix(disc, smoothstep(0.5, 0.38, tile.offset.length()))
  }

  crack = smoothstep(mix(0.07, 0.15, maturity), 0, tile.depth) * mix(0.35, 0.95, maturity)
  rim = smoothstep(0.9, 0.2, thallus.inset)
  coat.mix(Coat { color: seam_color + color * 0.05, height: 0.3 }, max(crack, rim))
}

// Overlapping lobes that point away from where the spore landed, with cups on the older ones.
fn rosette(thallus: Thallus, at: Vec3, stone: Coat) -> Coat {
  outward = (at - thallus.look.origin).normalize_or_zero()
  lobe = noise.cell(at / 7.5 + thallus.look.origin, outward * 0.955)
  tip = saturate(0.5 + 0.5 * lobe.offset.dot(outward))
  dome = smoothstep(0, 0.3, lobe.depth)
  youth = smoothstep(22, 0, thallus.years)
  base = thallus.look.color * (0.62 + 0.2 * lobe.pick + 0.25 * tip)
  color = paler(base, 0.3 * youth + 0.25 * tip * tip) * mix(0.3, 1, smoothstep(0, 0.11, lobe.depth))
  var coat = Coat { color, height: 0.7 + 0.55 * dome + 0.9 * tip }

  cup = noise.cell(at / 5.5, Vec3.zero())
  if cup.pick < 0.55 * smoothstep(0.3, 0.9, thallus.years / thallus.look.lifespan) {
    from_center = cup.offset.length()
    coat = coat
      .mix(Coat { color: paler(base, 0.3), height: 2.1 }, smoothstep(0.52, 0.44, from_center))
      .mix(
        Coat { color: base * rgb(0.55, 0.3, 0.2), height: 1.7 },
        smoothstep(0.4, 0.32, from_center),
      )
  }

  // The rock shows in the notches between the outermost lobes.
  notch = smoothstep(0.5, 0, thallus.inset - 2.2 * (1 - dome))
  coat.mix(Coat { ..stone, color: stone.color * 0.55 }, notch)
}

// Loose grains, which thin out toward the edge.
fn powder(thallus: Thallus, at: Vec3, stone: Coat) -> Coat {
  grain = noise.layered(at / 1.3, 2)
  clump = noise.layered(at / 7, 2)
  coat = Coat {
    color: paler(thallus.look.color, saturate(0.15 + 0.6 * clump)) * (0.85 + 0.6 * grain),
    height: 0.5 + 0.5 * grain + 1.1 * clump,
  }

  stone.mix(coat, smoothstep(0, 1.5, thallus.inset + 4 * grain))
}

// With age a thallus dulls and splits into plates. Dead plates bleach or char, and drop off one by
// one.
fn weathered(coat: Coat, thallus: Thallus, at: Vec3, stone: Coat) -> Coat {
  wear = smoothstep(0.45, 1.25, thallus.years / thallus.look.lifespan)
  if wear == 0 { return coat }

  plate = noise.cell(at / 10, Vec3.zero())
  brightness = (coat.color.r + coat.color.g + coat.color.b) / 3
  dead = remains_color(thallus, at) * (0.45 + 1.5 * brightness + 0.4 * plate.pick)
  faded = coat.color.mix(dead, max(0.3 * wear, smoothstep(0.03, 0.2, thallus.decay)))
  fissure = smoothstep(0.03 + 0.08 * wear, 0.02 * wear, plate.depth) * saturate(2 * wear)
  fallen = smoothstep(0, 0.08, thallus.decay - 0.5 - 0.45 * plate.pick)
  Coat { ..coat, color: faded }
    .mix(Coat { color: stone.color * 0.15, height: 0 }, fissure)
    .mix(stone, fallen)
}

// Burned crust is black, with flecks of ash.
fn remains_color(thallus: Thallus, at: Vec3) -> Rgb {
  if thallus.char == 0 { return dead_color }
  burned = charred_color.mix(ash_color, smoothstep(0.2, 0.6, noise.layered(at / 3, 2)))
  dead_color.mix(burned, thallus.char)
}
