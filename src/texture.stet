// The color and relief of each form of lichen. Lengths are in millimeters.
import shading { gray, smoothstep }
import ./survey { Thallus }
import ./view { Coat, Spot }

const seam_color = gray(0.012)
const dead_color = shading.rgb(0.2, 0.16, 0.11)

pub fn coat_of(thallus: Thallus, spot: Spot) -> Coat {
  color = thallus.look.color.mix(dead_color, smoothstep(0.05, 0.2, thallus.decay))

  // A dark line keeps two colonies apart to the eye, even if they're of one species.
  seam = smoothstep(0.03, 0.2, thallus.rivalry)
  Coat {
    color: color.mix(seam_color, seam),
    height: spot.stone.height + smoothstep(0, 1, thallus.inset),
  }
}
