// Turns the patches into what a portrait needs to know about a point: whose it is, how old it is,
// and how far it is from its colony's edge.
import shading { Rgb, Vec3, rgb, srgb }
import ./calendar { Day, Year, days_per_year }
import ./ground { Ground, Patch, flaking_days }
import ./rock { Rock, spacing }
import ./species { Form }
import ./view { Spot }

// How a colony looks. Its color is a shade of its species', to tell it from its kin.
pub data Look { color: Rgb, form: Form, origin: Vec3, lifespan: F32 }

// A lichen's body at one point.
pub data Thallus {
  colony: Size,
  look: Look,
  years: F32,    // how long it has lived there
  decay: F32,    // 0 while it lives, and 1 when it has flaked off
  char: F32,     // 1 if a fire killed it, and otherwise 0
  inset: F32,    // millimeters from the colony's edge, as far as `max_inset`
  rivalry: F32,  // 0 away from other colonies, and about a half on a border with one
}

data Crust { colony: Size, years: F32, decay: F32, char: F32, inset: F32 }

pub type Survey { looks: List<Look>, crusts: List<Crust?> }

pub const max_inset: F32 = 7

pub fn Survey.of(rock: Rock, ground: Ground, year: Year) -> Survey {
  looks = List.filled_by(ground.colonies.size, id => look_of(rock, ground, id))
  var crusts = ground.patches.map(patch => crust_of(patch, looks, year * days_per_year))

  // Each round carries the distance from the edge at least one patch further in.
  for _ in 0..4 {
    for at, site in rock.sites {
      crust = crusts[at] else continue
      var inset = crust.inset
      for neighbor in site.neighbors {
        apart = (rock.sites[neighbor].position - site.position).length()
        is_kin = crusts[neighbor]?.colony == crust.colony
        inset = min(
          inset,
          if is_kin and crusts[neighbor] is some(kin) { kin.inset + apart } else { apart / 2 },
        )
      }

      crusts[at] = Crust { ..crust, inset }
    }
  }

  Survey { looks, crusts }
}

fn look_of(rock: Rock, ground: Ground, id: Size) -> Look {
  species = ground.species_of(id)
  brightness = 0.8 + 0.3 * shading.random(2 * id)
  warmth = 0.16 * (shading.random(2 * id + 1) - 0.5)
  Look {
    color: srgb(species.color) * rgb(1 + warmth, 1, 1 - warmth) * brightness,
    form: species.form,
    origin: rock.sites[ground.colonies[id].origin].position,
    lifespan: F32(species.lifespan),
  }
}

fn crust_of(patch: Patch, looks: [Look], today: Day) -> Crust? {
  if patch.is_clear(today) { return none }
  match patch {
    :bare => none
    :living(colony, since) => {
      Crust {
        colony,
        years: F32(today - since) / days_per_year,
        decay: 0,
        char: 0,
        inset: max_inset,
      }
    }
    :dead(colony, since, cause) => {
      // It starts well above 0, so that a patch looks dead from the day that it's counted so.
      decay = 0.25 + 0.75 * F32(today - since) / flaking_days
      char: F32 = if cause is :fire { 1 } else { 0 }
      Crust { colony, years: 1.2 * looks[colony].lifespan, decay, char, inset: max_inset }
    }
  }
}

// Shows the colony that has the most weight among the nearest patches, which rounds their corners.
pub fn Survey.thallus_at(self, spot: Spot) -> Thallus? {
  var leader: Size? = none, lead = F32(0)
  for share in spot.shares {
    candidate = @crusts[Int(share.patch)]?.colony
    var weight = F32(0)
    for other in spot.shares {
      if @crusts[Int(other.patch)]?.colony == candidate { weight += other.weight }
    }

    if weight > lead { (leader, lead) = (candidate, weight) }
  }

  colony = try leader
  var thallus = Thallus {
    colony,
    look: @looks[colony],
    years: 0,
    decay: 0,
    char: 0,
    inset: 0,
    rivalry: 0,
  }

  for share in spot.shares {
    crust = @crusts[Int(share.patch)]
    if crust is some(own) and own.colony == colony {
      thallus.years += own.years * share.weight / lead
      thallus.decay += own.decay * share.weight / lead
      thallus.char += own.char * share.weight / lead
      thallus.inset += own.inset * share.weight
    } else {
      thallus.inset -= 0.6 * spacing * share.weight
      if crust is not none { thallus.rivalry += share.weight }
    }
  }

  thallus
}
