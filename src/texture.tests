import ./camera { Exposure }
import ./species { Form }
import ./survey { Look }
import ./view { Share }

const stone = Coat { color: rgb(0, 0, 0.5), height: 0 }

// Samples a strip in the middle of a green colony whose lifespan is 100 years, on blue stone.
fn strip(form: Form, years: F32, decay: F32 = 0) -> List<Rgb> {
  look = Look { color: rgb(0, 0.6, 0), form, origin: Vec3.zero(), lifespan: 100 }
  thallus = Thallus { colony: 0, look, years, decay, char: 0, inset: 7, rivalry: 0 }
  List.filled_by(1000, step => {
    spot = Spot {
      position: vec3(F32(step) * 0.3, 40, 0),
      normal: vec3(0, 0, 1),
      exposure: Exposure { sun: 1, sky: 1 },
      stone,
      shares: [Share { patch: 0, weight: 0.25 }; 4],
    }

    coat_of(thallus, spot).color
  })
}

test "a young lichen has its own color, and isn't flat" {
  colors = strip(each(Form.all), 5)
  expect colors.all(color => color.g > 3 * max(color.r, color.b))
  expect colors.any(color => color.g < 0.45) and colors.any(color => color.g > 0.55)
}

test "an old lichen is more cracked than a young one" {
  form = each(Form.all)
  cracks = strip(form, 110).count(color => color.g < 0.1)
  expect cracks > strip(form, 5).count(color => color.g < 0.1) + 40
}

test "a dead lichen loses its color, and then lets the stone through" {
  form = each(Form.all)
  expect strip(form, 120, decay: 0.25).all(color => color.g <= color.r and color.b < 0.4)
  expect strip(form, 120, decay: 1).count(color => color.b > 0.4) > 800
}
