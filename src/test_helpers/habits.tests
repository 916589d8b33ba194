// Generated lists of three lichens, named L0, L1 and L2.
import ../species { Liking, Species }

// In millimeters a year. The fast ones go at up to 400, and so cross a patch in a few days.
pub type Rate = slow(Twentieths) | fast(Tens)
pub type Twentieths = Int where 1 <= it <= 256
pub type Tens = Int where 1 <= it <= 40

// Short lives have their own case so that they're drawn often, and colonies die within a short run.
pub type Life = short(FewYears) | long(ManyYears)
pub type FewYears = Int where 1 <= it <= 30
pub type ManyYears = Int where 31 <= it <= 256

pub data Habits { rate: Rate, life: Life, likes: Liking, overgrows: [Bool; 3] }

pub fn list_of(habits: [Habits; 3]) -> List<Species> {
  List.filled_by(3, lichen => {
    Habits { rate, life, likes, overgrows } = habits[lichen]
    Species {
      name: "L{lichen}",
      color: u32(0x80c000 + 0x10 * lichen),
      growth: match rate {
        :slow(twentieths) => F64(twentieths) / 20.0
        :fast(tens) => F64(tens) * 10.0
      },
      likes,
      overgrows: [0, 1, 2].filter(other => other != lichen and overgrows[other]),
      lifespan: match life {
        :short(years) => years
        :long(years) => years
      },
      spores: :abundant,
    }
  })
}

pub fn csv_of(habits: [Habits; 3]) -> Text {
  var text = "name,color,growth,likes,overgrows,lifespan,spores\n"
  for species in list_of(habits) {
    Species { name, color, growth, likes, overgrows, lifespan, spores, .. } = species
    rivals = overgrows.map(rival => "L{rival}").join(";")
    text += "{name},#{Int(color).hex(6)},{growth},{likes.name},{rivals},{lifespan},{spores.name}\n"
  }

  text
}
