import shading
import ./layouts { huddle }

// The first species holds one of four patches in year 10.
fn poster(name: Str) -> Text {
  list: List<Species> = [
    Species { name, color: 0x00ff07, growth: 0.5, likes: :sun, overgrows: [1] },
    Species { name: "Other", color: 0xffffff, growth: 1.0 },
  ]
  var ground = Ground.new(list, huddle(4))
  start = Census.of(ground, 0)
  expect ground.settle(0, 0, 5)
  census = Census.of(ground, 10)
  picture = Picture { width: 1, height: 1, pixels: [shading.white] }
  display_svg(ground, Side.north, [Panel.new(census, picture)], [start, census])
}

test "the poster has each holder's share, in figures and in the chart" {
  svg = poster("Map")
  expect svg.contains(
    `fill="#00ff07"/><text x="27">Map</text><text x="245" text-anchor="end">25.0%<`
  )
  expect svg.contains(`Bare rock</text><text x="245" text-anchor="end">75.0%<`)
  expect svg.contains(`<polygon points="0,340 0,340.0 1640,255.0 1640,340" fill="#00ff07"/>`)
  expect svg.contains(
    "A crust that likes sun. Spreads up to 0.5 mm a year, and dies back after 100 years. Overgrows Other."
  )
  expect svg.contains(`href="data:image/bmp;base64,Qk`)
}

test "a name can't add markup" {
  svg = poster("<b>&")
  expect svg.contains("&lt;b&gt;&amp;") and not svg.contains("<b>")
}

test "a name can't put a character in the poster that XML forbids" {
  forbidden = each("\u{b}", "\u{c}", "\u{fffe}", "\u{ffff}")
  expect not poster("Map lichen{forbidden}").contains(forbidden)
}

test "a long name gets a wider column" {
  expect poster("Xanthoparmelia conspersa").contains(`conspersa</text><text x="383" `)
}

expect wrapped("one two three seventeen a", 7) == ["one two", "three", "seventeen", "a"]
