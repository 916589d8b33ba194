import shading
import ./outcome { Effect }
import ./portrait { portrait }
import ./rock { Rock }
import ./survey { Survey }
import ./test_helpers/drafts { Draft }
import ./test_helpers/layouts { huddle }
import ./view { View }

// The first species holds one of four patches in year 10.
fn poster(name: Str) -> Text {
  list: List<Species> = [
    Species { name, color: 0x00ff07, growth: 0.5, likes: :sun, overgrows: [1] },
    Species { name: "Other", color: 0xffffff, growth: 1.0 },
  ]
  var ground = Ground.new(list, huddle(4))
  start = Census.of(ground, 0)
  expect ground.settle(0, 0, 5)
  census = Census.of(ground, 10)
  picture = Picture { width: 1, height: 1, pixels: [shading.white] }
  display_svg(ground, Side.north, [Panel.new(census, picture)], [start, census])
}

test "the poster has each holder's share, in figures and in the chart" {
  svg = poster("Map")
  expect svg.contains(
    `fill="url(#sample-0)" stroke="#00ff07" stroke-width="2"/></g>`
      + "\n"
      + `<text x="31">Map</text><text x="245" text-anchor="end">25.0%<`
  )
  expect svg.contains(`Bare rock</text><text x="245" text-anchor="end">75.0%<`)
  expect svg.contains(`<polygon points="0,340 0,340.0 1580,255.0 1580,340" fill="#00ff07"/>`)
  expect svg.contains(
    "A crust that likes sun. Spreads up to 0.5 mm a year, and dies back after 100 years. Overgrows Other."
  )
  expect svg.contains(`href="data:image/bmp;base64,Qk`)
}

test "a name can't add markup" {
  svg = poster("<b>&")
  expect svg.contains("&lt;b&gt;&amp;") and not svg.contains("<b>")
}

test "a name can't put a character in the poster that XML forbids" {
  forbidden = each("\u{b}", "\u{c}", "\u{fffe}", "\u{ffff}")
  expect not poster("Map lichen{forbidden}").contains(forbidden)
}

test "a long name gets a wider column" {
  expect poster("Xanthoparmelia conspersa").contains(`conspersa</text><text x="383" `)
}

// The widths of the characters from space to ~, in thousandths of the font's size, as Chromium
// measures them in its usual serif font.
const ascii_widths: [Int] = [
  250, 333, 408, 500, 500, 833, 778, 180, 333, 333, 500, 564, 250, 333, 250, 278, 500, 500, 500,
  500, 500, 500, 500, 500, 500, 500, 278, 278, 564, 564, 564, 444, 921, 722, 667, 667, 722, 611,
  556, 722, 722, 333, 389, 722, 611, 889, 722, 722, 556, 722, 667, 556, 611, 722, 722, 944, 722,
  722, 611, 333, 278, 333, 469, 500, 333, 444, 500, 444, 500, 444, 333, 500, 500, 278, 278, 500,
  278, 778, 500, 500, 500, 500, 333, 389, 278, 500, 500, 722, 500, 500, 444, 480, 200, 480, 541,
]

// Any other character is taken to be square, as a Japanese one is.
fn measured(text: Str, size: F64) -> F64 {
  var thousandths = 0
  for c in text.chars { thousandths += ascii_widths.get(Int(c) - 32) else 1000 }
  F64(thousandths) * size / 1000.0
}

test "a name in capitals ends before its description begins" {
  name = "XANTHOPARMELIA CONSPERSA"
  above = poster(name).cut_text("<text fill=\"#a9ad9c\">A crust").0
  place = above.split_text("translate(").last() else panic("the description is placed")
  left = place.cut(' ').0.to_float() else panic("that's a number")
  expect 88.0 + measured(name, 19.0) < left
}

// Where a line of text lies on the poster.
data Label { text: Text, left: F64, right: F64, baseline: F64, size: F64 }

fn attribute(tag: Str, name: Str) -> Str? { (try tag.cut_text(" {name}=\"").1).cut('"').0 }
fn number(tag: Str, name: Str) -> F64? { (try attribute(tag, name)).to_float() }

fn labels(svg: Str) -> List<Label> {
  var found = List<Label>(), origins: List<(F64, F64)> = [(0.0, 0.0)], opening = ""
  for piece in svg.split('<') {
    (tag, some(text)) = piece.cut('>') else continue
    (x, y) = origins[origins.size - 1]
    if attribute(tag, "transform") is some(transform) {
      shift = transform.trim_prefix("translate(").trim_suffix(")").words()
      [some(right), some(down)] = shift.map(word => word.to_float()) else panic("that's a shift")
      origins.push((x + right, y + down))
    }

    if tag == "/g" { _ = origins.pop() }
    if tag.starts_with("text") { opening = tag }
    if text.is_blank() or tag == "style" { continue }

    size = number(tag, "font-size") else 19.0
    width = measured(text, size)
    overhang = match attribute(opening, "text-anchor") else "start" {
      "end" => width
      "middle" => width / 2.0
      else => 0.0
    }

    left = x + (number(opening, "x") else 0.0) - overhang
    baseline = y + (number(opening, "y") else 0.0)
    found.push(Label { text, left, right: left + width, baseline, size })
  }

  found
}

fn label_of(svg: Str, text: Str) -> Label {
  labels(svg).first_where(label => label.text == text) else panic("{text} is missing")
}

fn Label.is_before(self, other: Label) -> Bool {
  @right < other.left or @baseline + 0.25 * @size < other.baseline - 0.9 * other.size
}

fn expect_no_overlap(svg: Str) {
  height = attribute(svg, "viewBox")?.cut_last(' ').1?.to_float() else panic("it has a height")
  all = labels(svg)
  for at, label in all {
    expect 0.0 < label.left and label.right < 1760.0 and label.baseline < height
    for other in all[..at] { expect other.is_before(label) or label.is_before(other) }
  }
}

test "the chart has a percent axis at its left, from its foot to its top" {
  svg = poster("Map")
  first_year = label_of(svg, "0")
  for quarter in 0..=4 {
    label = label_of(svg, "{25 * quarter}%")
    expect label.right < first_year.left
    expect label.baseline == first_year.baseline - 24.0 - 85.0 * F64(quarter)
  }
}

table Syllable | text: Str {
  small        | "lich"
  capitals     | "XANTHO"
  broad        | "WM@"
  japanese     | "キゴケ"
  word         | "Common shield "
  figures      | "(1803) "
}

type Repeats = Int where 1 <= it <= 30
data Name { syllable: Syllable, repeats: Repeats }

test "whatever the names, no text runs into another or off the poster" (names: [Name; 3]) {
  list = List.filled_by(3, lichen => Species {
    name: names[lichen].syllable.text.repeat(names[lichen].repeats).trim(),
    color: 0,
    growth: 1.0,
    overgrows: [0, 1, 2].filter(rival => rival != lichen),
  })

  var ground = Ground.new(list, huddle(1))
  start = Census.of(ground, 0)
  expect ground.settle(0, 0, 5)
  census = Census.of(ground, 10)
  picture = Picture { width: 1, height: 1, pixels: [shading.white] }
  panels = [Panel.new(start, picture), Panel.new(census, picture)]
  svg = display_svg(ground, Side.north, panels, [start, census])
  expect list.all(species => svg.count(">{species.name}<") >= 3)
  expect_no_overlap(svg)
}

test "portraits go in pairs, and an odd last one is centered" {
  lefts: List<Int> = each([480], [60, 900], [60, 900, 480], [60, 900, 60, 900])
  ground = Ground.new([Species { name: "Map", color: 0, growth: 1.0 }], huddle(1))
  picture = Picture { width: 1, height: 1, pixels: [shading.white] }
  timeline = List.filled_by(lefts.size, year => Census.of(ground, u16(year)))
  svg = display_svg(
    ground,
    Side.north,
    timeline.map(census => Panel.new(census, picture)),
    timeline,
  )
  for year, left in lefts { expect label_of(svg, "Year {year}").left == F64(left) }
}

test "bare rock's dot is about the color of the rock in a portrait" {
  rock = Rock.new(200, each(1..=3))
  view = View.new(rock, Side.east, 80)
  picture = portrait(view, Survey.of(rock, Ground.new([], rock.sites), 0))
  var total = shading.black
  for index, sight in view.sights {
    if sight is :rock(_) { total += picture.pixels[index].to_srgb() }
  }

  mean = total / F32(view.sights.count(sight => sight is :rock(_)))
  digits = poster("Map").cut_text(">Bare rock<").0.cut_last('#').1?.first_bytes(6)
  dot = shading.srgb(u32(digits?.parse_digits(16) else panic("it has a color"))).to_srgb()
  expect dot.r.is_near(mean.r, 0.08) and dot.g.is_near(mean.g, 0.08) and dot.b.is_near(mean.b, 0.08)
}

test "each lichen's dots show its own sample, in the key and in each panel" {
  svg = poster("Map")
  for index, color in [u32(0x00ff07), 0xffffff] {
    pattern = svg.cut_text("<pattern id=\"sample-{index}\"").1 else panic("it has a sample")
    bmp = sample(Species { name: "", color, growth: 1.0 }).to_bmp()
    expect attribute(pattern, "href") == "data:image/bmp;base64,{codec.base64(bmp)}"
    expect svg.count("fill=\"url(#sample-{index})\"") == 2
  }
}

fn story_poster(outcomes: [Outcome], last_year: u16, name: Str = "Map") -> Text {
  list = List.filled_by(3, lichen => Species { name: "{name} {lichen}", color: 0, growth: 1.0 })
  ground = Ground.new(list, huddle(1))
  census = Census.of(ground, last_year)
  timeline: List<Census> = if last_year == 0 { [census] } else { [Census.of(ground, 0), census] }
  picture = Picture { width: 1, height: 1, pixels: [shading.white] }
  display_svg(ground, Side.north, [Panel.new(census, picture)], timeline, outcomes)
}

const four_outcomes = [
  Event { year: 10, kind: :fire, side: :south, caption: "<b>Hot</b> & dry" },
  Event { year: 40, kind: :smog, lichens: [2, 0], until: 70 },
  Event { year: 60, kind: :shade, until: 400 },
  Event { year: 100, kind: :smog },
].map(event => Outcome {
  event,
  effect: if event.kind is :shade { :shaded } else { :losses(5120, 1) },
})

test "events are listed with their years, sides, lichens, captions and losses" {
  texts = labels(story_poster(four_outcomes, 158)).map(label => label.text).join("|")
  expect texts.contains(
    "|What happened|1. Fire|Year 10|&lt;b&gt;Hot&lt;/b&gt; &amp; dry"
      + "|On the south side. Killed 5120 patches and 1 colony."
      + "|2. Smog|Years 40 to 70|On Map 2, Map 0. Killed 5120 patches and 1 colony."
      + "|3. Shade|Years 60 to 400|On the whole boulder."
      + "|4. Smog|From year 100|On all lichens. Killed 5120 patches and 1 colony.|The lichens|"
  )
  expect not poster("Map").contains("What happened")
}

test "each event is marked at its year, and a span runs to its end or the chart's" {
  svg = story_poster(four_outcomes, 158)
  paths = svg.split('<').filter(tag => tag.starts_with("path") and tag.contains("stroke-width"))
  expect paths.filter_map(tag => attribute(tag, "d")).join("|")
    == "M100 -12V340|M100 -12H100|M400 -12V340|M400 -12H700|M700 -12V340"
      + "|M600 -52V340|M600 -52H1580|M1000 -12V340|M1000 -12H1580"
}

test "a planting is marked, and listed with its lichen, its caption and what came of it" {
  event = Event { year: 0, kind: :plant, lichens: [2] }
  outcomes = [
    Outcome { event: Event { ..event, caption: "Watch this one grow" }, effect: :planted(0) },
    Outcome {
      event: Event { ..event, year: 29, lichens: [1] },
      effect: :did_not_take(:colony(0, 2)),
    },
  ]
  svg = story_poster(outcomes, 158, "R&B")
  expect labels(svg)
    .map(label => label.text)
    .join("|")
    .contains(
      "|1. Plant|2. Plant|What happened"
        + "|1. Plant|Year 0|Watch this one grow|Planted R&amp;B 2 as colony 1."
        + "|2. Plant|Year 29|Planted R&amp;B 1, which did not take on colony 1 (R&amp;B 2).|The lichens|"
    )
  expect svg.contains(`d="M0 -12V340"`) and svg.contains(`d="M290 -12V340"`)
}

type Captioned = List<(Draft, Name)> where it.size <= 12

test "whatever the story, no text runs into another or off the poster" (
  events: Captioned,
  name: Name,
  last_age: u8,
) {
  last_year = [u16(0), 60, 120, 10_000][last_age % 4]
  var outcomes = List<Outcome>()
  for (draft, words) in events.sorted_by(pair => pair.0.start) {
    event = Event { ..draft.event(), caption: words.syllable.text.repeat(3 * words.repeats).trim() }
    planting: Effect = if words.repeats % 2 == 0 {
      :planted(5000)
    } else {
      :did_not_take(:colony(5000, 0))
    }

    effect: Effect = match event.kind {
      :fire | :scrape | :smog => :losses(3_000_000, 5000)
      :shade => :shaded
      :plant => planting
    }

    if event.year <= last_year { outcomes.push(Outcome { event, effect }) }
  }

  svg = story_poster(outcomes, last_year, name.syllable.text.repeat(name.repeats))
  expect_no_overlap(svg)
  for index, outcome in outcomes {
    expect svg.count(">{title_of(index, outcome.event)}<") == if last_year == 0 { 1 } else { 2 }
  }
}
