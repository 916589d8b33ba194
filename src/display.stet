// A poster for the wall: the portraits with their figures, a chart of the years, and the species.
part story_display

import codec
import markup
import unicode
import unicode/wrapping
import ./census { Census }
import ./ground { Ground }
import ./outcome { Outcome }
import ./picture { Picture }
import ./portrait { sample }
import ./species { Species, dead_name }
import ./side { Side }

const margin = 60
const gap = 40
const panel_width = 800
const panel_height = 600
const full_width = 2 * panel_width + gap
const line_height = 32
const axis_width = 60
const chart_width = full_width - axis_width
const chart_height = 340
const font_size = 19
const heading_size = 32

const background_color = "#1d211c"
const text_color = "#ece7d8"
const muted_text_color = "#a9ad9c"
const dead_fill = "#6b5b43"
const bare_fill = "#847c73"

// In the key, a name has a sample of its lichen before it.
const sample_width = 72

// In a panel, it has a dot before it and a percentage after it. A lichen's dot shows the middle of
// its sample.
const dot_width = 31
const percent_width = 85
const max_name_width = panel_width - dot_width - percent_width

// In a window, the poster fills the width and scrolls down. It has no size otherwise, so that it's
// fitted to one page when it's printed.
const screen_style: Html = `<style>@media screen { :root { width: 100%; height: auto } }</style>`

pub type Panel { pub readonly census: Census, picture: Url }

pub fn Panel.new(take census: Census, picture: Picture) -> Panel {
  Panel { census, picture: url_of(picture.shrunk(1000)) }
}

fn url_of(picture: Picture) -> Url {
  Url.picture("data:image/bmp;base64,{codec.base64(picture.to_bmp())}")
    else panic("a BMP is a picture")
}

// The timeline runs from year 0 to the last panel's year.
pub fn display_svg(
  ground: Ground,
  side: Side,
  panels: [Panel],
  timeline: [Census],
  outcomes: [Outcome] = [],
) -> Text {
  var sections = List<Html>(), top = 180
  panel_step = panel_height
    + 90
    + (ground.species.size + 2).ceil_div(figure_columns(ground.species)) * line_height
  for index, panel in panels {
    is_alone = index % 2 == 0 and index == panels.size - 1
    left = margin
      + if is_alone { (full_width - panel_width) / 2 } else { index % 2 * (panel_width + gap) }
    sections.push(placed(left, top + index / 2 * panel_step, panel_svg(ground, panel)))
  }

  top += panels.size.ceil_div(2) * panel_step + 30
  if timeline.size > 1 {
    (marks, marks_height) = marks_svg(outcomes, timeline[timeline.size - 1].year)
    sections.push(placed(margin, top, heading("Who holds the rock, year by year")))
    top += 32 + marks_height
    sections.push(placed(margin + axis_width, top, "{chart_svg(ground, timeline)}{marks}"))
    top += chart_height + 108
  }

  if not outcomes.is_empty() {
    (story, story_height) = story_svg(ground.species, outcomes)
    sections.push(placed(margin, top, story))
    top += story_height + 78
  }

  (key, key_height) = species_svg(ground.species)
  sections.push(placed(margin, top, key))
  (width, height) = (full_width + 2 * margin, top + key_height + margin)
  svg: Html = """
    <svg xmlns="http://www.w3.org/2000/svg" viewBox="0 0 {width} {height}" font-family="Georgia, serif" font-size="{font_size}" fill="{text_color}">
    {screen_style}
    <rect width="{width}" height="{height}" fill="{background_color}"/>
    <text x="{margin}" y="100" font-size="58">Lichens on a Boulder</text>
    <text x="{margin}" y="142" font-size="22" fill="{muted_text_color}">Seen from the {side.name}. The figures are for the whole boulder, including its far side.</text>
    {sections}</svg>

    """
  svg.xml()
}

fn placed(left: Int, top: Int, content: Html) -> Html {
  "<g transform=\"translate({left} {top})\">\n{content}</g>\n"
}

fn heading(text: Str) -> Html { "<text font-size=\"{heading_size}\">{text}</text>" }

fn fill_of(species: Species) -> Text { "#{Int(species.color).hex(6)}" }

// These are in the order of `Census.holders`.
fn fills(ground: Ground) -> List<Text> { ground.species.map(fill_of) + [dead_fill, bare_fill] }

// A guess that's generous for most serif fonts, since the viewer chooses the font.
fn text_width(text: Str) -> Int {
  var width = 0
  for letter in text.chars {
    width += match letter {
      ' ' | '(' | ')' | ',' | '-' | '.' | 'f' | 'i' | 'j' | 'l' | 'r' | 't' => 7
      '%' | '@' | 'M' | 'W' | 'm' | 'w' => font_size
      'a'..='z' | '0'..='9' => 11
      else => if unicode.char_width(letter) == 2 { font_size } else { 16 }
    }
  }

  width
}

// Text that's too wide for its room is set in smaller type.
fn fitted(text: Str, room: Int) -> Html {
  width = text_width(text)
  if width <= room { return "{text}" }
  size = F64(font_size * room) / F64(width)
  "<tspan font-size=\"{size.to_fixed(2)}\">{text}</tspan>"
}

fn wrapped(text: Str, room: Int) -> List<Html> {
  wrapping.at_spaces(text, F64(room), word => F64(text_width(word))).map(line => fitted(line, room))
}

// The sample is centered on the origin of whatever it fills.
fn sample_pattern(index: Int, species: Species) -> Html {
  corner = -sample_width / 2
  """
    <pattern id="sample-{index}" patternUnits="userSpaceOnUse" x="{corner}" y="{corner}" width="{sample_width}" height="{sample_width}"><image width="{sample_width}" height="{sample_width}" href="{url_of(sample(species))}"/></pattern>

    """
}

// The dot is for the holder at this index. Its rim has the color of that holder's band in the
// chart.
fn dot_svg(list: [Species], index: Int, color: Str, radius: Int) -> Html {
  fill: Text = if index < list.size { "url(#sample-{index})" } else { color }
  placed(radius, -6, """
    <circle r="{radius}" fill="{fill}" stroke="{color}" stroke-width="{radius / 6}"/>
    """)
}

fn name_width(list: [Species]) -> Int {
  var widest = text_width(dead_name)
  for species in list { widest = max(widest, text_width(species.name)) }
  min(widest, max_name_width)
}

fn figure_columns(list: [Species]) -> Int {
  min(panel_width / (dot_width + name_width(list) + percent_width), 3)
}

fn panel_svg(ground: Ground, panel: Panel) -> Html {
  colors = fills(ground)
  columns = figure_columns(ground.species)
  column_step = (panel_width + 31) / columns
  var figures = List<Html>()
  for index, holder in panel.census.holders(ground) {
    figure: Html = """
      {dot_svg(ground.species, index, colors[index], 12)}<text x="{dot_width}">{fitted(holder.name, max_name_width)}</text><text x="{column_step - 32}" text-anchor="end">{panel.census.percent(holder.patches)}%</text>
      """
    figures.push(
      placed(
        index % columns * column_step,
        panel_height + 78 + index / columns * line_height,
        figure,
      )
    )
  }

  """
    <image width="{panel_width}" height="{panel_height}" href="{panel.picture}"/>
    <text y="{panel_height + 42}" font-size="{heading_size}">Year {panel.census.year}</text>
    {figures}
    """
}

// Stacks the holders' shares. Each band is filled down to the axis, so the highest is drawn first.
fn chart_svg(ground: Ground, timeline: [Census]) -> Html {
  last_year = timeline[timeline.size - 1].year
  colors = fills(ground)
  var outlines = List.filled(colors.size, Text("0,{chart_height}"))
  for census in timeline {
    var stacked = 0
    for index, holder in census.holders(ground) {
      stacked += holder.patches
      y = F64(chart_height) * (1.0 - F64(stacked) / F64(census.total()))
      outlines[index].add(" {chart_width * census.year / last_year},{y.to_fixed(1)}")
    }
  }

  var marks = List<Html>()
  for index, outline in reverse outlines {
    marks.push(
      "<polygon points=\"{outline} {chart_width},{chart_height}\" fill=\"{colors[index]}\"/>\n"
    )
  }

  tick = [1, 5, 10, 25, 50, 100, 250].first_where(step => last_year <= 10 * step) else 1000
  for year in 0..=last_year by tick {
    x = chart_width * year / last_year
    marks.push("""
      <path d="M{x} 0v{chart_height + 8}" stroke="{background_color}" stroke-opacity="0.3"/><text x="{x}" y="{chart_height + 30}" text-anchor="middle">{year}</text>

      """)
  }

  for percent in 0..=100 by 25 {
    y = chart_height * (100 - percent) / 100
    marks.push("""
      <path d="M0 {y}h{chart_width}" stroke="{background_color}" stroke-opacity="0.3"/><text x="-10" y="{y + 6}" text-anchor="end">{percent}%</text>

      """)
  }

  "{marks}"
}

// Returns the section and its height.
fn species_svg(list: [Species]) -> (Html, Int) {
  name_left = sample_width + 16
  left = name_left + name_width(list) + gap
  room = full_width - left
  var lines = List<Html>(), top = 66
  for index, species in list {
    next_row = top + sample_width + 10
    lines.push(sample_pattern(index, species))
    lines.push(placed(0, top, dot_svg(list, index, fill_of(species), sample_width / 2 - 1)))
    lines.push(placed(name_left, top, "<text>{fitted(species.name, max_name_width)}</text>"))
    for line in wrapped(habits(species, list), room) {
      lines.push(placed(left, top, "<text fill=\"{muted_text_color}\">{line}</text>"))
      top += line_height
    }

    top = max(top, next_row)
  }

  ("{heading("The lichens")}\n{lines}", top - line_height)
}

fn habits(species: Species, list: [Species]) -> Text {
  liking = match species.likes {
    :sun => "likes sun"
    :damp => "likes damp"
    :either => "grows in sun or damp"
  }

  rivals = species.overgrows.map(rival => list[rival].name).join(", ")
  overgrowth = if rivals.is_empty() { "" } else { " Overgrows {rivals}." }
  "A {species.form.name} that {liking}. Spreads up to {species.growth} mm a year, and dies back after {species.lifespan.with_noun("year", "years")}.{overgrowth}"
}
