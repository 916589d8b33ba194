// A poster for the wall: the portraits with their figures, a chart of the years, and the species.
part story_display

import codec
import markup
import unicode
import unicode/wrapping
import ./census { Census }
import ./ground { Ground }
import ./outcome { Outcome }
import ./picture { Picture }
import ./portrait { sample }
import ./side { Side }
import ./species { Species, dead_name }

// A vertical distance to or from text is measured at its baseline.
const margin = 60
const gap = 40  // between things that are side by side
const full_width = 2 * panel_width + gap
const font_size = 19
const line_height = 32
const heading_size = 32
const text_middle = 6  // how far the middle of a line's letters is above its baseline

// From the top of the poster.
const title_baseline = 100
const subtitle_baseline = 142
const panels_top = 180

// From a section's last line to the next one's heading.
const gap_below_panels = 74
const gap_below_section = 78

// A panel has a portrait, the year below that, and then its figures in columns.
const panel_width = 800
const portrait_height = 600
const year_baseline = portrait_height + 42
const figures_baseline = year_baseline + 36
const column_gap = 32
const panel_row_gap = 44  // from the last figure to the portraits below

// The chart has the events' marks above it, percentages at its left and years below it.
const axis_width = 60
const chart_width = full_width - axis_width
const chart_height = 340
const gap_above_marks = 32  // from the heading
const axis_height = 30      // from the chart's foot to its years
const tick_length = 8

const background_color = "#1d211c"
const text_color = "#ece7d8"
const muted_text_color = "#a9ad9c"
const dead_fill = "#6b5b43"
const bare_fill = "#847c73"

// In the key, a name has a sample of its lichen before it.
const sample_width = 72
const sample_gap = 16
const key_first_line = 66  // below the heading
const key_row_gap = 10     // between two samples

// In a panel, it has a dot before it and a percentage after it. A lichen's dot shows the middle of
// its sample.
const dot_width = 31
const percent_width = 85
const max_name_width = panel_width - dot_width - percent_width

// In a window, the poster fills the width and scrolls down. It has no size otherwise, so that it's
// fitted to one page when it's printed.
const screen_style: Html = `<style>@media screen { :root { width: 100%; height: auto } }</style>`

pub type Panel { pub readonly census: Census, picture: Url }

pub fn Panel.new(take census: Census, picture: Picture) -> Panel {
  Panel { census, picture: url_of(picture.shrunk(1000)) }
}

fn url_of(picture: Picture) -> Url {
  Url.picture("data:image/bmp;base64,{codec.base64(picture.to_bmp())}")
    else panic("a BMP is a picture")
}

// A part of the poster, already in its place. Its height runs from its top to its last line.
data Section { groups: List<Html>, height: Int }

// The timeline runs from year 0 to the last panel's year.
pub fn display_svg(
  ground: Ground,
  side: Side,
  panels: [Panel],
  timeline: [Census],
  outcomes: [Outcome] = [],
) -> Text {
  var groups = List<Html>(), top = panels_top
  portraits = panels_section(top, ground, panels)
  groups.append(portraits.groups)
  top += portraits.height + gap_below_panels
  if timeline.size > 1 {
    chart = chart_section(top, ground, timeline, outcomes)
    groups.append(chart.groups)
    top += chart.height + gap_below_section
  }

  if not outcomes.is_empty() {
    story = story_section(top, ground.species, outcomes)
    groups.append(story.groups)
    top += story.height + gap_below_section
  }

  key = key_section(top, ground.species)
  groups.append(key.groups)
  (width, height) = (full_width + 2 * margin, top + key.height + margin)
  svg: Html = """
    <svg xmlns="http://www.w3.org/2000/svg" viewBox="0 0 {width} {height}" font-family="Georgia, serif" font-size="{font_size}" fill="{text_color}">
    {screen_style}
    <rect width="{width}" height="{height}" fill="{background_color}"/>
    <text x="{margin}" y="{title_baseline}" font-size="58">Lichens on a Boulder</text>
    <text x="{margin}" y="{subtitle_baseline}" font-size="22" fill="{muted_text_color}">Seen from the {side.name}. The figures are for the whole boulder, including its far side.</text>
    {groups}</svg>

    """
  svg.xml()
}

fn placed(left: Int, top: Int, content: Html) -> Html {
  "<g transform=\"translate({left} {top})\">\n{content}</g>\n"
}

fn heading(text: Str) -> Html { "<text font-size=\"{heading_size}\">{text}</text>" }

fn fill_of(species: Species) -> Text { "#{Int(species.color).hex(6)}" }

// These are in the order of `Census.holders`.
fn fills(ground: Ground) -> List<Text> { ground.species.map(fill_of) + [dead_fill, bare_fill] }

// A guess that's generous for most serif fonts, since the viewer chooses the font.
fn text_width(text: Str) -> Int {
  var width = 0
  for letter in text.chars {
    width += match letter {
      ' ' | '(' | ')' | ',' | '-' | '.' | 'f' | 'i' | 'j' | 'l' | 'r' | 't' => 7
      '%' | '@' | 'M' | 'W' | 'm' | 'w' => font_size
      'a'..='z' | '0'..='9' => 11
      else => if unicode.char_width(letter) == 2 { font_size } else { 16 }
    }
  }

  width
}

// Text that's too wide for its room is set in smaller type.
fn fitted(text: Str, room: Int) -> Html {
  width = text_width(text)
  if width <= room { return "{text}" }
  size = F64(font_size * room) / F64(width)
  "<tspan font-size=\"{size.to_fixed(2)}\">{text}</tspan>"
}

fn wrapped(text: Str, room: Int) -> List<Html> {
  wrapping.at_spaces(text, F64(room), word => F64(text_width(word))).map(line => fitted(line, room))
}

// The sample is centered on the origin of whatever it fills.
fn sample_pattern(index: Int, species: Species) -> Html {
  corner = -sample_width / 2
  """
    <pattern id="sample-{index}" patternUnits="userSpaceOnUse" x="{corner}" y="{corner}" width="{sample_width}" height="{sample_width}"><image width="{sample_width}" height="{sample_width}" href="{url_of(sample(species))}"/></pattern>

    """
}

// The dot is for the holder at this index. Its rim has the color of that holder's band in the
// chart.
fn dot_svg(list: [Species], index: Int, color: Str, radius: Int) -> Html {
  fill: Text = if index < list.size { "url(#sample-{index})" } else { color }
  placed(radius, -text_middle, """
    <circle r="{radius}" fill="{fill}" stroke="{color}" stroke-width="{radius / 6}"/>
    """)
}

fn name_width(list: [Species]) -> Int {
  var widest = text_width(dead_name)
  for species in list { widest = max(widest, text_width(species.name)) }
  min(widest, max_name_width)
}

fn figure_columns(list: [Species]) -> Int {
  min(panel_width / (dot_width + name_width(list) + percent_width), 3)
}

// The panels go in pairs, and an odd last one is centered.
fn panels_section(top: Int, ground: Ground, panels: [Panel]) -> Section {
  figure_lines = fills(ground).size.ceil_div(figure_columns(ground.species))
  row_step = figures_baseline + (figure_lines - 1) * line_height + panel_row_gap
  var groups = List<Html>()
  for index, panel in panels {
    is_alone = index % 2 == 0 and index == panels.size - 1
    left = if is_alone { (full_width - panel_width) / 2 } else { index % 2 * (panel_width + gap) }
    groups.push(placed(margin + left, top + index / 2 * row_step, panel_svg(ground, panel)))
  }

  Section { groups, height: panels.size.ceil_div(2) * row_step - panel_row_gap }
}

fn panel_svg(ground: Ground, panel: Panel) -> Html {
  colors = fills(ground)
  columns = figure_columns(ground.species)

  // The last column needs no gap after it, and ends just inside the portrait's edge.
  column_step = (panel_width + column_gap - 1) / columns
  var figures = List<Html>()
  for index, holder in panel.census.holders(ground) {
    figure: Html = """
      {dot_svg(ground.species, index, colors[index], 12)}<text x="{dot_width}">{fitted(holder.name, max_name_width)}</text><text x="{column_step - column_gap}" text-anchor="end">{panel.census.percent(holder.patches)}%</text>
      """
    figures.push(
      placed(
        index % columns * column_step,
        figures_baseline + index / columns * line_height,
        figure,
      )
    )
  }

  """
    <image width="{panel_width}" height="{portrait_height}" href="{panel.picture}"/>
    <text y="{year_baseline}" font-size="{heading_size}">Year {panel.census.year}</text>
    {figures}
    """
}

fn chart_section(top: Int, ground: Ground, timeline: [Census], outcomes: [Outcome]) -> Section {
  (marks, marks_height) = marks_svg(outcomes, timeline[timeline.size - 1].year)
  above_chart = gap_above_marks + marks_height
  groups: List<Html> = [
    placed(margin, top, heading("Who holds the rock, year by year")),
    placed(margin + axis_width, top + above_chart, "{chart_svg(ground, timeline)}{marks}"),
  ]
  Section { groups, height: above_chart + chart_height + axis_height }
}

// Stacks the holders' shares. Each band is filled down to the axis, so the highest is drawn first.
fn chart_svg(ground: Ground, timeline: [Census]) -> Html {
  last_year = timeline[timeline.size - 1].year
  colors = fills(ground)
  var outlines = List.filled(colors.size, Text("0,{chart_height}"))
  for census in timeline {
    var stacked = 0
    for index, holder in census.holders(ground) {
      stacked += holder.patches
      y = F64(chart_height) * (1.0 - F64(stacked) / F64(census.total()))
      outlines[index].add(" {chart_width * census.year / last_year},{y.to_fixed(1)}")
    }
  }

  var bands = List<Html>()
  for index, outline in reverse outlines {
    bands.push(
      "<polygon points=\"{outline} {chart_width},{chart_height}\" fill=\"{colors[index]}\"/>\n"
    )
  }

  "{bands}{axes_svg(last_year)}"
}

fn axes_svg(last_year: Int) -> Html {
  var grid_lines = List<Html>()
  tick = [1, 5, 10, 25, 50, 100, 250].first_where(step => last_year <= 10 * step) else 1000
  for year in 0..=last_year by tick {
    x = chart_width * year / last_year
    grid_lines.push("""
      <path d="M{x} 0v{chart_height + tick_length}" stroke="{background_color}" stroke-opacity="0.3"/><text x="{x}" y="{chart_height + axis_height}" text-anchor="middle">{year}</text>

      """)
  }

  for percent in 0..=100 by 25 {
    y = chart_height * (100 - percent) / 100
    grid_lines.push("""
      <path d="M0 {y}h{chart_width}" stroke="{background_color}" stroke-opacity="0.3"/><text x="-10" y="{y + text_middle}" text-anchor="end">{percent}%</text>

      """)
  }

  "{grid_lines}"
}

fn key_section(top: Int, list: [Species]) -> Section {
  name_left = sample_width + sample_gap
  left = name_left + name_width(list) + gap
  room = full_width - left
  var lines = List<Html>(), y = key_first_line
  for index, species in list {
    next_row = y + sample_width + key_row_gap
    lines.push(sample_pattern(index, species))
    lines.push(placed(0, y, dot_svg(list, index, fill_of(species), sample_width / 2 - 1)))
    lines.push(placed(name_left, y, "<text>{fitted(species.name, max_name_width)}</text>"))
    for line in wrapped(habits(species, list), room) {
      lines.push(placed(left, y, "<text fill=\"{muted_text_color}\">{line}</text>"))
      y += line_height
    }

    y = max(y, next_row)
  }

  group = placed(margin, top, "{heading("The lichens")}\n{lines}")
  Section { groups: [group], height: y - line_height }
}

fn habits(species: Species, list: [Species]) -> Text {
  liking = match species.likes {
    :sun => "likes sun"
    :damp => "likes damp"
    :either => "grows in sun or damp"
  }

  rivals = species.overgrows.map(rival => list[rival].name).join(", ")
  overgrowth = if rivals.is_empty() { "" } else { " Overgrows {rivals}." }
  "A {species.form.name} that {liking}. Spreads up to {species.growth} mm a year, and dies back after {species.lifespan.with_noun("year", "years")}.{overgrowth}"
}
