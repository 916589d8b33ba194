// The story on the poster: a numbered mark on the chart for each event, and a list of them.
part of display

import ./story { Event, Kind }

// The marks are stacked in lanes above the chart.
const lane_height = 40
const lowest_lane = 12  // above the chart's top
const mark_gap = 12     // between two marks in a lane

// A mark's title is on a backing above its bar.
const mark_title_rise = 11
const backing_rise = 29
const backing_height = 24

const story_first_line = 44  // below the heading
const event_gap = 10         // between two events in the list, on top of a line's height

table color_of(kind: Kind) -> Str {
  :fire   => "#ff8266"
  :scrape => "#f2e3b3"
  :smog   => "#c9a8e8"
  :shade  => "#7cc4f0"
  :plant  => "#6fe08a"
}

fn capitalized(words: Str) -> Text { "{words[..1].upper_ascii()}{words[1..]}" }

fn title_of(index: Int, event: Event) -> Text { "{index + 1}. {capitalized(event.kind.name)}" }

// Returns the marks, and how far they reach above the chart. Each has a line down the chart, and a
// span has a bar and another line at its end. A mark goes in the lowest lane that has room for it.
fn marks_svg(outcomes: [Outcome], last_year: Int) -> (Html, Int) {
  var lines = List<Html>(), titles = List<Html>(), lane_ends = List<Int>()
  for index, outcome in outcomes {
    event = outcome.event
    end_year = if event.kind.takes_until {
      min(event.until else last_year, last_year)
    } else {
      event.year
    }

    (start, end) = (chart_width * event.year / last_year, chart_width * end_year / last_year)
    title = title_of(index, event)
    width = text_width(title)
    left = (start - width / 2).clamp(0, chart_width - width)
    lane = lane_ends.find_where(taken => taken + mark_gap <= left) else lane_ends.size
    if lane == lane_ends.size { lane_ends.push(0) }
    lane_ends[lane] = max(left + width, end)

    (y, color) = (-lowest_lane - lane * lane_height, color_of(event.kind))
    lines.push("""
      <path d="M{start} {y}V{chart_height}" stroke="{color}" stroke-width="2"/><path d="M{start} {y}H{end}" stroke="{color}" stroke-width="8" stroke-linecap="round"/>

      """)
    if event.until is some(until) and until <= last_year {
      lines.push("""
        <path d="M{end} {y}V{chart_height}" stroke="{color}" stroke-width="2" stroke-dasharray="6 5"/>

        """)
    }

    // The backing hides any line that comes down from a higher lane.
    titles.push("""
      <rect x="{left}" y="{y - backing_rise}" width="{width}" height="{backing_height}" fill="{background_color}"/><text x="{left + width / 2}" y="{y - mark_title_rise}" text-anchor="middle" fill="{color}">{title}</text>

      """)
  }

  ("{lines}{titles}", lane_ends.size * lane_height)
}

fn story_section(top: Int, list: [Species], outcomes: [Outcome]) -> Section {
  var years_left = 0, years_width = 0
  for index, outcome in outcomes {
    years_left = max(years_left, text_width(title_of(index, outcome.event)) + gap)
    years_width = max(years_width, text_width(years_of(outcome.event)) + gap)
  }

  left = years_left + years_width
  room = full_width - left
  var lines = List<Html>(), y = story_first_line
  for index, outcome in outcomes {
    event = outcome.event
    lines.push(placed(0, y, """
      <text fill="{color_of(event.kind)}">{title_of(index, event)}</text><text x="{years_left}">{years_of(event)}</text>
      """))
    for (text, fill) in [
      (event.caption, text_color),
      (account_of(outcome, list), muted_text_color),
    ] {
      if text.is_empty() { continue }
      for line in wrapped(text, room) {
        lines.push(placed(left, y, "<text fill=\"{fill}\">{line}</text>"))
        y += line_height
      }
    }

    y += event_gap
  }

  group = placed(margin, top, "{heading("What happened")}\n{lines}")
  Section { groups: [group], height: y - event_gap - line_height }
}

fn years_of(event: Event) -> Text {
  if event.until is some(until) { return "Years {event.year} to {until}" }
  if event.kind.takes_until { "From year {event.year}" } else { "Year {event.year}" }
}

fn account_of(outcome: Outcome, list: [Species]) -> Text {
  match outcome.effect {
    :losses(_, _) => "On {target_of(outcome.event, list)}. {capitalized(outcome.phrase(list))}."
    :shaded => "On {target_of(outcome.event, list)}."
    :planted(_) | :did_not_take(_) => "{capitalized(outcome.phrase(list))}."
  }
}

fn target_of(event: Event, list: [Species]) -> Text {
  if event.side is some(side) { return "the {side.name} side" }
  if event.kind.takes_side { return "the whole boulder" }
  if event.lichens.is_empty() { return "all lichens" }
  event.lichens.map(lichen => list[lichen].name).join(", ")
}
