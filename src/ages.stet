// The ages at which the boulder is shown.
import ./calendar { Year, days_per_year }
import ./ground { flaking_days }
import ./story { Event, Story, no_story }

pub type Ages { pub readonly years: List<Year> }
  claim every at in 1..@years.size { @years[at - 1] < @years[at] }

pub const default_ages = Ages { years: [40, 90, 160, 300] }

// Adds enough years, from 0 to the last age, to draw a smooth chart.
pub fn Ages.with_years_between(self, story: Story = no_story) -> List<Year> {
  // A run visits each age once, and ends at the last.
  claim every year in @years { result.has(year) }
  claim every at in 1..result.size { result[at - 1] < result[at] }
  claim result.last() == @years.last()

  last = @years.last() else return []
  var years =
    @years + List.filled_by(150, step => Year(last * step / 150)) + sudden_years(story, last)
  years.sort()
  years.dedup()
  years
}

// Returns the years on both sides of each killing, and of the day that its crust flakes off.
fn sudden_years(story: Story, last: Year) -> List<Year> {
  claim every year in result { year <= last }

  var years = List<Year>()
  for event in story.events {
    if event.kind is :shade | :plant or event.year > last { continue }
    flaked = event.year + flaking_days / days_per_year
    for year in [event.year - 1, event.year, flaked - 1, flaked] {
      if 0 <= year <= last { years.push(year) }
    }
  }

  years
}

pub Ages is Shown {
  fn text(self) -> Text { @years.map(year => "{year}").join(",") }
}

pub Ages is FromText {
  misfit = "must be years from 0 to 10000 with commas between, such as 50,100,300"

  fn read(text: Str) -> Ages? {
    var years = List<Year>()
    for part in text.split(',') { years.push(try Year.of(try part.trim().to_int())) }
    years.sort()
    years.dedup()
    Ages { years }
  }
}

expect Ages { years: [3] }.with_years_between() == [0, 1, 2, 3]
expect Ages { years: [7, 300] }.with_years_between()[..6] == [0, 2, 4, 6, 7, 8]
expect Ages.read("300, 0,50,300") == Ages { years: [0, 50, 300] }
expect Ages.read("10000") == Ages { years: [10_000] }

test "anything but a list of years is refused" {
  expect Ages.read(each("", "1,", "-1", "10001", "1.5", "1 2", "99999999999999999999")) is none
}

test "the chart has the years around a fire, but nothing of one after the last age" {
  story = Story.of([Event { year: 20, kind: :fire }, Event { year: 9001, kind: :fire }])
  years = Ages { years: [9000] }.with_years_between(story)
  expect years[..6] == [0, 19, 20, 28, 29, 60] and years.last_items(2) == [8940, 9000]
}
