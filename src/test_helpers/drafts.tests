// Stories for tests. The generated ones are for three lichens, and their years often tie.
import ../side { Side }
import ../species { Species }
import ../story { Event, Kind, Story, parse_story }

pub fn story_of_rows(rows: Str, list: [Species]) -> Story {
  parse_story("year,event,side,until\n{rows}", list)
}

pub type Decades = Int where 0 <= it <= 12
pub data Draft { start: Decades, kind: Kind, side: Side?, lichens: [Bool; 3], length: Decades? }
pub type Drafts = List<Draft> where it.size <= 6

pub fn Draft.event(self) -> Event {
  var event = Event { year: 10 * @start, kind: @kind }
  if @kind.takes_side { event.side = @side }
  if @kind.takes_lichens { event.lichens = [0, 1, 2].filter(lichen => @lichens[lichen]) }
  if @kind is :plant { event.lichens = [event.lichens.sum() % 3] }
  if @kind.takes_until and @length is some(length) { event.until = 10 * (@start + length + 1) }
  event
}

pub fn told(drafts: [Draft]) -> Story { Story.of(drafts.map(Draft.event)) }
