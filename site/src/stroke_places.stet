// Moves a day's strokes up or down, so that none covers another. It doesn't look at the draft, so
// they hold still while a band is dragged past them.
import ../../share/street { Length }
import ../../src/requests { FullRequest }
import ./chart_scale { Panel, bottom, top, y }

// The room that a stroke takes past its ends, and from its middle on the side with its label and on
// the side without.
pub const end_room = 4.0
const label_room = 24.5
const bare_room = 4.5

// A stroke moves by these steps, for less than a tenth of the street.
const step = 5.0
const max_steps = 8

// Any lower, and a label that's below its stroke would run into the hours.
const lowest_with_label_below = bottom - 10.0

// A stroke that's crowded found no room, and stays at its door's level.
pub data Place { level: F64, is_label_below: Bool = false, is_crowded: Bool = false }

pub fn Place.label_y(self) -> F64 {
  if @is_label_below { @level + 14.0 } else { @level - 12.0 }
}

// A stroke can be clicked from its bare side to its label.
pub const reach = 18.0

pub fn Place.reach_y(self) -> F64 {
  if @is_label_below { @level - bare_room } else { @level + bare_room - reach }
}

fn Place.heights(self) -> Range {
  (above, below) = if @is_label_below { (bare_room, label_room) } else { (label_room, bare_room) }
  Range { low: @level - above, high: @level + below }
}

data Range { low: F64, high: F64 }

fn Range.overlaps(self, other: Range) -> Bool { @low < other.high and other.low < @high }

pub fn label(number: Str, is_blocked: Bool) -> Text {
  if is_blocked { "{number} ✕" } else { number }
}

// Returns a place for each request, in the same order.
pub fn arrange(all: [FullRequest], panel: Panel, length: Length) -> List<Place> {
  var places = all.map(it => Place { level: y(it.door.spot.metres, length), is_crowded: true })
  var taken = List<(Range, Range)>()
  turns = List
    .filled_by(all.size, index => index)
    .sorted_by(index => (turn(places[index].level), Int(all[index].door.spot.side)))
  for index in turns {
    across = widths(all[index], panel)
    neighbours = taken.filter_map(((xs, ys)) => if xs.overlaps(across) { ys } else { none })
    place = nearest_free(places[index].level, neighbours) else continue
    places[index] = place
    taken.push((across, place.heights()))
  }

  places
}

// A stroke gives way downward, so the highest go first. At the foot of the chart it has to give way
// upward, so those go before any, from the lowest.
fn turn(level: F64) -> F64 {
  if level + 2.0 * step > lowest_with_label_below { -level } else { level }
}

// From a stroke's left to its right, with its label, whether that has a cross or not.
fn widths(asked: FullRequest, panel: Panel) -> Range {
  (window, number) = (asked.window, asked.door.number)
  longest = label(number, true)
  var label_end = panel.label_x(window.from, number)
  for char in longest.chars {
    label_end += if char.is_digit() or char == ' ' { 9.0 } else { 14.0 }
  }

  Range {
    low: min(panel.x(window.from) - end_room, panel.label_x(window.from, longest)),
    high: max(panel.x(window.until) + end_room, label_end),
  }
}

// A stroke that moves has its label on the far side, away from whatever it made room for.
fn nearest_free(level: F64, taken: [Range]) -> Place? {
  for count in 0..=max_steps {
    shift = F64(count) * step
    (up, down) =
      (Place { level: level - shift }, Place { level: level + shift, is_label_below: true })
    if up.level >= top and is_free(up.heights(), taken) { return up }
    if down.level <= lowest_with_label_below and is_free(down.heights(), taken) { return down }
  }

  none
}

fn is_free(heights: Range, taken: [Range]) -> Bool { not taken.any(it => it.overlaps(heights)) }
