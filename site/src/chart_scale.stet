// Where things go on the chart. Time runs to the right and distance runs up, with a panel for each
// day of work, whether that's paved or planned.
import time { Date }
import ../../share/clock { Span, minutes_per_day }
import ../../share/street { DoorDetails, Length, Side }
import ../../share/stretch { Stretch, tack_lead }

// Sizes are in the chart's own units, which the browser scales to fit. The street runs from
// `bottom` to `top`, with the days' names above it and the hours below. The first panel starts at
// `left`.
pub const height = 530.0
pub const top = 50.0
pub const bottom = 500.0
const left = 70.0

const panel_gap = 30.0
pub const overhang = 18.0  // How far a label may stick out of its panel.

// The days are drawn between two axes, of door numbers and of distances.
pub const doors_width = left - overhang
pub const distances_width = 44.0

// Up to this many days share the same width, and any more add to it.
pub const max_sharing_days = 3
const shared_width = 870.0

// How far one panel is from the next.
pub fn day_width(day_count: Int) -> F64 { shared_width / F64(min(day_count, max_sharing_days)) }

// How wide all of a chart's days are together.
pub fn full_width(day_count: Int) -> F64 { width_of_days(day_count, day_width(day_count)) }

fn width_of_days(count: Int, each_width: F64) -> F64 {
  F64(count) * each_width - panel_gap + 2.0 * overhang
}

// Pixels to a unit. Any smaller, and the labels are hard to read.
const least_scale = 0.65

// How much of the days to show at once, in a chart that's `pixels` wide. It's a whole number of
// them if even one fits, so that no label is cut.
pub fn width_in_view(day_count: Int, pixels: F64) -> F64 {
  room = pixels / least_scale - doors_width - distances_width
  for count in reverse 1..=day_count {
    width = width_of_days(count, day_width(day_count))
    if width <= room { return width }
  }

  room
}

// One day, from the minute `from` to the minute `until`.
pub data Panel { day: Date, from: Int, until: Int, left: F64, right: F64 }

pub fn panels(stretches: [Stretch], windows: [Span]) -> List<Panel> {
  days = Set.of(stretches.map(it => it.pass.day)).into_list().sorted()
  room = day_width(days.size)
  List.filled_by(days.size, index => {
    (from, until) = hours_to_show(days[index], stretches, windows)
    start = left + room * F64(index)
    Panel { day: days[index], from, until, left: start, right: start + room - panel_gap }
  })
}

// A working day is always shown, so that the scale seldom moves while a plan is being adjusted.
fn hours_to_show(day: Date, stretches: [Stretch], windows: [Span]) -> (Int, Int) {
  var from = 6 * 60, until = 20 * 60
  for work in stretches {
    if work.pass.day == day {
      (from, until) = (min(from, work.pass.start), max(until, work.reopening()))
    }
  }

  for window in windows {
    if window.day == day {
      (from, until) = (min(from, window.from), max(until, window.until))
    }
  }

  (from / 60 * 60, min(until.ceil_div(60) * 60, minutes_per_day))
}

pub fn Panel.minute_width(self) -> F64 { (@right - @left) / F64(@until - @from) }
pub fn Panel.x(self, minute: Int) -> F64 { @left + F64(minute - @from) * @minute_width() }

pub fn y(metres: Int, length: Length) -> F64 { bottom - (bottom - top) * F64(metres) / F64(length) }

// The corners of a stretch's band, for a polygon. They follow the tack coat along the street, and
// come back by the times at which it reopens.
pub fn Panel.band(self, work: Stretch, length: Length) -> Text {
  (pass, near, far) = (work.pass, Int(work.near_end()), Int(work.end()))
  (halt, finish) = (work.arrival(pass.pause_at), work.finish())
  var edge: List<(Int, Int)> = [(pass.start, near)]
  if pass.pause > 0 and halt + pass.pause <= finish {
    edge.push((halt, pass.pause_at))
    edge.push((halt + pass.pause, pass.pause_at))
  }

  edge.push((finish, far))
  back = edge.reversed().map(((minute, metres)) => (minute + tack_lead + pass.cooling, metres))
  corners = (edge + back).map(((minute, metres)) => {
    "{@x(minute).to_fixed(0)},{y(metres, length).to_fixed(0)}"
  })

  corners.join(" ")
}

// This has to suit the size of `.house` in chart.css.
const door_spacing = 14.0

// A side's doors, leaving out any whose number would be printed over its neighbour's.
pub fn doors_to_label(doors: [DoorDetails], side: Side, length: Length) -> List<DoorDetails> {
  var labelled = List<DoorDetails>(), last_y = height
  for door in doors.filter(it => it.spot.side == side).sorted_by(it => it.spot.metres) {
    if last_y - y(door.spot.metres, length) < door_spacing { continue }
    last_y = y(door.spot.metres, length)
    labelled.push(door)
  }

  labelled
}

const max_label_chars = 5
const chars_before_ellipsis = 3

// As much of a door's number or name as fits beside the road.
pub fn door_label(number: Str) -> Text {
  // A part is never passed off as the whole, since it could be another door's.
  claim result == number or result.ends_with("…")

  if number.char_count() <= max_label_chars { return number }
  "{number.first_chars(chars_before_ellipsis)}…"
}
