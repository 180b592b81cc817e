// Moves a day's strokes up or down, so that none covers another. It doesn't look at the draft, so
// they hold still while a band is dragged past them.
import ../../share/street { Length }
import ../../src/requests { FullRequest }
import ./chart_scale { Panel, bottom, top, y }
import ./stroke_shape { Place, Range, x_range }

// A stroke moves by these steps, for less than a tenth of the street.
const step = 5.0
const max_steps = 8

// How far down a stroke goes to get out from under one at its own level.
const least_drop = 2.0 * step

// Any lower, and a label that's below its stroke would run into the hours.
const lowest_with_label_below = bottom - 10.0

pub data Placed { asked: FullRequest, place: Place }

// Gives each of a day's requests a place, and keeps them in the same order.
pub fn arrange(on_day: [FullRequest], panel: Panel, length: Length) -> List<Placed> {
  var strokes = on_day.map(asked => Placed {
    asked,
    place: Place { level: y(asked.door.spot.metres, length), is_crowded: true },
  })

  var taken = List<(Range, Range)>()
  for index in turn_order(strokes) {
    edit stroke = strokes[index]
    across = x_range(stroke.asked.door.number, stroke.asked.window, panel)
    neighbours = taken.filter_map(((xs, ys)) => if xs.overlaps(across) { ys } else { none })
    stroke.place = nearest_free(stroke.place.level, neighbours) else continue
    taken.push((across, stroke.place.y_range()))
  }

  strokes
}

// The strokes' positions in the list, in the order that they choose their places.
fn turn_order(strokes: [Placed]) -> List<Int> {
  List.filled_by(strokes.size, index => index).sorted_by(index => {
    (turn(strokes[index].place.level), Int(strokes[index].asked.door.spot.side))
  })
}

// A stroke gives way downward, so the highest go first. At the foot of the chart it has to give way
// upward, so those go before any, from the lowest.
fn turn(level: F64) -> F64 {
  if level + least_drop > lowest_with_label_below { -level } else { level }
}

// A stroke that moves has its label on the far side, away from whatever it made room for.
fn nearest_free(level: F64, taken: [Range]) -> Place? {
  for count in 0..=max_steps {
    shift = F64(count) * step
    (up, down) =
      (Place { level: level - shift }, Place { level: level + shift, is_label_below: true })
    if up.level >= top and is_free(up.y_range(), taken) { return up }
    if down.level <= lowest_with_label_below and is_free(down.y_range(), taken) { return down }
  }

  none
}

fn is_free(heights: Range, taken: [Range]) -> Bool { not taken.any(it => it.overlaps(heights)) }
