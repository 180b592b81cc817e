// The sizes of one stroke, in the chart's units. It's a mark along its hours, with a label above or
// below it.
import ../../share/clock { Span }
import ./chart_scale { Panel, overhang }

// chart.css draws with these three, so they have to agree with it. They're the font-size of
// `.stroke text`, and the stroke-widths of `.crowded text` and `.stroke:hover .mark`.
const label_size = 13.0
const label_halo = 8.0
const thickest_outline = 3.0

pub const mark_height = 6.0

// How far the middle of a label is from the middle of its mark.
const label_rise = 12.0
const label_drop = 14.0

// The room that a stroke takes from its middle, on the side with its label and on the side without.
const label_room = max(label_rise, label_drop) + (label_size + label_halo) / 2.0
const bare_room = (mark_height + thickest_outline) / 2.0

// A stroke can be clicked this far past its ends, and for this height, from its bare side to its
// label.
pub const end_room = 4.0
pub const reach_height = 18.0

// ## Up and down

// `level` is the middle of the mark. A stroke that's crowded found no room, and stays at its
// door's.
pub data Place { level: F64, is_label_below: Bool = false, is_crowded: Bool = false }

pub fn Place.mark_y(self) -> F64 { @level - mark_height / 2.0 }

pub fn Place.label_y(self) -> F64 {
  if @is_label_below { @level + label_drop } else { @level - label_rise }
}

pub fn Place.reach_y(self) -> F64 {
  if @is_label_below { @level - bare_room } else { @level + bare_room - reach_height }
}

pub data Range { low: F64, high: F64 }

pub fn Range.overlaps(self, other: Range) -> Bool { @low < other.high and other.low < @high }

// From a stroke's top to its bottom, with its label.
pub fn Place.y_range(self) -> Range {
  (above, below) = if @is_label_below { (bare_room, label_room) } else { (label_room, bare_room) }
  Range { low: @level - above, high: @level + below }
}

// ## Left and right

// Text isn't measured, so a character's width at `label_size` is guessed, for two purposes. A label
// is kept inside its day by the average, so that it stays near its mark, though one with many wide
// letters can then be cut. Labels are kept apart by the widest, so that they don't touch.
const average_char_width = 8.5
const widest_digit = 9.0
const widest_letter = 14.0

pub fn stroke_label(number: Str, is_blocked: Bool) -> Text {
  if is_blocked { "{number} ✕" } else { number }
}

// Where a label starts. A long one is moved back so as not to be cut at its day's edge.
pub fn label_x(words: Str, window: Span, panel: Panel) -> F64 {
  min(panel.x(window.from), panel.right + overhang - average_char_width * F64(words.char_count()))
}

// From a stroke's left to its right, with its label, whether that has a cross or not.
pub fn x_range(number: Str, window: Span, panel: Panel) -> Range {
  longest = stroke_label(number, true)
  var label_end = label_x(number, window, panel)
  for char in longest.chars {
    label_end += if char.is_digit() or char == ' ' { widest_digit } else { widest_letter }
  }

  Range {
    low: min(panel.x(window.from) - end_room, label_x(longest, window, panel)),
    high: max(panel.x(window.until) + end_room, label_end),
  }
}
