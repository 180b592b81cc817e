// When the crew reaches each point of a stretch of road, and when that's open again.
import ./clock { LocalTime, Span, minutes_per_day }
import ./plan { Pass }
import ./street { Length, Metres, Side }

// The paver follows this many minutes behind the tack coat.
pub const tack_lead = 30

// Residents are told times in steps of this many minutes.
const rounding = 5

// One pass over the road that was left between `low` and `high`. If it has a `stop`, it's paved,
// and got just that far.
pub data Stretch { side: Side, pass: Pass, low: Metres, high: Metres, stop: Metres? = none }

pub fn Stretch.near_end(self) -> Metres {
  if @pass.direction is :up { @low } else { @high }
}

pub fn Stretch.far_end(self) -> Metres {
  if @pass.direction is :up { @high } else { @low }
}

pub fn Stretch.end(self) -> Metres { @stop else @far_end() }

// Whether the crew pause before they get to its end.
pub fn Stretch.has_pause(self) -> Bool {
  @pass.pause > 0 and @travelled(@pass.pause_at) < @travelled(@end())
}

pub fn Stretch.extent(self) -> Text { "{@near_end()} m to {@end()} m" }

// How far the crew has gone when it reaches this point. A point beyond an end counts as that end.
fn Stretch.travelled(self, metres: Metres) -> Metres {
  match @pass.direction {
    :up => max(min(metres, @high) - @low, 0)
    :down => max(@high - max(metres, @low), 0)
  }
}

// When the tack coat reaches this point, in ticks since midnight. A minute has `pace` ticks, so a
// metre takes exactly 60.
fn Stretch.arrival_tick(self, metres: Metres) -> Int {
  distance = @travelled(metres)
  wait = if distance > @travelled(@pass.pause_at) { @pass.pause } else { 0 }
  (@pass.start + wait) * @pass.pace + distance * 60
}

// The minute in which the tack coat reaches this point.
pub fn Stretch.arrival(self, metres: Metres) -> Int { @arrival_tick(metres) / @pass.pace }

// Whether the tack coat is due to have reached this point.
pub fn Stretch.has_reached(self, stop: Metres, now: LocalTime) -> Bool {
  // So no household is told that it's paved before its closure has begun.
  claim every metres: Metres {
    if result and (if @pass.direction is :up { metres <= stop } else { metres >= stop }) {
      (@pass.day, @closure(metres).from) <= (now.day, now.minute)
    }
  }

  @pass.day < now.day or (@pass.day == now.day and @arrival_tick(stop) <= now.minute * @pass.pace)
}

// When a driveway at this point is closed. It's rounded outward, so it errs on the safe side.
pub fn Stretch.closure(self, metres: Metres) -> Span {
  tacked = @arrival_tick(metres)
  cooled = tacked + (tack_lead + @pass.cooling) * @pass.pace
  step = rounding * @pass.pace
  Span { day: @pass.day, from: tacked / step * rounding, until: cooled.ceil_div(step) * rounding }
}

// When the tack coat reaches its end, and the crew can turn to the other side.
pub fn Stretch.finish(self) -> Int { @arrival(@end()) }

// When the last of it can be driven on again.
pub fn Stretch.reopening(self) -> Int { @closure(@end()).until }

// Whether the crew would be on both of these at once.
pub fn Stretch.overlaps(self, other: Stretch) -> Bool {
  @pass.day == other.pass.day and @pass.start < other.finish() and other.pass.start < @finish()
}

// Whether it pauses on the street, and is open again by midnight.
pub fn Stretch.fits(self, length: Length) -> Bool {
  claim if result {
    every metres: Metres { @closure(metres).until <= 24 * 60 }
  }

  (@pass.pause == 0 or @pass.pause_at <= length) and @closure(@far_end()).until <= minutes_per_day
}
