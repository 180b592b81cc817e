// A plan for paving a street, and when it closes each driveway. The server and the planning screen
// both use this, so what a coordinator previews is what residents are told.
import json { Json }
import time { Date }
import ./clock { Span, minutes_per_day }
import ./street { Length, Metres, Side, Spot }

// The paver follows this many minutes behind the tack coat.
pub const tack_lead = 30

// Residents are told times in steps of this many minutes.
const rounding = 5

pub const earliest_start = 5 * 60
pub const latest_start = 18 * 60

pub type Start = Int where earliest_start <= it <= latest_start, "Start between 05:00 and 18:00."
pub type Pace = Int where 40 <= it <= 400, "Choose from 40 to 400 metres an hour."
pub type PauseLength = Int where 0 <= it <= 240, "Pause for up to four hours."
pub type Cooling = Int where 30 <= it <= 360, "Allow from half an hour to six hours for cooling."

// Going `up` is from the low numbers to the high ones.
pub type Direction = up | down

// The crew's one trip along a side. A driveway that's exactly at `pause_at` is paved before the
// pause. All the times are in minutes.
pub data Pass {
  day: Date,
  start: Start,
  direction: Direction = :up,
  pace: Pace = 100,
  pause_at: Metres = 0,
  pause: PauseLength = 0,
  cooling: Cooling = 120,
}

pub data Plan { odd: Pass, even: Pass }
pub Plan is Json

pub fn Plan.pass(self, side: Side) -> Pass {
  match side {
    :odd => @odd
    :even => @even
  }
}

// The days of work, in order.
pub fn Plan.days(self) -> List<Date> {
  if @odd.day == @even.day { [@odd.day] } else { [@odd.day, @even.day].sorted() }
}

// How far the crew has gone when it reaches this point. A point beyond the street counts as its
// end.
fn Pass.travelled(self, length: Length, metres: Metres) -> Metres {
  if @direction is :up { min(metres, length) } else { max(length - metres, 0) }
}

// When the tack coat reaches this point, in ticks since midnight. A minute has `pace` ticks, so a
// metre takes exactly 60.
fn Pass.arrival_tick(self, length: Length, metres: Metres) -> Int {
  distance = @travelled(length, metres)
  wait = if distance > @travelled(length, @pause_at) { @pause } else { 0 }
  (@start + wait) * @pace + distance * 60
}

// The minute in which the tack coat reaches this point.
pub fn Pass.arrival(self, length: Length, metres: Metres) -> Int {
  @arrival_tick(length, metres) / @pace
}

// When a driveway at this point is closed. It's rounded outward, so it errs on the safe side.
pub fn Pass.closure(self, length: Length, metres: Metres) -> Span {
  tacked = @arrival_tick(length, metres)
  cooled = tacked + (tack_lead + @cooling) * @pace
  step = rounding * @pace
  Span { day: @day, from: tacked / step * rounding, until: cooled.ceil_div(step) * rounding }
}

pub fn Plan.closure(self, length: Length, spot: Spot) -> Span {
  spec pass = if spot.side is :odd { @odd } else { @even }

  claim result.day == pass.day
  claim if spot.metres <= length and (pass.pause == 0 or pass.pause_at <= length) {
    @paves_during(length, spot, result)
  }

  @pass(spot.side).closure(length, spot.metres)
}

// Whether `shown` runs from when the tack coat reaches this driveway until its asphalt has cooled.
pub spec fn Plan.paves_during(self, length: Length, spot: Spot, shown: Span) -> Bool {
  pass = if spot.side is :odd { @odd } else { @even }
  tacked = exact_arrival(pass, length, spot.metres)
  cooled = tacked + (30 + pass.cooling) * pass.pace

  // Nobody is told that they can drive over wet tack or hot asphalt.
  is_safe = shown.from * pass.pace <= tacked and cooled <= shown.until * pass.pace

  // Nor is anyone kept out for five minutes longer than they need be, at either end.
  is_tight = tacked < (shown.from + 5) * pass.pace and (shown.until - 5) * pass.pace < cooled
  shown.day == pass.day and is_safe and is_tight
}

// The instant at which the tack coat arrives. It's multiplied by the pace, so nothing is rounded.
spec fn exact_arrival(pass: Pass, length: Int, metres: Int) -> Int {
  (distance, is_after_pause) = match pass.direction {
    :up => (metres, metres > pass.pause_at)
    :down => (length - metres, metres < pass.pause_at)
  }

  (pass.start + (if is_after_pause { pass.pause } else { 0 })) * pass.pace + distance * 60
}

pub fn Plan.blocks(self, length: Length, spot: Spot, window: Span) -> Bool {
  claim result
    == any minute in window.from..window.until { @closure(length, spot).has(window.day, minute) }

  window.overlaps(@closure(length, spot))
}

fn Pass.far_end(self, length: Length) -> Metres {
  if @direction is :up { length } else { 0 }
}

// When the tack coat reaches the far end, and the crew can turn to the other side.
pub fn Pass.finish(self, length: Length) -> Int { @arrival(length, @far_end(length)) }

// When the last of the side can be driven on again.
pub fn Pass.reopening(self, length: Length) -> Int { @closure(length, @far_end(length)).until }

// Whether each side pauses on the street, and is open again by midnight. A published plan has to.
pub fn Plan.fits(self, length: Length) -> Bool {
  // A promise is only compared with a closure on its own day, so none may run into the next.
  claim if result {
    every spot: Spot { @closure(length, spot).until <= 24 * 60 }
  }

  @odd.fits(length) and @even.fits(length)
}

fn Pass.fits(self, length: Length) -> Bool {
  (@pause == 0 or @pause_at <= length) and @reopening(length) <= minutes_per_day
}

// Returns why the crew couldn't carry this plan out, or none if it could.
pub fn Plan.flaw(self, length: Length) -> Text? {
  claim if result is none { @fits(length) }

  for side in Side.all {
    pass = @pass(side)
    if pass.pause > 0 and pass.pause_at > length {
      return "The {side.name} side's pause is beyond the street's end."
    }

    if pass.reopening(length) > minutes_per_day {
      return "The {side.name} side would still be closed after midnight."
    }
  }

  if @odd.day == @even.day
      and @odd.start < @even.finish(length)
      and @even.start < @odd.finish(length) {
    return "The crew would be on both sides at once."
  }

  none
}

// Moves the work of the day that's `lost`, and of any later day, so that it begins on `resume`.
pub fn Plan.postponed(self, lost: Date, resume: Date) -> Plan? {
  Plan { odd: try @odd.postponed(lost, resume), even: try @even.postponed(lost, resume) }
}

fn Pass.postponed(self, lost: Date, resume: Date) -> Pass? {
  if @day < lost { return self }
  Pass { ..self, day: try @day.plus_days(time.days_between(lost, resume)) }
}

// Something to start from, with a side on each of the first two days of next week.
pub fn first_draft(today: Date, length: Length) -> Plan {
  monday = today.monday().plus_days(7) else today
  odd = Pass {
    day: monday,
    start: 8 * 60,
    pace: (length / 60 * 10).clamp(100, 400),
    pause_at: length / 10 * 5,
  }

  Plan { odd, even: Pass { ..odd, day: monday.plus_days(1) else monday } }
}
