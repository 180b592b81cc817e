// A plan as it falls on its street, and when it closes each driveway. The server and the planning
// screen both use this, so what a coordinator previews is what residents are told.
import ./clock { Span, minutes_per_day }
import ./plan { Pass, Plan }
import ./street { Length, Side, Spot }
import ./stretch { Stretch }

pub data Schedule { length: Length, plan: Plan }

pub fn Schedule.stretch(self, side: Side) -> Stretch {
  Stretch { side, pass: @plan.pass(side), low: 0, high: @length }
}

pub fn Schedule.closure(self, spot: Spot) -> Span {
  spec pass = if spot.side is :odd { @plan.odd } else { @plan.even }

  claim result.day == pass.day
  claim if spot.metres <= @length and (pass.pause == 0 or pass.pause_at <= @length) {
    @paves_during(spot, result)
  }

  @stretch(spot.side).closure(spot.metres)
}

// Whether `shown` runs from when the tack coat reaches this driveway until its asphalt has cooled.
pub spec fn Schedule.paves_during(self, spot: Spot, shown: Span) -> Bool {
  pass = if spot.side is :odd { @plan.odd } else { @plan.even }
  tacked = exact_arrival(pass, @length, spot.metres)
  cooled = tacked + (30 + pass.cooling) * pass.pace

  // Nobody is told that they can drive over wet tack or hot asphalt.
  is_safe = shown.from * pass.pace <= tacked and cooled <= shown.until * pass.pace

  // Nor is anyone kept out for five minutes longer than they need be, at either end.
  is_tight = tacked < (shown.from + 5) * pass.pace and (shown.until - 5) * pass.pace < cooled
  shown.day == pass.day and is_safe and is_tight
}

// The instant at which the tack coat arrives. It's multiplied by the pace, so nothing is rounded.
spec fn exact_arrival(pass: Pass, length: Int, metres: Int) -> Int {
  (distance, is_after_pause) = match pass.direction {
    :up => (metres, metres > pass.pause_at)
    :down => (length - metres, metres < pass.pause_at)
  }

  (pass.start + (if is_after_pause { pass.pause } else { 0 })) * pass.pace + distance * 60
}

pub fn Schedule.blocks(self, spot: Spot, window: Span) -> Bool {
  claim result == any minute in window.from..window.until { @closure(spot).has(window.day, minute) }

  window.overlaps(@closure(spot))
}

// Whether each side pauses on the street, and is open again by midnight. A published plan has to.
pub fn Schedule.fits(self) -> Bool {
  // A promise is only compared with a closure on its own day, so none may run into the next.
  claim if result {
    every spot: Spot { @closure(spot).until <= 24 * 60 }
  }

  @stretch(:odd).fits(@length) and @stretch(:even).fits(@length)
}

// Returns why the crew couldn't carry this plan out, or none if it could.
pub fn Schedule.flaw(self) -> Text? {
  claim if result is none { @fits() }

  for side in Side.all {
    work = @stretch(side)
    if work.pass.pause > 0 and work.pass.pause_at > @length {
      return "The {side.name} side's pause is beyond the street's end."
    }

    if work.reopening() > minutes_per_day {
      return "The {side.name} side would still be closed after midnight."
    }
  }

  if @stretch(:odd).overlaps(@stretch(:even)) { return "The crew would be on both sides at once." }
  none
}
