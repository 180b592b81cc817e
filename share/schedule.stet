// A plan as it falls on its street, and when it closes each driveway. The server and the planning
// screen both use this, so what a coordinator previews is what residents are told.
import time { Date }
import ./clock { Span, clock_time, short_day }
import ./paving { Paved, Paving, Stops }
import ./plan { Pass, Plan }
import ./street { Length, Metres, Side, Spot }
import ./stretch { Stretch }

// `plan` is for the rest of each side, which is whatever isn't in `paving`.
pub data Schedule { length: Length, plan: Plan, paving: Paving = Paving {} }

// What publishing `draft` would make of this, after the crew have made these stops.
pub fn Schedule.replanned(self, stops: Stops, draft: Plan) -> Schedule {
  Schedule { length: @length, plan: draft, paving: @paving.after(@plan, stops) }
}

// ## Stretches

// A side's paved stretches are numbered from 0, and its rest comes after them.
fn Schedule.stretch(self, side: Side, index: Int) -> Stretch {
  paved = @paving.along(side)
  (earlier, own) = (paved[..index], paved.get(index))
  pass = own?.pass else @plan.pass(side)
  is_pause_paved = pass.pause_at <= @length and earlier.any(it => it.has(pass.pause_at))
  Stretch {
    side,
    pass: if is_pause_paved { Pass { ..pass, pause_at: 0, pause: 0 } } else { pass },
    low: earlier.last_where(it => it.pass.direction is :up)?.stop else 0,
    high: earlier.last_where(it => it.pass.direction is :down)?.stop else @length,
    stop: own?.stop,
  }
}

// What's left of a side. It's none once that's finished.
pub fn Schedule.rest(self, side: Side) -> Stretch? {
  left = @stretch(side, @paving.along(side).size)
  if left.low < left.high { left } else { none }
}

// All of a side's, in the order that they're worked.
pub fn Schedule.stretches(self, side: Side) -> List<Stretch> {
  claim result.first()?.side == side

  var all = List.filled_by(@paving.along(side).size, index => @stretch(side, index))
  if @rest(side) is some(left) { all.push(left) }
  all
}

// The one stretch that paves this driveway. A point beyond the street counts as its end.
pub fn Schedule.stretch_at(self, spot: Spot) -> Stretch {
  claim never panics
  claim result.side == spot.side and @stretches(spot.side).has(result)

  (paved, metres) = (@paving.along(spot.side), min(spot.metres, @length))
  @stretch(spot.side, paved.find_where(it => it.has(metres)) else paved.size)
}

// Whether this plans a side's rest differently from the published schedule.
pub fn Schedule.changes(self, published: read Schedule?, side: Side) -> Bool {
  @rest(side) is some(left) and published?.rest(side) != left
}

pub fn Schedule.repeats(self, published: read Schedule?) -> Bool {
  not @changes(published, :odd) and not @changes(published, :even)
}

// ## Closures

pub fn Schedule.closure(self, spot: Spot) -> Span {
  claim never panics
  claim if spot.metres <= @length { result.day == @pass_over(spot).day }
  claim if spot.metres <= @length and @is_feasible() { @paves_during(spot, result) }
  claim if spot.metres <= @length and @pauses_on_street(spot) { @paves_during(spot, result) }

  @stretch_at(spot).closure(spot.metres)
}

// Whether `shown` runs from when the tack coat reaches this driveway until its asphalt has cooled.
pub spec fn Schedule.paves_during(self, spot: Spot, shown: Span) -> Bool {
  opaque

  pass = @pass_over(spot)
  tacked = exact_arrival(pass, @paved_before(spot), @length, spot.metres)
  cooled = tacked + (30 + pass.cooling) * pass.pace

  // Nobody is told that they can drive over wet tack or hot asphalt.
  is_safe = shown.from * pass.pace <= tacked and cooled <= shown.until * pass.pace

  // Nor is anyone kept out for five minutes longer than they need be, at either end.
  is_tight = tacked < (shown.from + 5) * pass.pace and (shown.until - 5) * pass.pace < cooled
  shown.day == pass.day and is_safe and is_tight
}

// The passes along a driveway's side that stopped short of it, before any reached it.
spec fn Schedule.paved_before(self, spot: Spot) -> [Paved] {
  paved = if spot.side is :odd { @paving.odd } else { @paving.even }
  paved[..paved.find_where(it => is_behind(it, spot.metres)) else paved.size]
}

// The pass that paved a driveway, or else the one that's planned.
spec fn Schedule.pass_over(self, spot: Spot) -> Pass {
  opaque

  (paved, planned) = if spot.side is :odd {
    (@paving.odd, @plan.odd)
  } else {
    (@paving.even, @plan.even)
  }

  paved.get(@paved_before(spot).size)?.pass else planned
}

spec fn Schedule.pauses_on_street(self, spot: Spot) -> Bool {
  opaque

  @pass_over(spot).pause == 0 or @pass_over(spot).pause_at <= @length
}

spec fn is_behind(done: Paved, metres: Int) -> Bool {
  match done.pass.direction {
    :up => metres <= done.stop
    :down => done.stop <= metres
  }
}

// The instant at which the tack coat arrives. It's multiplied by the pace, so nothing is rounded.
// The crew set off from where they last stopped going that way, and don't pause on paved road.
spec fn exact_arrival(pass: Pass, earlier: [Paved], length: Int, metres: Int) -> Int {
  resumed = earlier.last_where(it => it.pass.direction == pass.direction)?.stop
  (distance, is_after_pause) = match pass.direction {
    :up => (metres - (resumed else 0), metres > pass.pause_at)
    :down => ((resumed else length) - metres, metres < pass.pause_at)
  }

  waits = is_after_pause and not earlier.any(it => is_behind(it, pass.pause_at))
  (pass.start + (if waits { pass.pause } else { 0 })) * pass.pace + distance * 60
}

// No plan changes the times of road that's paved, whether its stop is permanent yet or not.
pub proof fn paved_road_keeps_its_times(
  published: Schedule,
  next: Schedule,
  stops: Stops,
  spot: Spot,
) {
  require next.length == published.length,
    next.paving == published.paving.after(published.plan, stops)
  claim if spot.metres <= published.length and next.paving.has(spot) {
    next.closure(spot) == published.closure(spot)
  }

  // It's in the stretch with the same number, and all that's changed of that is its stop.
  if spot.metres <= published.length and next.paving.has(spot) {
    (was, now) = (published.paving.along(spot.side), next.paving.along(spot.side))
    index = now.find_where(it => it.has(spot.metres)) else now.size
    prove index <= was.size and index < now.size
    prove (was.find_where(it => it.has(spot.metres)) else was.size) == index
    prove identical(now[..index], was[..index])
    (before, after) = (published.stretch(spot.side, index), next.stretch(spot.side, index))
    prove before.pass == after.pass
    prove before.low == after.low
    prove before.high == after.high
    prove published.stretch_at(spot) == before and next.stretch_at(spot) == after
  }
}

pub fn Schedule.blocks(self, spot: Spot, window: Span) -> Bool {
  claim result == any minute in window.from..window.until { @closure(spot).has(window.day, minute) }

  window.overlaps(@closure(spot))
}

// ## What the crew can carry out

// Whether each stretch pauses on the street, and is open again by midnight. A published plan has
// to.
pub fn Schedule.fits(self) -> Bool {
  claim never panics
  claim result == @is_feasible()

  // A promise is only compared with a closure on its own day, so none may run into the next.
  claim if result {
    every spot: Spot { @closure(spot).until <= 24 * 60 }
  }

  @stretches(:odd).all(it => it.fits(@length)) and @stretches(:even).all(it => it.fits(@length))
}

pub spec fn Schedule.is_feasible(self) -> Bool {
  opaque

  every side: Side {
    every index in 0..=@paving.along(side).size {
      work = @stretch(side, index)
      (work.stop is none and work.low >= work.high) or work.fits(@length)
    }
  }
}

// Returns why the crew couldn't carry this plan out, or none if it could.
pub fn Schedule.flaw(self) -> Text? {
  claim if result is none { @is_feasible() }

  (odd, even) = (@stretches(:odd), @stretches(:even))
  if (flaw_along(odd, @length) else flaw_along(even, @length)) is some(flaw) { return flaw }
  if meets(@rest(:odd), even) or meets(@rest(:even), odd) {
    return "The crew would be on both sides at once."
  }

  none
}

fn flaw_along(stretches: [Stretch], length: Length) -> Text? {
  claim if result is none { stretches.all(it => it.fits(length)) }

  if stretches.first_where(it => not it.fits(length)) is some(work) {
    if work.pass.pause > 0 and work.pass.pause_at > length {
      return "The {work.side.name} side's pause is beyond the street's end."
    }

    return "The {work.side.name} side would still be closed after midnight."
  }

  if stretches is [.., done, rest]
      and rest.stop is none
      and (rest.pass.day, Int(rest.pass.start)) <= (done.pass.day, done.finish()) {
    stopped = "{clock_time(done.finish())} on {short_day(done.pass.day)}"
    return "The rest of the {rest.side.name} side has to start after {stopped}, when work stopped."
  }

  none
}

fn meets(rest: Stretch?, across: [Stretch]) -> Bool {
  rest is some(work) and across.any(it => it.overlaps(work))
}

// ## Rain

// The days of the work that's left, in order.
pub fn Schedule.days(self) -> List<Date> {
  Set.of(Side.all.filter_map(side => @rest(side)?.pass.day)).into_list().sorted()
}

// Moves what's left of the day that's `lost`, and of any later day, so that it begins on `resume`.
pub fn Schedule.postponed(self, lost: Date, resume: Date) -> Plan? {
  shift = time.days_between(lost, resume)
  Plan { odd: try @shifted(:odd, lost, shift), even: try @shifted(:even, lost, shift) }
}

fn Schedule.shifted(self, side: Side, lost: Date, days: Int) -> Pass? {
  pass = @plan.pass(side)
  if pass.day < lost or @rest(side) is none { return pass }
  Pass { ..pass, day: try pass.day.plus_days(days) }
}
