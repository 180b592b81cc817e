// Looks for a start, a direction and a pause that leave more requests clear. It leaves the day, the
// pace and the cooling alone, since those depend on the crew and the weather.
import ./clock { LocalTime, Span }
import ./plan { Direction, Pass, PauseLength, Start }
import ./schedule { Schedule }
import ./street { Metres, Side, Spot }
import ./stretch { Stretch }

pub data Need { spot: Spot, window: Span, is_promised: Bool }

// These keep the search quick, and its answer close to what the coordinator had in mind.
const max_shift = 3 * 60
const earliest_suggestion = 7 * 60
const pause_lengths: [PauseLength] = [30, 60, 90, 120]
const max_pause_points = 16

// Returns the best plan that it finds by changing one side's rest, which may be `current` itself.
// `told` is the published one.
pub fn suggest(
  current: Schedule,
  told: Schedule?,
  side: Side,
  needs: [Need],
  now: LocalTime,
) -> Schedule {
  // Taking a suggestion never costs anyone a promise that the draft was keeping.
  claim every need in needs {
    if need.is_promised and result.blocks(need.spot, need.window) {
      current.blocks(need.spot, need.window)
    }
  }

  // Nor does it newly have the crew reach any point at a time that has passed.
  claim result.paving == current.paving and result.length == current.length
  claim every any_side: Side {
    if result.rest(any_side) is some(work) {
      current.rest(any_side) is some(was) and spares_the_past(work, was, now)
    }
  }

  // Where the crew may be at work, no driveway that they've reached is given other times.
  claim every spot: Spot {
    if is_due(told, current, spot.side, now)
        and current.stretch_at(spot).has_reached(spot.metres, now) {
      result.closure(spot) == current.closure(spot)
    }
  }

  // It leaves the other side alone, whether that's under way or not.
  claim every other: Side {
    other == side or result.plan.pass(other) == current.plan.pass(other)
  }

  // On a side that's under way, all that can change is a pause that's still ahead of the crew.
  claim if is_due(told, current, side, now)
      and current.rest(side) is some(was)
      and has_started(was, now) {
    result.rest(side) is some(work) and (work == was or only_moves_a_later_pause(work, was, now))
  }

  rest = current.rest(side) else return current
  is_under_way = current.may_be_paving(told, side, now) and rest.has_begun(now)
  var best = copy current, lowest = cost(current, rest, rest, needs)
  for pass in variations(current, side, needs) {
    invariant best.rest(side) is some(it)
      and (not is_under_way or it == rest or only_moves_a_later_pause(it, rest, now))
    invariant if side is :odd {
      best.plan.even == current.plan.even
    } else {
      best.plan.odd == current.plan.odd
    }

    var trial = copy current
    if side is :odd { trial.plan.odd = pass } else { trial.plan.even = pass }
    work = trial.rest(side) else panic("only a stop finishes a side")
    trial_cost = cost(trial, work, rest, needs)
    if trial_cost < lowest
        and trial.flaw() is none
        and is_in_time(work, rest, is_under_way, now)
        and keeps_promises(trial, current, needs) {
      (best, lowest) = (trial, trial_cost)
    }
  }

  prove every spot: Spot {
    if is_due(told, current, spot.side, now)
        and current.stretch_at(spot).has_reached(spot.metres, now) {
      best.closure(spot) == current.closure(spot)
    }
  } by {
    reached_road_keeps_its_times(current, best, spot, now)
  }

  best
}

// A pause that's ahead of the crew can't hold up any driveway that they've reached.
proof fn reached_road_keeps_its_times(
  current: Schedule,
  next: Schedule,
  spot: Spot,
  now: LocalTime,
) {
  require next.paving == current.paving, next.length == current.length

  spec (was, work) = (current.stretch_at(spot), next.stretch_at(spot))
  claim if was.has_reached(spot.metres, now) { has_started(was, now) }
  claim if was.has_reached(spot.metres, now)
      and (work == was or only_moves_a_later_pause(work, was, now)) {
    next.closure(spot) == current.closure(spot)
  }

  claim if next.plan.pass(spot.side) == current.plan.pass(spot.side) { work == was }
  claim if current.rest(spot.side) is not none {
    work == was or (current.rest(spot.side) == was and next.rest(spot.side) == work)
  }
}

spec fn spares_the_past(work: Stretch, was: Stretch, now: LocalTime) -> Bool {
  every metres: Metres {
    arrival = (work.pass.day, work.arrival(metres))
    arrival == (was.pass.day, was.arrival(metres)) or arrival >= (now.day, Int(now.minute))
  }
}

// Whether a side's published start has passed, and it has had no stop since that plan.
spec fn is_due(told: Schedule?, draft: Schedule, side: Side, now: LocalTime) -> Bool {
  told is some(published)
    and published.rest(side) is some(work)
    and has_started(work, now)
    and draft.paving.along(side) == published.paving.along(side)
}

spec fn has_started(work: Stretch, now: LocalTime) -> Bool {
  (work.pass.day, Int(work.pass.start)) <= (now.day, Int(now.minute))
}

spec fn only_moves_a_later_pause(work: Stretch, was: Stretch, now: LocalTime) -> Bool {
  Pass { ..work.pass, pause_at: 0, pause: 0 } == Pass { ..was.pass, pause_at: 0, pause: 0 }
    and every it in [work, was] {
      it.pass.pause == 0
        or (it.pass.day, it.arrival(it.pass.pause_at)) >= (now.day, Int(now.minute))
    }
}

fn Need.is_blocked(self, under: Schedule) -> Bool { under.blocks(@spot, @window) }

// Whether the crew can still change to `trial`. That's by a start that's still to come, unless
// they're under way, or else by a pause ahead.
fn is_in_time(trial: Stretch, current: Stretch, is_under_way: Bool, now: LocalTime) -> Bool {
  claim if result { spares_the_past(trial, current, now) }
  claim if result and is_under_way { only_moves_a_later_pause(trial, current, now) }

  (pass, was) = (trial.pass, current.pass)
  if not is_under_way and is_ahead(pass, pass.start, now) { return true }
  trial == Stretch { ..current, pass: Pass { ..was, pause_at: pass.pause_at, pause: pass.pause } }
    and is_ahead(pass, trial.arrival(pass.pause_at), now)
    and (was.pause == 0 or is_ahead(was, current.arrival(was.pause_at), now))
}

fn is_ahead(pass: Pass, minute: Int, now: LocalTime) -> Bool {
  (pass.day, minute) >= (now.day, Int(now.minute))
}

fn keeps_promises(trial: Schedule, current: Schedule, needs: [Need]) -> Bool {
  needs.all(it => not it.is_promised or not it.is_blocked(trial) or it.is_blocked(current))
}

// Broken promises matter most, then blocked requests, and then how much has been changed.
fn cost(trial: Schedule, work: Stretch, current: Stretch, needs: [Need]) -> (Int, Int, Int) {
  blocked = needs.filter(it => it.spot.side == work.side and it.is_blocked(trial))
  (was, now) = (current.pass, work.pass)
  turning = if was.direction == now.direction { 0 } else { 60 }
  upheaval = (now.start - was.start).abs() + 2 * (now.pause - was.pause) + turning
  (blocked.count(it => it.is_promised), blocked.size, upheaval)
}

fn variations(current: Schedule, side: Side, needs: [Need]) -> List<Pass> {
  pass = current.plan.pass(side)
  same_day = needs.filter(
    it => it.spot.side == side and it.window.day == pass.day and not current.paving.has(it.spot)
  )
  var found = List<Pass>()
  for direction in Direction.all {
    for paused in with_pauses(current, Pass { ..pass, direction }, same_day) {
      for shift in -max_shift..=max_shift by 15 {
        start = Start.of(pass.start + shift) else continue
        if start >= min(pass.start, earliest_suggestion) { found.push(Pass { ..paused, start }) }
      }
    }
  }

  found
}

// Tries stopping just short of each driveway. A pause is never shortened, since it may be lunch.
fn with_pauses(current: Schedule, pass: Pass, needs: [Need]) -> List<Pass> {
  var found: List<Pass> = [pass]
  for need in needs[..min(needs.size, max_pause_points)] {
    step_back = if pass.direction is :up { -5 } else { 5 }
    pause_at = Metres.of(need.spot.metres + step_back) else continue
    if current.paving.has(Spot { ..need.spot, metres: pause_at }) { continue }
    for pause in pause_lengths {
      found.push(Pass { ..pass, pause_at, pause: max(pause, pass.pause) })
    }
  }

  found
}
