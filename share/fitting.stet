// Looks for a start, a direction and a pause that leave more requests clear. It leaves the day, the
// pace and the cooling alone, since those depend on the crew and the weather.
import ./clock { LocalTime, Span }
import ./plan { Direction, Pass, PauseLength, Plan, Start }
import ./street { Length, Metres, Side, Spot }

pub data Need { spot: Spot, window: Span, is_promised: Bool }

// These keep the search quick, and its answer close to what the coordinator had in mind.
const max_shift = 3 * 60
const earliest_suggestion = 7 * 60
const pause_lengths: [PauseLength] = [30, 60, 90, 120]
const max_pause_points = 16

// Returns the best plan that it finds by changing one side, which may be `current` itself.
pub fn suggest(current: Plan, side: Side, length: Length, needs: [Need], now: LocalTime) -> Plan {
  // Taking a suggestion never costs anyone a promise that the draft was keeping.
  claim every need in needs {
    if need.is_promised and result.blocks(length, need.spot, need.window) {
      current.blocks(length, need.spot, need.window)
    }
  }

  // Nor does it newly have the crew reach any point at a time that has passed.
  claim every spot: Spot {
    (was, pass) = (current.pass(spot.side), result.pass(spot.side))
    arrival = pass.arrival(length, spot.metres)
    (pass.day, arrival) == (was.day, was.arrival(length, spot.metres))
      or (pass.day, arrival) >= (now.day, Int(now.minute))
  }

  var best = copy current, lowest = cost(current, current, side, length, needs)
  for pass in variations(current.pass(side), side, needs) {
    trial = if side is :odd {
      Plan { ..current, odd: pass }
    } else {
      Plan { ..current, even: pass }
    }

    trial_cost = cost(trial, current, side, length, needs)
    if trial_cost < lowest
        and trial.flaw(length) is none
        and keeps_promises(trial, current, length, needs) {
      (best, lowest) = (trial, trial_cost)
    }
  }

  best
}

fn Need.is_blocked(self, under: Plan, length: Length) -> Bool {
  under.blocks(length, @spot, @window)
}

fn keeps_promises(trial: Plan, current: Plan, length: Length, needs: [Need]) -> Bool {
  needs.all(
    it => not it.is_promised or not it.is_blocked(trial, length) or it.is_blocked(current, length)
  )
}

// Broken promises matter most, then blocked requests, and then how much has been changed.
fn cost(trial: Plan, current: Plan, side: Side, length: Length, needs: [Need]) -> (Int, Int, Int) {
  blocked = needs.filter(it => it.spot.side == side and it.is_blocked(trial, length))
  (was, now) = (current.pass(side), trial.pass(side))
  turning = if was.direction == now.direction { 0 } else { 60 }
  upheaval = (now.start - was.start).abs() + 2 * (now.pause - was.pause) + turning
  (blocked.count(it => it.is_promised), blocked.size, upheaval)
}

fn variations(pass: Pass, side: Side, needs: [Need]) -> List<Pass> {
  same_day = needs.filter(it => it.spot.side == side and it.window.day == pass.day)
  var found = List<Pass>()
  for direction in Direction.all {
    for paused in with_pauses(Pass { ..pass, direction }, same_day) {
      for shift in -max_shift..=max_shift by 15 {
        start = Start.of(pass.start + shift) else continue
        if start >= min(pass.start, earliest_suggestion) { found.push(Pass { ..paused, start }) }
      }
    }
  }

  found
}

// Tries stopping just short of each driveway. A pause is never shortened, since it may be lunch.
fn with_pauses(pass: Pass, needs: [Need]) -> List<Pass> {
  var found: List<Pass> = [pass]
  for need in needs[..min(needs.size, max_pause_points)] {
    step_back = if pass.direction is :up { -5 } else { 5 }
    pause_at = Metres.of(need.spot.metres + step_back) else continue
    for pause in pause_lengths {
      found.push(Pass { ..pass, pause_at, pause: max(pause, pass.pause) })
    }
  }

  found
}
