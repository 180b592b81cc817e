// Looks for a start, a direction and a pause that leave more requests clear. It leaves the day, the
// pace and the cooling alone, since those depend on the crew and the weather.
part fitting_proof

import ./clock { LocalTime, Span }
import ./plan { Direction, Pass, PauseLength, Start }
import ./schedule { Schedule }
import ./street { Metres, Side, Spot }
import ./stretch { Stretch }
import ./under_way { is_under_way, spec_has_begun, spec_is_due, spec_is_under_way }

pub data Need { spot: Spot, window: Span, is_promised: Bool }

// These keep the search quick, and its answer close to what the coordinator had in mind.
const max_shift = 3 * 60
const earliest_suggestion = 7 * 60
const pause_lengths: [PauseLength] = [30, 60, 90, 120]
const max_pause_points = 16

// Returns the best plan that it finds by changing one side's rest, which may be the draft itself.
pub fn suggest(
  draft: Schedule,
  published: Schedule?,
  side: Side,
  needs: [Need],
  now: LocalTime,
) -> Schedule {
  // Taking a suggestion never costs anyone a promise that the draft was keeping.
  claim every need in needs {
    if need.is_promised and result.blocks(need.spot, need.window) {
      draft.blocks(need.spot, need.window)
    }
  }

  // Nor does it newly have the crew reach any point at a time that has passed.
  claim result.paving == draft.paving and result.length == draft.length
  claim every any_side: Side {
    if result.rest(any_side) is some(work) {
      draft.rest(any_side) is some(was) and spares_the_past(work, was, now)
    }
  }

  // Where the crew may be at work, no driveway that they've reached is given other times.
  claim every spot: Spot {
    if may_be_reached(spot, draft, published, now) { result.closure(spot) == draft.closure(spot) }
  }

  // It leaves the other side alone, whether that's under way or not.
  claim every other: Side {
    other == side or result.plan.pass(other) == draft.plan.pass(other)
  }

  // On a side that's under way, all that can change is a pause that's still ahead of the crew.
  claim if spec_is_under_way(draft, published, side, now) and draft.rest(side) is some(was) {
    result.rest(side) is some(work)
      and (work == was or spec_only_moves_a_later_pause(work, was, now))
  }

  was = draft.rest(side) else return draft
  may_move_start = not is_under_way(draft, published, side, now)
  for pass in improvements(draft, was, needs) {
    (trial, work) = try_out(draft, side, pass)
    is_in_time =
      (may_move_start and starts_ahead(work, now)) or only_moves_a_later_pause(work, was, now)
    if is_in_time and trial.flaw() is none and keeps_promises(trial, draft, needs) {
      proof reached_doors_keep_their_times(draft, trial, published, side, now)
      return trial
    }
  }

  draft
}

// Returns the draft with this pass for one side, and what that makes of the side's rest.
fn try_out(draft: Schedule, side: Side, pass: Pass) -> (Schedule, Stretch) {
  var trial = copy draft
  if side is :odd { trial.plan.odd = pass } else { trial.plan.even = pass }
  work = trial.rest(side) else panic("only a stop finishes a side")
  (trial, work)
}

// ## What may be suggested
// From here on, `was` is the side's rest in the draft, and `work` is that rest in a trial.

fn starts_ahead(work: Stretch, now: LocalTime) -> Bool {
  claim if result {
    every was: Stretch { spares_the_past(work, was, now) }
  }

  is_ahead(work, work.pass.start, now)
}

// Whether only the pause differs, and the crew have passed neither the old one nor the new.
fn only_moves_a_later_pause(work: Stretch, was: Stretch, now: LocalTime) -> Bool {
  claim if result {
    spec_only_moves_a_later_pause(work, was, now) and spares_the_past(work, was, now)
  }

  paused = Pass { ..was.pass, pause_at: work.pass.pause_at, pause: work.pass.pause }
  work == Stretch { ..was, pass: paused }
    and is_ahead(work, work.arrival(work.pass.pause_at), now)
    and (was.pass.pause == 0 or is_ahead(was, was.arrival(was.pass.pause_at), now))
}

// Whether the crew can still be told to start or to pause at this minute of the stretch's day.
//
// The present minute is ahead here, and has begun in under_way.stet, because part of it has gone
// and part hasn't. Work that was due in it may have started, so that start isn't moved. But there's
// still time in it to set off on other work, or to stop for a pause.
fn is_ahead(work: Stretch, minute: Int, now: LocalTime) -> Bool {
  (work.pass.day, minute) >= (now.day, Int(now.minute))
}

fn keeps_promises(trial: Schedule, draft: Schedule, needs: [Need]) -> Bool {
  needs.all(it => not it.is_promised or not it.is_blocked(trial) or it.is_blocked(draft))
}

fn Need.is_blocked(self, under: Schedule) -> Bool { under.blocks(@spot, @window) }

// ## What's worth suggesting

// The passes that would cost less than the draft's, cheapest first.
fn improvements(draft: Schedule, was: Stretch, needs: [Need]) -> List<Pass> {
  to_beat = cost(draft, was, was, needs)
  costed = variations(draft, was.side, needs).map(pass => {
    (trial, work) = try_out(draft, was.side, pass)
    Costed { pass, cost: cost(trial, work, was, needs) }
  })

  costed.filter(it => it.cost < to_beat).sorted_by(it => it.cost).map(it => it.pass)
}

data Costed { pass: Pass, cost: (Int, Int, Int) }

// Broken promises matter most, then blocked requests, and then how much has been changed.
fn cost(trial: Schedule, work: Stretch, was: Stretch, needs: [Need]) -> (Int, Int, Int) {
  blocked = needs.filter(it => it.spot.side == work.side and it.is_blocked(trial))
  (blocked.count(it => it.is_promised), blocked.size, upheaval(work.pass, was.pass))
}

// A minute of pause counts as two of moving the start, and turning round counts as an hour.
fn upheaval(pass: Pass, earlier: Pass) -> Int {
  turning = if pass.direction == earlier.direction { 0 } else { 60 }
  (pass.start - earlier.start).abs() + 2 * (pass.pause - earlier.pause) + turning
}

fn variations(draft: Schedule, side: Side, needs: [Need]) -> List<Pass> {
  pass = draft.plan.pass(side)
  same_day = needs.filter(
    it => it.spot.side == side and it.window.day == pass.day and not draft.paving.has(it.spot)
  )
  var found = List<Pass>()
  for direction in Direction.all {
    for paused in with_pauses(draft, Pass { ..pass, direction }, same_day) {
      for shift in -max_shift..=max_shift by 15 {
        start = Start.of(pass.start + shift) else continue
        if start >= min(pass.start, earliest_suggestion) { found.push(Pass { ..paused, start }) }
      }
    }
  }

  found
}

// Tries stopping just short of each driveway. A pause is never shortened, since it may be lunch.
fn with_pauses(draft: Schedule, pass: Pass, needs: [Need]) -> List<Pass> {
  var found: List<Pass> = [pass]
  for need in needs[..min(needs.size, max_pause_points)] {
    step_back = if pass.direction is :up { -5 } else { 5 }
    pause_at = Metres.of(need.spot.metres + step_back) else continue
    if draft.paving.has(Spot { ..need.spot, metres: pause_at }) { continue }
    for pause in pause_lengths {
      found.push(Pass { ..pass, pause_at, pause: max(pause, pass.pause) })
    }
  }

  found
}

// ## What the claims mean

spec fn may_be_reached(spot: Spot, draft: Schedule, published: Schedule?, now: LocalTime) -> Bool {
  spec_is_due(draft, published, spot.side, now)
    and draft.stretch_at(spot).has_reached(spot.metres, now)
}

spec fn spares_the_past(work: Stretch, was: Stretch, now: LocalTime) -> Bool {
  every metres: Metres {
    arrival = (work.pass.day, work.arrival(metres))
    arrival == (was.pass.day, was.arrival(metres)) or arrival >= (now.day, Int(now.minute))
  }
}

// This checks `only_moves_a_later_pause`, so it doesn't share that function's code.
spec fn spec_only_moves_a_later_pause(work: Stretch, was: Stretch, now: LocalTime) -> Bool {
  Pass { ..work.pass, pause_at: 0, pause: 0 } == Pass { ..was.pass, pause_at: 0, pause: 0 }
    and every it in [work, was] {
      it.pass.pause == 0
        or (it.pass.day, it.arrival(it.pass.pause_at)) >= (now.day, Int(now.minute))
    }
}
