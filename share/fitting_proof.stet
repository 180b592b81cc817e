// The steps by which `suggest` is proved to leave alone the road that the crew have reached.
part of fitting

// What it takes for a trial on one side to change no driveway that the crew may have reached.
proof fn reached_doors_keep_their_times(
  draft: Schedule,
  trial: Schedule,
  published: Schedule?,
  side: Side,
  now: LocalTime,
) {
  require trial.paving == draft.paving, trial.length == draft.length
  require every other: Side {
    other == side or trial.plan.pass(other) == draft.plan.pass(other)
  }

  require draft.rest(side) is some(was)
    and trial.rest(side) is some(work)
    and (not spec_is_under_way(draft, published, side, now)
      or spec_only_moves_a_later_pause(work, was, now))
  claim every spot: Spot {
    if may_be_reached(spot, draft, published, now) { trial.closure(spot) == draft.closure(spot) }
  }

  prove every spot: Spot {
    if may_be_reached(spot, draft, published, now) { trial.closure(spot) == draft.closure(spot) }
  } by {
    reached_road_keeps_its_times(draft, trial, spot, now)
  }
}

// A pause that's ahead of the crew can't hold up any driveway that they've reached.
proof fn reached_road_keeps_its_times(
  draft: Schedule,
  trial: Schedule,
  spot: Spot,
  now: LocalTime,
) {
  require trial.paving == draft.paving, trial.length == draft.length

  spec (was, work) = (draft.stretch_at(spot), trial.stretch_at(spot))
  claim if was.has_reached(spot.metres, now) { spec_has_begun(was, now) }
  claim if was.has_reached(spot.metres, now)
      and (work == was or spec_only_moves_a_later_pause(work, was, now)) {
    trial.closure(spot) == draft.closure(spot)
  }

  claim if trial.plan.pass(spot.side) == draft.plan.pass(spot.side) { work == was }
  claim if draft.rest(spot.side) is not none {
    work == was or (draft.rest(spot.side) == was and trial.rest(spot.side) == work)
  }
}
