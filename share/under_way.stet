// When a side is under way, so that the crew may be at work on it.
//
// Each test here is written twice: as code, and as the spec function of the same name with `spec_`
// in front. Find a fit's claims use the spec functions, so that a slip in the code can't change
// what's claimed. The claim on each piece of code says that the two agree.
import ./clock { LocalTime }
import ./schedule { Schedule }
import ./street { Side }
import ./stretch { Stretch }

// Whether a side is due, and the draft hasn't put its start off either.
pub fn is_under_way(
  draft: Schedule,
  published: read Schedule?,
  side: Side,
  now: LocalTime,
) -> Bool {
  claim result == spec_is_under_way(draft, published, side, now)

  is_due(draft, published, side, now) and draft.rest(side) is some(work) and has_begun(work, now)
}

// Whether a side's published start has passed, and it has had no stop since that plan.
pub fn is_due(draft: Schedule, published: read Schedule?, side: Side, now: LocalTime) -> Bool {
  claim result == spec_is_due(draft, published, side, now)

  published is some(schedule)
    and schedule.rest(side) is some(work)
    and has_begun(work, now)
    and draft.paving.along(side) == schedule.paving.along(side)
}

// A start in the present minute counts, since the crew may already be laying tack.
fn has_begun(work: Stretch, now: LocalTime) -> Bool {
  claim result == spec_has_begun(work, now)

  (work.pass.day, Int(work.pass.start)) <= (now.day, Int(now.minute))
}

// ## The same tests, for claims

pub spec fn spec_is_under_way(
  draft: Schedule,
  published: Schedule?,
  side: Side,
  now: LocalTime,
) -> Bool {
  spec_is_due(draft, published, side, now)
    and draft.rest(side) is some(work)
    and spec_has_begun(work, now)
}

pub spec fn spec_is_due(draft: Schedule, published: Schedule?, side: Side, now: LocalTime) -> Bool {
  published is some(schedule)
    and schedule.rest(side) is some(work)
    and spec_has_begun(work, now)
    and draft.paving.along(side) == schedule.paving.along(side)
}

pub spec fn spec_has_begun(work: Stretch, now: LocalTime) -> Bool {
  (work.pass.day, Int(work.pass.start)) <= (now.day, Int(now.minute))
}
