// What's published, and what can stand in the way.
import json { Json }
import time { Date }
import ./clock
import ./paving { Paving }
import ./plan { Plan }
import ./schedule { Schedule }
import ./street { Length, Side }

pub type Note = Text where it.char_count() <= 300, "Keep it to 300 characters."

// A plan that residents have been told. A street's editions are numbered from 1. `paving`
// has the stops that were made before this one, which are permanent.
pub data Edition { number: Int, plan: Plan, note: Note, paving: Paving = Paving {} }
pub Edition is Json

pub fn Edition.schedule(self, length: Length) -> Schedule {
  Schedule { length, plan: @plan, paving: @paving }
}

// Returns why `draft` can't take the place of `published`, promises aside, or none if it can.
pub fn obstacle(draft: Schedule, published: Schedule?, today: Date) -> Text? {
  claim if result is none { draft.is_feasible() }
  claim if result is none {
    every side: Side {
      draft.rest(side) is none
        or (published is some(earlier) and earlier.rest(side) == draft.rest(side))
        or clock.is_read_rightly(draft.plan.pass(side).day, today)
    }
  }

  if draft.repeats(published) { return "This is the plan that residents already have." }
  for side in Side.all {
    pass = draft.plan.pass(side)
    if not draft.changes(published, side) { continue }
    if pass.day < today { return "The {side.name} side's day has already passed." }
    if clock.is_a_year_away(pass.day, today) {
      return "The {side.name} side's day is a year or more away."
    }
  }

  draft.flaw()
}
