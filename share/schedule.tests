import ./fixtures { march, span, wednesday_plan }

fn on_300_metres(plan: Plan) -> Schedule { Schedule { length: 300, plan } }

fn closure_at(plan: Plan, side: Side, metres: Metres) -> Span {
  on_300_metres(plan).closure(Spot { side, metres })
}

test "the closure moves along each side in its own direction" {
  expect closure_at(wednesday_plan(), :odd, 50) == span(3, "08:30", "11:00")
  expect closure_at(wednesday_plan(), :odd, 250) == span(3, "10:30", "13:00")
  expect closure_at(wednesday_plan(), :even, 100) == span(3, "14:00", "16:30")
}

test "a closure is rounded outward, even for part of a minute" {
  // The tack coat reaches 9 metres at 08:05:24.
  expect closure_at(wednesday_plan(), :odd, 9) == span(3, "08:05", "10:40")
}

test "a pause delays only the driveways beyond it" {
  var plan = wednesday_plan()
  plan.even = Pass { ..plan.even, pause_at: 200, pause: 45 }
  expect closure_at(plan, :even, 250) == span(3, "12:30", "15:00")
  expect closure_at(plan, :even, 200) == span(3, "13:00", "15:30")
  expect closure_at(plan, :even, 100) == span(3, "14:45", "17:15")
}

test "the crew can start a side as it finishes the other, and no sooner" {
  var plan = wednesday_plan()
  plan.even.start = 11 * 60
  expect on_300_metres(plan).flaw() is none
  plan.even.start -= 5
  expect on_300_metres(plan).flaw() == "The crew would be on both sides at once."
  plan.even.day = march(4)
  expect on_300_metres(plan).flaw() is none
}

test "a side has to reopen by midnight, and pause on the street" {
  var plan = wednesday_plan()
  plan.even = Pass { ..plan.even, start: 18 * 60, cooling: 150 }
  expect on_300_metres(plan).flaw() is none
  plan.even.cooling = 151
  expect on_300_metres(plan).flaw() == "The even side would still be closed after midnight."
  (plan.odd.pause_at, plan.odd.pause) = (301, 5)
  expect on_300_metres(plan).flaw() == "The odd side's pause is beyond the street's end."
}

test "rain moves the lost day and what follows it, but not what's done" {
  var two_days = wednesday_plan()
  two_days.even.day = march(4)
  expect days_after_rain(on_300_metres(two_days), 3, 8) == (8, 9)
  expect days_after_rain(on_300_metres(two_days), 4, 8) == (3, 8)
}

fn days_after_rain(draft: Schedule, lost: Int, resume: Int) -> (Int, Int)? {
  draft.postponed(march(lost), march(resume)).map(it => (it.odd.day.day, it.even.day.day))
}

// The odd side stops at `stop`, and its rest is planned as `rest`.
fn resumed(published: Schedule, stop: Metres, rest: Pass) -> Schedule {
  published.replanned(Stops { odd: stop }, Plan { ..published.plan, odd: rest })
}

fn odd_closures(schedule: Schedule, places: [Metres]) -> List<Span> {
  places.map(metres => schedule.closure(Spot { side: :odd, metres }))
}

test "paved road keeps its times up to the stop, and the rest is timed from either of its ends" {
  published = on_300_metres(wednesday_plan())
  upward = resumed(published, 100, Pass { day: march(4), start: 8 * 60 })
  expect odd_closures(upward, [100, 101, 300])
    == [span(3, "09:00", "11:30"), span(4, "08:00", "10:35"), span(4, "10:00", "12:30")]

  downward = resumed(published, 100, Pass { day: march(4), start: 8 * 60, direction: :down })
  again = resumed(downward, 250, Pass { day: march(5), start: 8 * 60, direction: :down })
  expect odd_closures(again, [100, 150, 250])
    == [span(3, "09:00", "11:30"), span(5, "09:00", "11:30"), span(4, "08:30", "11:00")]
  expect again.stretches(:odd).map(it => (it.near_end(), it.end()))
    == [(0, 100), (300, 250), (250, 100)]
}

test "a pause on paved road has no effect, even at the stop" {
  (stop, pause_at) = (each(0, 100), each(0, 100, 101))
  rest = Pass { day: march(4), start: 8 * 60, pause_at, pause: 60 }
  closure = odd_closures(resumed(on_300_metres(wednesday_plan()), stop, rest), [200])[0]
  expect closure.from == 8 * 60 + (200 - stop) * 60 / 100 + if pause_at > stop { 60 } else { 0 }
}

test "the rest starts later than the tack coat reached the stop" {
  // It reaches 100 metres at 09:00, and 101 metres 36 seconds later.
  (published, stop) = (on_300_metres(wednesday_plan()), each(100, 101))
  too_soon = "The rest of the odd side has to start after 09:00 on Wed 3 Mar, when work stopped."
  expect resumed(published, stop, Pass { day: march(3), start: 9 * 60 }).flaw() == too_soon
  expect resumed(published, stop, Pass { day: march(2), start: 12 * 60 }).flaw() == too_soon
  expect resumed(published, stop, Pass { day: march(3), start: 9 * 60 + 1 }).flaw() is none
}

test "the crew are on a paved stretch until its stop, and on the rest only for its length" {
  var draft = resumed(on_300_metres(wednesday_plan()), 100, Pass { day: march(4), start: 8 * 60 })
  for (day, free_from) in [(3, 9 * 60), (4, 10 * 60)] {
    draft.plan.even = Pass { day: march(day), start: free_from }
    expect draft.flaw() is none
    draft.plan.even.start -= 1
    expect draft.flaw() == "The crew would be on both sides at once."
  }
}

test "only the rest has to reopen by midnight" {
  rest = Pass { day: march(4), start: 18 * 60, cooling: 210 }
  expect resumed(on_300_metres(wednesday_plan()), 100, rest).flaw() is none
  expect resumed(on_300_metres(wednesday_plan()), 99, rest).flaw()
    == "The odd side would still be closed after midnight."
}

test "a finished side's settings count for nothing, and rain doesn't move it" {
  published = on_300_metres(wednesday_plan())
  draft = resumed(published, 300, Pass { day: march(3), start: 12 * 60, pause_at: 999, pause: 240 })
  expect draft.rest(:odd) is none and draft.flaw() is none and not draft.changes(published, :odd)
  expect odd_closures(draft, [0, 300]) == odd_closures(published, [0, 300])
  expect days_after_rain(draft, 3, 8) == (3, 8)
}
