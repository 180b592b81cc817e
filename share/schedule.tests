import ./clock { march, span }
import ./plan { wednesday }
import ./street { Metres }

fn on_300_metres(plan: Plan) -> Schedule { Schedule { length: 300, plan } }

fn closure_at(plan: Plan, side: Side, metres: Metres) -> Span {
  on_300_metres(plan).closure(Spot { side, metres })
}

test "the closure moves along each side in its own direction" {
  expect closure_at(wednesday(), :odd, 50) == span(3, "08:30", "11:00")
  expect closure_at(wednesday(), :odd, 250) == span(3, "10:30", "13:00")
  expect closure_at(wednesday(), :even, 100) == span(3, "14:00", "16:30")
}

test "a closure is rounded outward, even for part of a minute" {
  // The tack coat reaches 9 metres at 08:05:24.
  expect closure_at(wednesday(), :odd, 9) == span(3, "08:05", "10:40")
}

test "a pause delays only the driveways beyond it" {
  var plan = wednesday()
  plan.even = Pass { ..plan.even, pause_at: 200, pause: 45 }
  expect closure_at(plan, :even, 250) == span(3, "12:30", "15:00")
  expect closure_at(plan, :even, 200) == span(3, "13:00", "15:30")
  expect closure_at(plan, :even, 100) == span(3, "14:45", "17:15")
}

test "the crew can start a side as it finishes the other, and no sooner" {
  var plan = wednesday()
  plan.even.start = 11 * 60
  expect on_300_metres(plan).flaw() is none
  plan.even.start -= 5
  expect on_300_metres(plan).flaw() == "The crew would be on both sides at once."
  plan.even.day = march(4)
  expect on_300_metres(plan).flaw() is none
}

test "a side has to reopen by midnight, and pause on the street" {
  var plan = wednesday()
  plan.even = Pass { ..plan.even, start: 18 * 60, cooling: 150 }
  expect on_300_metres(plan).flaw() is none
  plan.even.cooling = 151
  expect on_300_metres(plan).flaw() == "The even side would still be closed after midnight."
  (plan.odd.pause_at, plan.odd.pause) = (301, 5)
  expect on_300_metres(plan).flaw() == "The odd side's pause is beyond the street's end."
}
