import ./clock { march, span }

// On 300 metres, the odd side goes up from 08:00 to 11:00, and the even side down from 12:00 to
// 15:00. Each driveway is closed for two and a half hours.
pub fn wednesday() -> Plan {
  Plan {
    odd: Pass { day: march(3), start: 8 * 60 },
    even: Pass { day: march(3), start: 12 * 60, direction: :down },
  }
}

fn closure_at(plan: Plan, side: Side, metres: Metres) -> Span {
  plan.closure(300, Spot { side, metres })
}

test "the closure moves along each side in its own direction" {
  expect closure_at(wednesday(), :odd, 50) == span(3, "08:30", "11:00")
  expect closure_at(wednesday(), :odd, 250) == span(3, "10:30", "13:00")
  expect closure_at(wednesday(), :even, 100) == span(3, "14:00", "16:30")
}

test "a closure is rounded outward, even for part of a minute" {
  // The tack coat reaches 9 metres at 08:05:24.
  expect closure_at(wednesday(), :odd, 9) == span(3, "08:05", "10:40")
}

test "a pause delays only the driveways beyond it" {
  var plan = wednesday()
  plan.even = Pass { ..plan.even, pause_at: 200, pause: 45 }
  expect closure_at(plan, :even, 250) == span(3, "12:30", "15:00")
  expect closure_at(plan, :even, 200) == span(3, "13:00", "15:30")
  expect closure_at(plan, :even, 100) == span(3, "14:45", "17:15")
}

test "the crew can start a side as it finishes the other, and no sooner" {
  var plan = wednesday()
  plan.even.start = 11 * 60
  expect plan.flaw(300) is none
  plan.even.start -= 5
  expect plan.flaw(300) == "The crew would be on both sides at once."
  plan.even.day = march(4)
  expect plan.flaw(300) is none
}

test "a side has to reopen by midnight, and pause on the street" {
  var plan = wednesday()
  plan.even = Pass { ..plan.even, start: 18 * 60, cooling: 150 }
  expect plan.flaw(300) is none
  plan.even.cooling = 151
  expect plan.flaw(300) == "The even side would still be closed after midnight."
  (plan.odd.pause_at, plan.odd.pause) = (301, 5)
  expect plan.flaw(300) == "The odd side's pause is beyond the street's end."
}

test "a first draft can be carried out, however long the street" (length: Length) {
  plan = first_draft(march(3), length)
  expect plan.flaw(length) is none and plan.odd.day == march(8) and plan.even.day == march(9)
}

test "rain moves the lost day and what follows it, but not what's done" {
  var two_days = wednesday()
  two_days.even.day = march(4)
  expect two_days.postponed(march(3), march(8))?.days() == [march(8), march(9)]
  expect two_days.postponed(march(4), march(8))?.days() == [march(3), march(8)]
}
