import ./clock { march }
import ./schedule { Schedule }

// On 300 metres, the odd side goes up from 08:00 to 11:00, and the even side down from 12:00 to
// 15:00. Each driveway is closed for two and a half hours.
pub fn wednesday() -> Plan {
  Plan {
    odd: Pass { day: march(3), start: 8 * 60 },
    even: Pass { day: march(3), start: 12 * 60, direction: :down },
  }
}

test "a first draft can be carried out, however long the street" (length: Length) {
  plan = first_draft(march(3), length)
  expect Schedule { length, plan }.flaw() is none
    and plan.odd.day == march(8)
    and plan.even.day == march(9)
}
