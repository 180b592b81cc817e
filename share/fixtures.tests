// The days, the times and the plan that tests are written with, both here and in src/.
import time { Date, TimeOfDay }
import ./clock { Span, minute_of }
import ./plan { Pass, Plan }

// Scenes start on Monday 1 March 2027, just after 09:00 UTC.
pub fn march(day: Int) -> Date { Date.of(2027, 3, day) else panic("no such day") }

// These are days of that March.
pub const monday_1 = 1
pub const tuesday_2 = 2
pub const wednesday_3 = 3
pub const thursday_4 = 4
pub const monday_8 = 8
pub const tuesday_9 = 9
pub const friday_12 = 12

pub fn at(text: Str) -> TimeOfDay { TimeOfDay.parse(text) else panic("no such time") }

pub fn span(day: Int, from: Str, until: Str) -> Span {
  Span { day: march(day), from: minute_of(at(from)), until: minute_of(at(until)) }
}

// On 300 metres, the odd side goes up from 08:00 to 11:00, and the even side down from 12:00 to
// 15:00. Each driveway is closed for two and a half hours.
pub fn wednesday_plan() -> Plan {
  Plan {
    odd: Pass { day: march(3), start: 8 * 60 },
    even: Pass { day: march(3), start: 12 * 60, direction: :down },
  }
}
