// What a household asks for, and what becomes of it.
import time { Date, TimeOfDay }

pub table Purpose | title: Str {
  delivery        | "A delivery"
  carer           | "A carer's visit"
  appointment     | "An appointment"
  commute         | "Work or school"
  other           | "Something else"
}

pub type Remark = Text where it.char_count() <= 500, "Keep it to 500 characters."

pub data Ask { day: Date, from: TimeOfDay, until: TimeOfDay, purpose: Purpose, details: Remark }

// The same again, on each day from an Ask's own to `last_day`.
pub data Daily { last_day: Date, is_weekdays_only: Bool }

pub const max_days = 14

pub table Status | title: Str {
  waiting        | "Waiting for an answer"
  promised       | "Access promised"
  parking        | "Parking offered"
  withdrawn      | "Promise withdrawn"
  canceled       | "Canceled"
}

// What a coordinator can say to a request, and the status that it then has.
pub table Answer | title: Str         | status: Status {
  promise        | "Promise access"   | :promised
  offer_parking  | "Offer parking"    | :parking
  withdraw       | "Withdraw promise" | :withdrawn
  close          | "Close request"    | :canceled
}

pub table Status.allows(self, answer: Answer) -> Bool {
  :promised              | :withdraw => true
  :promised or :canceled | _         => false
  _                      | :withdraw => false
  _                      | _         => true
}

// An answer as it was given. Any but a promise has to say where to park, or why.
pub data Reply { answer: Answer, text: Remark, day: Date }
  where answer is :promise or not text.is_blank()
