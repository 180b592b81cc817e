// What a household asks for, and what becomes of it.
import time { Date, TimeOfDay }

pub table Purpose | title: Str {
  delivery        | "A delivery"
  carer           | "A carer's visit"
  appointment     | "An appointment"
  commute         | "Work or school"
  other           | "Something else"
}

pub type Remark = Text where it.char_count() <= 500, "Keep it to 500 characters."

pub data Ask { day: Date, from: TimeOfDay, until: TimeOfDay, purpose: Purpose, details: Remark }

pub table Status | title: Str {
  waiting        | "Waiting for an answer"
  canceled       | "Canceled"
}
