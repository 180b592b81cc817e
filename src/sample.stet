// A made-up street to try the app on.
import time { Date, TimeOfDay }
import server/backend { Staff, Tx }
import server/private_rows { Private }
import ../share/clock { Minute, Span, minute_of }
import ../share/plan { Pass, Plan }
import ../share/request { Answer, Purpose, Remark, Reply, Status }
import ./doors
import ./plans
import ./state { Reasons, Request, State }
import ./streets

// Each is asked for on the day of the paving, or the day after, which is `later` 1.
table Need   | door: Str | later: Int | from: Str | until: Str | purpose: Purpose | details: Remark {
  school_run | "3"       | 0          | "07:15"   | "07:45"    | :commute         | "Early shift at the bakery."
  dialysis   | "19"      | 0          | "07:30"   | "08:30"    | :appointment     | "Hospital transport for dialysis."
  boiler     | "11"      | 0          | "09:00"   | "11:00"    | :other           | "The plumber is fitting a new boiler."
  breakfast  | "8"       | 0          | "08:00"   | "09:00"    | :carer           | "Dad's morning carer brings a hoist."
  groceries  | "22"      | 0          | "11:00"   | "12:00"    | :delivery        | "The weekly shop."
  lunch      | "7"       | 0          | "12:00"   | "13:00"    | :carer           | "The district nurse, for Mum's insulin."
  sofa       | "6"       | 0          | "14:00"   | "15:15"    | :delivery        | "A sofa, in a large van."
  school_bus | "16"      | 0          | "16:00"   | "16:30"    | :commute         | "The school bus needs the ramp."
  physio     | "13"      | 1          | "10:00"   | "11:00"    | :appointment     | "A taxi to physiotherapy."
  evening    | "8"       | 1          | "18:00"   | "19:00"    | :carer           | "Dad's evening carer."
}

table answer_to(need: Need) -> (Answer, Remark)? {
  :dialysis or :breakfast or :school_bus or :physio => (:promise, "")
  :boiler => (:offer_parking, "We'll cone off a bay for the van on Chapel Row, at the corner.")
  else    => none
}

export mutation load(staff: Staff, edit db: State, edit tx: Tx, zone: Text) -> Text {
  street_id = streets.add(staff, edit db, edit tx, "Linden Avenue (sample)", 360, zone)
  if db.published.has(street_id) { panic("a new street has no plan") }
  doors.add(staff, edit db, edit tx, street_id, survey())

  day = db.draft(street_id).even.day
  db.drafts.put(street_id, plan_for(day))
  for need in Need.all {
    invariant only_adds_requests(old db, db, street_id)

    add_need(edit db, edit tx, street_id, day, need)
  }

  plans.publish_plan(edit db, edit tx, street_id, plan_for(day), "")

  street_id
}

// Every new request is on this street, so publishing checks each of the promises.
spec fn only_adds_requests(before: State, after: State, street_id: Str) -> Bool {
  every id: Text {
    state.is_untouched(before, after, id)
      or (before.requests.row(id) is none
        and before.reasons.row(id) is none
        and after.requests.row(id) is some(added)
        and added.street_id == street_id
        and not added.has_moved_out
        and added.status is not :withdrawn
        and added.notice is :settled
        and after.doors.row(added.door_id)?.street_id == street_id
        and state.is_explained(added, after.reasons.row(id)))
  }
}

fn survey() -> Text {
  List.filled_by(24, index => "{index + 1}, {12 + index * 29 / 2}").join("\n")
}

fn plan_for(day: Date) -> Plan {
  Plan {
    odd: Pass { day, start: 7 * 60, pause_at: 180 },
    even: Pass { day, start: 11 * 60 + 15, direction: :down, pause_at: 180, pause: 45 },
  }
}

fn add_need(edit db: State, edit tx: Tx, street_id: Str, day: Date, need: Need) {
  claim only_adds_requests(old db, db, street_id)

  (door_id, _) = db.doors
      .all_with_key(it => it.street, street_id)
      .to_list()
      .first_where(((_, door)) => door.number == need.door)
    else panic("the sample has that door")

  var reasons = Reasons { purpose: need.purpose, details: need.details }, status = Status.waiting
  if answer_to(need) is some((answer, text)) {
    reasons.replies.push(Reply { answer, text, day: time.date(tx.now) })
    status = answer.status
  }

  id = tx.new_id()
  db.requests.insert(id, Request { street_id, door_id, window: window_of(need, day), status })
  db.reasons.insert(id, Private(door_id, reasons))
}

fn window_of(need: Need, day: Date) -> Span {
  Span {
    day: day.plus_days(need.later) else day,
    from: minute(need.from),
    until: minute(need.until),
  }
}

fn minute(text: Str) -> Minute {
  minute_of(TimeOfDay.parse(text) else panic("the sample's times are valid"))
}
