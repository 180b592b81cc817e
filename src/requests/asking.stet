// Asking for access on one day. A coordinator may ask for a household too, as when someone phones.
part of requests

export mutation ask(user: User, edit db: State, edit tx: Tx, door_id: Text, wanted: Ask) -> Text {
  claim if succeeds {
    state.is_explained(db.requests.row(result), db.reasons.row(result))
  }

  // The rules can't see a call, so only this says that what's saved is what was asked for.
  claim if succeeds {
    db.requests.row(result) is some(saved)
      and saved.door_id == door_id
      and is_for(saved.window, wanted, wanted.day)
  }

  street_id = access.door(db, user, door_id).street_id
  now = db.street(street_id).local_time(tx.now)
  window = window_of(wanted, now)
  check_room(db, user, door_id, now, 1)
  asked = Request { street_id, door_id, window, status: :waiting }
  save(edit db.requests, edit db.reasons, edit tx, asked, wanted)
}

spec fn is_for(window: Span, wanted: Ask, day: Date) -> Bool {
  window.day == day
    and window.from == wanted.from.hour * 60 + wanted.from.minute
    and window.until == wanted.until.hour * 60 + wanted.until.minute
}

fn window_of(wanted: Ask, now: LocalTime) -> Span {
  claim if succeeds { clock.is_read_rightly(result.day, now.day) }
  claim if succeeds { is_for(result, wanted, wanted.day) }

  (from, until) = (minute_of(wanted.from), minute_of(wanted.until))
  if until <= from {
    fail calls.invalid("The end has to be after the start.", field: "until")
  }

  window = Span { day: wanted.day, from, until }
  if window.is_over(now) {
    fail calls.invalid("That time has already passed.", field: "day")
  }

  check_within_a_year(wanted.day, now, "day")
  window
}

fn check_within_a_year(day: Date, now: LocalTime, field: Str) {
  if clock.is_a_year_away(day, now.day) {
    fail calls.invalid("That's a year or more away.", field: field)
  }
}
