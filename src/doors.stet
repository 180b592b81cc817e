// A coordinator's list of the doors along a street.
import calls { Edit, Seen }
import unicode
import server/backend { Staff, Tx, User }
import server/private_rows { Private }
import ../share/clock { Span }
import ../share/street { DoorDetails, max_doors }
import ./access
import ./account
import ./door_codes
import ./knocks
import ./mail_settings
import ./promises
import ./state { Door, Request, State }
import ./survey

// `people` has the names of those who have used the code.
pub data ListedDoor {
  key id: Text,
  details: DoorDetails,
  closure: Span?,
  code: Text,
  people: List<Text>,
}

fn listed(db: State, staff: Staff, id: Str, door: Door) -> ListedDoor {
  code = db.codes.get(id) else panic("every door has a code")
  ListedDoor {
    id,
    details: door.details(),
    closure: db.closure_at(id),
    code: access.unseal(db, User.of_staff(staff), code) else panic("staff are coordinators"),
    people: db.household(id).map(user_id => account.name_of(db, user_id)),
  }
}

export query list(staff: Staff, db: State, street_id: Text) -> List<ListedDoor> {
  // The letters are printed from this.
  claim if succeeds and db.is_valid() {
    every shown in result { db.is_true_closure(shown.id, shown.closure) }
  }

  // A letter with a neighbour's code would open the neighbour's requests.
  claim if succeeds {
    every shown in result {
      db.doors.row(shown.id)
          == Door { street_id, number: shown.details.number, spot: shown.details.spot }
        and state.inside(db.codes.row(shown.id)) == shown.code
    }
  }

  // Every door gets one.
  claim if succeeds {
    every id: Text {
      if db.doors.row(id)?.street_id == street_id {
        any shown in result { shown.id == id }
      }
    }
  }

  db.doors_along(street_id).map(((id, door)) => listed(db, staff, id, door))
}

// Where the letters tell people to go.
export query site_url(_: Staff) -> Text {
  url = mail_settings.site_url() catch _ {
    fail calls.invalid("Letters need this site's address. Ask whoever runs it to set SITE_URL.")
  }

  "{url}"
}

export mutation add(_: Staff, edit db: State, edit tx: Tx, street_id: Text, lines: Text) {
  claim if succeeds { only_adds_doors(old db, db, street_id) }

  for details in survey.read_doors(lines) { add_door(edit db, edit tx, street_id, details) }
}

// The doors that were there before stay where they are, and each new one is on this street.
spec fn only_adds_doors(before: State, after: State, street_id: Str) -> Bool {
  every id: Text {
    (identical(after.doors.row(id), before.doors.row(id))
        and identical(after.codes.row(id), before.codes.row(id)))
      or (before.doors.row(id) is none
        and before.codes.row(id) is none
        and after.codes.row(id)?.owner == state.office
        and after.doors.row(id) is some(door)
        and door.street_id == street_id
        and after.streets.row(street_id) is some(road)
        and door.spot.metres <= road.length)
  }
}

fn add_door(edit db: State, edit tx: Tx, street_id: Str, details: DoorDetails) {
  claim if succeeds { only_adds_doors(old db, db, street_id) }

  if db.doors.count_by(it => it.street, street_id) >= max_doors {
    fail calls.invalid("A street can have up to {max_doors} doors.")
  }

  (id, door) = (tx.new_id(), Door { street_id, number: details.number, spot: details.spot })
  check_fits(db, id, door)
  db.doors.insert(id, door)
  db.codes.insert(id, new_code(edit tx))
}

fn new_code(edit tx: Tx) -> Private<Text> {
  Private(state.office, door_codes.from_secret(tx.new_id()))
}

fn check_fits(db: State, id: Str, door: Door) {
  length = db.street(door.street_id).length
  if door.spot.metres > length {
    fail calls.invalid("Door {door.number} is beyond the street's end, which is at {length} m.")
  }

  name = unicode.name_key(door.number)
  for row in db.doors.all_with_key(it => it.street, door.street_id) {
    if row.key() != id and unicode.name_key(row.value().number) == name {
      fail calls.invalid("This street already has a door {door.number}.")
    }
  }
}

export mutation correct(
  _: Staff,
  edit db: State,
  edit tx: Tx,
  id: Text,
  change: Edit<DoorDetails>,
) -> DoorDetails {
  saved = db.door(id)
  details = change.over(saved.details())
  door = Door { ..saved, number: details.number, spot: details.spot }
  check_fits(db, id, door)
  was = db.closure_at(id)
  db.doors.put(id, door)
  promises.check_kept(db, db.requests_from(id))
  knocks.note_change(edit db, edit tx, id, was)
  details
}

// For a letter that has gone astray, so whoever enters the new code has the same requests.
export mutation change_code(staff: Staff, edit db: State, edit tx: Tx, seen: Seen<ListedDoor>) {
  id = seen.value.id
  seen.check_unchanged(listed(db, staff, id, db.door(id)))
  shut_out_household(edit db, id)
  db.codes.put(id, new_code(edit tx))
}

export mutation new_occupants(staff: Staff, edit db: State, edit tx: Tx, seen: Seen<ListedDoor>) {
  // All that was ever asked at this door is out of their reach.
  claim if succeeds {
    every id: Text {
      if db.requests.row(id) is some(asked) and asked.door_id == seen.value.id {
        asked.has_moved_out
      }
    }
  }

  claim if succeeds {
    every user_id: Text { db.homes.row(user_id) != seen.value.id }
  }

  // No other door's requests are touched.
  claim if succeeds {
    every id: Text {
      (old db).requests.row(id)?.door_id == seen.value.id or state.is_untouched(old db, db, id)
    }
  }

  change_code(staff, edit db, edit tx, seen)
  check_none_upcoming(db, seen.value.id, tx.now)
  leave_requests_to_office(edit db, staff, seen.value.id)
}

// Nobody would be left to read its answer, or to cancel it.
fn check_none_upcoming(db: State, door_id: Str, moment: Moment) {
  door = db.door(door_id)
  now = db.street(door.street_id).local_time(moment)
  upcoming = db.requests_from(door_id).filter(it => it.is_upcoming(now))
  earliest = upcoming.min_by(it => (it.window.day, it.window.from)) else return
  when = earliest.window.day_and_hours()
  fail calls.invalid(
    "Door {door.number} still has a request for {when}. Withdraw any promise, and close it first."
  )
}

fn leave_requests_to_office(edit db: State, staff: Staff, door_id: Str) {
  claim if succeeds {
    every id: Text {
      if (old db).requests.row(id) is some(asked)
          and asked.door_id == door_id
          and not asked.has_moved_out {
        is_left_to_office(old db, db, id)
      } else {
        state.is_untouched(old db, db, id)
      }
    }
  }

  ids = db.requests.all_with_key(it => it.household, door_id).keys()
  for done, id in ids {
    invariant every other: Text {
      if ids[..done].has(other) {
        is_left_to_office(old db, db, other)
      } else {
        state.is_untouched(old db, db, other)
      }
    }

    (saved, reasons) = access.request(db, User.of_staff(staff), id)
    db.requests.put(id, Request { ..saved, has_moved_out: true })
    db.reasons.put(id, Private(state.office, reasons))
  }
}

spec fn is_left_to_office(before: State, after: State, id: Str) -> Bool {
  before.requests.row(id) is some(asked)
    and after.requests.row(id) == Request { ..asked, has_moved_out: true }
    and after.reasons.row(id)?.owner == state.office
    and identical(state.inside(after.reasons.row(id)), state.inside(before.reasons.row(id)))
}

export mutation remove(staff: Staff, edit db: State, seen: Seen<ListedDoor>) {
  id = seen.value.id
  door = db.doors.get(id) else return
  seen.check_unchanged(listed(db, staff, id, door))
  if not db.requests_from(id).is_empty() {
    fail calls.invalid("Door {door.number} has made requests, so it has to stay.")
  }

  shut_out_household(edit db, id)
  db.codes.remove(id)
  db.unlist_door(id)
  db.doors.remove(id)
}

fn shut_out_household(edit db: State, door_id: Str) {
  claim every id: Text {
    db.homes.row(id)
      == if (old db).homes.row(id) == door_id { none } else { (old db).homes.row(id) }
  }

  user_ids = db.household(door_id)
  for done, user_id in user_ids {
    invariant every id: Text {
      db.homes.row(id) == if user_ids[..done].has(id) { none } else { (old db).homes.row(id) }
    }

    db.leave_household(user_id)
  }
}
