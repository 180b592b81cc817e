// A resident's own address.
import calls
import server/backend { Now, User }
import ../share/clock { LocalTime, Span }
import ../share/knock { News }
import ../share/street { address }
import ./access
import ./door_codes
import ./roles { Role }
import ./state { State }

// `closure` and `note` come from the published plan.
pub data Home {
  door_id: Text,
  address: Text,
  closure: Span?,
  note: Text,
  news: News?,
  now: LocalTime,
}

// This is none until they've entered their door's code.
export query mine(user: User, db: State, now: Now) -> Home? {
  claim if succeeds and db.is_valid() and result is some(shown) {
    db.homes.row(user.id) == shown.door_id and db.is_true_closure(shown.door_id, shown.closure)
  }

  // Every resident who has a door is shown it.
  claim if succeeds and db.is_valid() and user.role == Role.resident.rank() {
    if db.homes.row(user.id) is some(id) and db.doors.row(id) is not none { result is not none }
  }

  door_id = try access.home(db, user)
  door = try db.doors.get(door_id)
  street = try db.streets.get(door.street_id)
  Home {
    door_id,
    address: address(door.number, street.name),
    closure: db.closure_at(door_id),
    note: db.published.get(door.street_id)?.note else "",
    news: db.news_for(door_id),
    now: street.local_time(now),
  }
}

export mutation open(user: User, edit db: State, code: Text) {
  access.check_resident(user)
  (door_id, _) = db.codes.find(it => it.lookup, door_codes.lookup_key(code))
    else fail calls.invalid(
      "That code doesn't match a door. Check it against your letter.",
      field: "code",
    )

  db.homes.put(user.id, door_id)
}

export mutation leave(user: User, edit db: State) { db.homes.remove(user.id) }
