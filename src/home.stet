// A resident's own address.
import calls
import server/backend { Now, User }
import ../share/clock { LocalTime, Span }
import ../share/knock { News }
import ../share/street { address }
import ./access
import ./roles { Role }
import ./state { Door, State }

// A driveway is `held_up` if work has stopped short of it, and there's no new plan yet.
pub type Stage = to_come | held_up | paved

// `closure` and `note` come from the published plan.
pub data Home {
  door_id: Text,
  address: Text,
  closure: Span?,
  stage: Stage,
  note: Text,
  news: News?,
  now: LocalTime,
}

// This is none until they've entered their door's code.
export query mine(user: User, db: State, now: Now) -> Home? {
  claim if succeeds and db.is_valid() and result is some(shown) {
    db.homes.row(user.id) == shown.door_id and db.is_true_closure(shown.door_id, shown.closure)
  }

  claim if succeeds and result is some(shown) { shown.news == db.news_for(shown.door_id) }
  claim if succeeds and result is some(shown) {
    (shown.stage is :paved) == db.is_paved(shown.door_id)
  }

  // Every resident who has a door is shown it.
  claim if succeeds and db.is_valid() and user.role == Role.resident.rank() {
    if db.homes.row(user.id) is some(id) and db.doors.row(id) is not none { result is not none }
  }

  door_id = try access.home(db, user)
  door = try db.doors.get(door_id)
  street = try db.streets.get(door.street_id)
  Home {
    door_id,
    address: address(door.number, street.name),
    closure: db.closure_at(door_id),
    stage: stage_of(db, door_id, door),
    note: db.published.get(door.street_id)?.note else "",
    news: db.news_for(door_id),
    now: street.local_time(now),
  }
}

fn stage_of(db: State, door_id: Str, door: Door) -> Stage {
  if db.is_paved(door_id) { return :paved }
  if db.stops_on(door.street_id).along(door.spot.side) is none { :to_come } else { :held_up }
}

export mutation open(user: User, edit db: State, code: Text) {
  // A door's code lets any resident in, and nothing else does.
  claim succeeds == (user.role <= Role.resident.rank() and any id: Text { db.is_code_of(id, code) })
  claim if succeeds {
    db.homes.row(user.id) is some(door_id) and db.is_code_of(door_id, code)
  }

  access.check_resident(user)
  db.join_household(user.id, code)
}

export mutation leave(user: User, edit db: State) { db.leave_household(user.id) }
