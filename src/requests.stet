// Asking for access. A coordinator may ask for a household too, as when someone phones her.
import calls { Seen }
import server/backend { Staff, Tx, User }
import server/private_rows { Private }
import ../share/clock { LocalTime, Span, minute_of }
import ../share/request { Ask, Purpose, Reply, Status }
import ../share/street { DoorDetails }
import ./access
import ./roles { Role }
import ./state { Reasons, Request, State }

const max_upcoming = 20

// That's enough to ask for a full list ten times over, as rain moves the work.
const max_in_all = 200

// A request with its reasons, as its household and the coordinators see it.
pub data FullRequest {
  key id: Text,
  door: DoorDetails,
  window: Span,
  status: Status,
  purpose: Purpose,
  details: Text,
  replies: List<Reply>,
  has_moved_out: Bool,
}

// Whether this is a saved request, with its reasons and all of its answers as they were written.
spec fn is_as_saved(db: State, shown: FullRequest) -> Bool {
  db.requests.row(shown.id) is some(saved)
    and state.inside(db.reasons.row(shown.id)) is some(reasons)
    and shown.window == saved.window
    and shown.status == saved.status
    and shown.has_moved_out == saved.has_moved_out
    and shown.purpose == reasons.purpose
    and shown.details == reasons.details
    and shown.replies == reasons.replies
}

pub spec fn is_own(db: State, user: User, id: Str) -> Bool {
  user.role <= Role.resident.rank()
    and db.requests.row(id) is some(saved)
    and db.homes.row(user.id) == saved.door_id
    and not saved.has_moved_out
}

pub fn in_full(db: State, user: User, id: Str) -> FullRequest {
  claim if succeeds { result.id == id and is_as_saved(db, result) }
  claim if db.is_valid() and is_own(db, user, id) { succeeds }

  (saved, reasons) = access.request(db, user, id)
  FullRequest {
    id,
    door: db.door(saved.door_id).details(),
    window: saved.window,
    status: saved.status,
    purpose: reasons.purpose,
    details: reasons.details,
    replies: reasons.replies,
    has_moved_out: saved.has_moved_out,
  }
}

fn earliest_first(db: State, user: User, ids: [Text]) -> List<FullRequest> {
  claim if db.is_valid() and every id in ids { is_own(db, user, id) } { succeeds }
  claim if succeeds {
    every shown in result { ids.has(shown.id) and is_as_saved(db, shown) }
  }

  claim if succeeds {
    every id in ids {
      any shown in result { shown.id == id }
    }
  }

  ids.map(id => in_full(db, user, id)).sorted_by(it => (it.window.day, it.window.from))
}

export query mine(user: User, db: State) -> List<FullRequest> {
  // A household can always read all of its requests and their answers, and nobody else's.
  claim if db.is_valid() { succeeds }
  claim if succeeds {
    every shown in result { is_own(db, user, shown.id) and is_as_saved(db, shown) }
  }

  claim if succeeds {
    every id: Text {
      if is_own(db, user, id) {
        any shown in result { shown.id == id }
      }
    }
  }

  door_id = access.home(db, user) else return []
  earliest_first(db, user, db.requests.all_with_key(it => it.household, door_id).keys())
}

export query on_street(staff: Staff, db: State, street_id: Text) -> List<FullRequest> {
  ids = db.requests.all_with_key(it => it.street, street_id).keys()
  earliest_first(db, User.of_staff(staff), ids)
}

export mutation ask(user: User, edit db: State, edit tx: Tx, door_id: Text, wanted: Ask) -> Text {
  claim if succeeds {
    state.is_explained(db.requests.row(result), db.reasons.row(result))
  }

  // The rules can't see a call, so only this says that what's saved is what was asked for.
  claim if succeeds {
    db.requests.row(result) is some(saved)
      and saved.door_id == door_id
      and saved.window.day == wanted.day
      and saved.window.from == wanted.from.hour * 60 + wanted.from.minute
      and saved.window.until == wanted.until.hour * 60 + wanted.until.minute
  }

  street_id = access.door(db, user, door_id).street_id
  now = db.street(street_id).local_time(tx.now)
  window = window_of(wanted, now)
  check_room(db, user, door_id, now)

  id = tx.new_id()
  db.requests.insert(id, Request { street_id, door_id, window, status: :waiting })
  db.reasons.insert(id, Private(door_id, Reasons {
    purpose: wanted.purpose,
    details: wanted.details,
  }))

  id
}

fn check_room(db: State, user: User, door_id: Str, now: LocalTime) {
  // A coordinator can go on, so whoever finds a stray letter can't leave its household unheard.
  if db.requests.count_by(it => it.household, door_id) >= max_in_all
      and not access.is_coordinator(user.role) {
    fail calls.invalid(
      "This address has made {max_in_all} requests. The coordinator can take down any more."
    )
  }

  if db.household_requests(door_id).count(it => it.is_upcoming(now)) >= max_upcoming {
    fail calls.invalid("A household can have {max_upcoming} requests at once. Cancel one first.")
  }
}

fn window_of(wanted: Ask, now: LocalTime) -> Span {
  claim if succeeds { clock.is_read_rightly(result.day, now.day) }

  (from, until) = (minute_of(wanted.from), minute_of(wanted.until))
  if until <= from {
    fail calls.invalid("The end has to be after the start.", field: "until")
  }

  window = Span { day: wanted.day, from, until }
  if window.is_over(now) {
    fail calls.invalid("That time has already passed.", field: "day")
  }

  if clock.is_a_year_away(wanted.day, now.day) {
    fail calls.invalid("That's a year or more away.", field: "day")
  }

  window
}

export mutation cancel(user: User, edit db: State, seen: Seen<FullRequest>) {
  id = seen.value.id
  saved = access.own_request(db, user, id)
  seen.check_unchanged(in_full(db, user, id))
  db.requests.put(id, Request { ..saved, status: :canceled, notice: :settled })
}
