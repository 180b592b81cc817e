// What a household and the coordinators are shown of a request.
part of requests

// A request with its reasons, as its household and the coordinators see it.
pub data FullRequest {
  key id: Text,
  door: DoorDetails,
  window: Span,
  status: Status,
  purpose: Purpose,
  details: Text,
  replies: List<Reply>,
  has_moved_out: Bool,
}

// Whether this is a saved request, with its reasons and all of its answers as they were written.
pub spec fn is_as_saved(db: State, shown: FullRequest) -> Bool {
  db.requests.row(shown.id) is some(saved)
    and state.inside(db.reasons.row(shown.id)) is some(reasons)
    and shown.window == saved.window
    and shown.status == saved.status
    and shown.has_moved_out == saved.has_moved_out
    and shown.purpose == reasons.purpose
    and shown.details == reasons.details
    and shown.replies == reasons.replies
}

pub spec fn is_own(db: State, user: User, id: Str) -> Bool {
  user.role <= Role.resident.rank()
    and db.requests.row(id) is some(saved)
    and db.homes.row(user.id) == saved.door_id
    and not saved.has_moved_out
}

pub fn in_full(db: State, user: User, id: Str) -> FullRequest {
  claim if succeeds { result.id == id and is_as_saved(db, result) }
  claim if db.is_valid() and is_own(db, user, id) { succeeds }

  (saved, reasons) = access.request(db, user, id)
  FullRequest {
    id,
    door: db.door(saved.door_id).details(),
    window: saved.window,
    status: saved.status,
    purpose: reasons.purpose,
    details: reasons.details,
    replies: reasons.replies,
    has_moved_out: saved.has_moved_out,
  }
}

fn earliest_first(db: State, user: User, ids: [Text]) -> List<FullRequest> {
  claim if db.is_valid() and every id in ids { is_own(db, user, id) } { succeeds }
  claim if succeeds {
    every shown in result { ids.has(shown.id) and is_as_saved(db, shown) }
  }

  claim if succeeds {
    every id in ids {
      any shown in result { shown.id == id }
    }
  }

  ids.map(id => in_full(db, user, id)).sorted_by(it => (it.window.day, it.window.from))
}

export query mine(user: User, db: State) -> List<FullRequest> {
  // A household can always read all of its requests and their answers, and nobody else's.
  claim if db.is_valid() { succeeds }
  claim if succeeds {
    every shown in result { is_own(db, user, shown.id) and is_as_saved(db, shown) }
  }

  claim if succeeds {
    every id: Text {
      if is_own(db, user, id) {
        any shown in result { shown.id == id }
      }
    }
  }

  door_id = access.home(db, user) else return []
  earliest_first(db, user, db.requests.all_with_key(it => it.household, door_id).keys())
}

export query on_street(staff: Staff, db: State, street_id: Text) -> List<FullRequest> {
  ids = db.requests.all_with_key(it => it.street, street_id).keys()
  earliest_first(db, User.of_staff(staff), ids)
}
