// What's true of all the saved rows, at all times. rules.stet proves that every change and every
// start keeps it so, and the claims about what people are shown rest on it.
part of state

pub spec fn State.is_valid(self) -> Bool {
  @keeps_promises() and @is_laid_out() and @explains_requests()
}

pub proof fn a_new_server_is_valid() { claim State {}.is_valid() }

// What a household relies on: its driveway is open for every minute that it has been promised. The
// plan is found by the door's street, as it is when the household is shown its closure.
spec fn State.keeps_promises(self) -> Bool {
  every id: Text {
    if @requests.row(id) is some(asked) {
      @doors.row(asked.door_id) is some(door)
        and door.street_id == asked.street_id
        and @streets.row(door.street_id) is some(road)
        and if asked.status is :promised and @published.row(door.street_id) is some(edition) {
          are_apart(asked.window, edition.schedule(road.length).closure(door.spot))
        }
    }
  }
}

spec fn are_apart(promised: Span, closed: Span) -> Bool {
  promised.day != closed.day or promised.until <= closed.from or closed.until <= promised.from
}

// Every door and every published plan fits its street, which is when a closure is worked out right.
spec fn State.is_laid_out(self) -> Bool {
  has_doors_in_place = every id: Text {
    if @doors.row(id) is some(door) {
      @streets.row(door.street_id) is some(road) and door.spot.metres <= road.length
    }
  }

  has_doors_in_place and @has_plans_in_place()
}

spec fn State.has_plans_in_place(self) -> Bool {
  every id: Text {
    if @published.row(id) is some(edition) {
      @streets.row(id) is some(road) and edition.schedule(road.length).is_feasible()
    }
  }
}

// Every request has reasons that its own household can open until it moves out, and no other can.
spec fn State.explains_requests(self) -> Bool {
  every id: Text { is_explained(@requests.row(id), @reasons.row(id)) }
}

// A request's status is what its last answer says, until it's canceled.
pub spec fn is_explained(request: Request?, row: Private<Reasons>?) -> Bool {
  asked = request else return row is none
  reasons = inside(row) else return false
  if row?.owner != (if asked.has_moved_out { office } else { asked.door_id }) { return false }
  last_answer = reasons.replies.last()?.answer
  match asked.status {
    :waiting => last_answer is none
    :promised => last_answer == :promise
    :parking => last_answer == :offer_parking
    :withdrawn => last_answer == :withdraw
    :canceled => true
  }
}

// Whether a change left a request and its reasons alone.
pub spec fn is_untouched(before: State, after: State, id: Str) -> Bool {
  identical(after.requests.row(id), before.requests.row(id))
    and identical(after.reasons.row(id), before.reasons.row(id))
}

// What a private row holds. Only a proof can call this.
pub spec fn inside<T: Copy>(row: Private<T>?) -> T? {
  stored = try row
  stored.read(private_rows.read_as(stored.owner))
}

// Whether `shown` is what anyone should be told of this driveway: the time from tack coat to cool
// asphalt under its street's published plan, or nothing if there's no such plan.
pub spec fn State.is_true_closure(self, door_id: Str, shown: Span?) -> Bool {
  if @doors.row(door_id) is some(door) and @published.row(door.street_id) is some(edition) {
    @streets.row(door.street_id) is some(road)
      and shown is some(closed)
      and edition.schedule(road.length).paves_during(door.spot, closed)
  } else {
    shown is none
  }
}
