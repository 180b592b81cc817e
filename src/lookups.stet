// The ways in which rows are found. These don't ask who wants them, which is access.stet's job.
part of state

pub fn State.street(self, id: Str) -> Street {
  @streets.get(id) else fail calls.not_found("There's no such street.")
}

pub fn State.draft(self, street_id: Str) -> Plan {
  @drafts.get(street_id) else fail calls.not_found("There's no such street.")
}

pub fn State.door(self, id: Str) -> Door {
  @doors.get(id) else fail calls.not_found("That door has been removed.")
}

// A street's doors and their ids, in the order of a walk up the odd side and back down the even.
pub fn State.doors_along(self, street_id: Str) -> List<(Text, Door)> {
  claim every (id, door) in result { @doors.row(id) == door and door.street_id == street_id }
  claim every id: Text {
    if @doors.row(id) is some(door) and door.street_id == street_id { result.has((id, door)) }
  }

  @doors.all_with_key(it => it.street, street_id).to_list().sorted_by(((_, door)) => {
    if door.spot.side is :odd { (0, Int(door.spot.metres)) } else { (1, -door.spot.metres) }
  })
}

// The ids of the people who have used a door's code.
pub fn State.household(self, door_id: Str) -> List<Text> {
  claim if result.first() is some(user_id) { @homes.row(user_id) == door_id }

  @homes.all_with_key(it => it.door, door_id).keys()
}

// When the published plan closes this driveway. It's none until there is one.
pub fn State.closure_at(self, door_id: Str) -> Span? {
  // The rules and the code both call this, so only this claim would notice a mistake in it.
  claim if @doors.row(door_id) is some(it)
      and @streets.row(it.street_id) is some(road)
      and @published.row(it.street_id) is some(edition) {
    result == edition.schedule(road.length).closure(it.spot)
  } else {
    result is none
  }

  claim if @is_valid() { @is_true_closure(door_id, result) }

  door = try @doors.get(door_id)
  edition = try @published.get(door.street_id)
  edition.schedule((try @streets.get(door.street_id)).length).closure(door.spot)
}

pub fn State.stops_on(self, street_id: Str) -> Stops { @stops.get(street_id) else Stops {} }

// All that's recorded as paved on a street, including by stops that can still be undone.
pub fn State.paving_on(self, street_id: Str) -> Paving {
  edition = @published.get(street_id) else return Paving {}
  edition.paving.after(edition.plan, @stops_on(street_id))
}

pub fn State.is_paved(self, door_id: Str) -> Bool {
  @doors.get(door_id) is some(door) and @paving_on(door.street_id).has(door.spot)
}

pub fn State.news_for(self, door_id: Str) -> News? {
  claim if @knocks.row(door_id) is some(listed) and @closure_at(door_id) is some(now) {
    result == News { door_id, was: listed.was, now, outcome: listed.outcome }
  } else {
    result is none
  }

  saved = try @knocks.get(door_id)
  News { door_id, was: saved.was, now: try @closure_at(door_id), outcome: saved.outcome }
}

pub fn State.requests_on(self, street_id: Str) -> List<Request> {
  @requests.all_with_key(it => it.street, street_id).values()
}

pub fn State.requests_from(self, door_id: Str) -> List<Request> {
  @requests.all_with_key(it => it.door, door_id).values()
}

// The requests of whoever lives at a door now.
pub fn State.household_requests(self, door_id: Str) -> List<Request> {
  claim result.is_empty() or any id: Text {
    @requests.row(id) is some(asked) and asked.door_id == door_id and not asked.has_moved_out
  }

  claim every asked in result {
    asked.door_id == door_id
      and not asked.has_moved_out
      and any id: Text { @requests.row(id) == asked }
  }

  claim every id: Text {
    if @requests.row(id) is some(asked) and asked.door_id == door_id and not asked.has_moved_out {
      result.has(asked)
    }
  }

  @requests.all_with_key(it => it.household, door_id).values()
}

// Whether this request is a promise that the published plan breaks.
pub fn State.breaks(self, asked: Request) -> Bool {
  asked.status is :promised
    and @published.get(asked.street_id) is some(edition)
    and @streets.get(asked.street_id) is some(road)
    and @doors.get(asked.door_id) is some(door)
    and edition.schedule(road.length).blocks(door.spot, asked.window)
}
