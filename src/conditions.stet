// What each of the rules in rules.stet tests, given the State `before` and `after` a change.
part of state

// ## Who may change what

fn leaves_works_alone(before: State, after: State) -> Bool {
  after.streets.all_changes(before.streets, (_, _, _) => false)
    and after.drafts.all_changes(before.drafts, (_, _, _) => false)
    and after.published.all_changes(before.published, (_, _, _) => false)
    and after.doors.all_changes(before.doors, (_, _, _) => false)
    and after.codes.all_changes(before.codes, (_, _, _) => false)
}

// `home` is the id of the household's door.
fn only_asks_or_cancels(before: State, after: State, home: Text?) -> Bool {
  own_requests = after.requests.all_changes(before.requests, (_, was, now) => {
    later = now else return false
    home == later.door_id
      and not later.has_moved_out
      and (later.status == (was?.status else :waiting)
        or (was is not none and later.status is :canceled))
  })

  own_reasons = after.reasons.all_changes(before.reasons, (_, was, now) => {
    was is none and now is some(later) and home == later.owner and replies_in(now).is_empty()
  })

  own_requests and own_reasons
}

// No request is ever removed, and a coordinator is sent them all, so all of a household's count.
fn requests_stay_few(before: State, after: State) -> Bool {
  after.requests.all_new_values(
    before.requests,
    asked => asked.door_id,
    door_id => after.requests.count_by(it => it.household, door_id) <= 200,
  )
}

fn old_codes_lapse(before: State, after: State) -> Bool {
  after.codes.all_changes(
    before.codes,
    (id, was, _) => was is none or after.household(id).is_empty(),
  )
}

fn households_move_out_whole(before: State, after: State) -> Bool {
  after.requests.all_changes(before.requests, (_, was, now) => {
    later = now else return true
    if was?.has_moved_out == true { return later.has_moved_out }
    not later.has_moved_out
      or (after.household(later.door_id).is_empty()
        and after.household_requests(later.door_id).is_empty())
  })
}

// ## Streets, doors and plans

fn streets_stay(before: State, after: State) -> Bool {
  after.streets.all_changes(before.streets, (_, _, now) => now is not none)
    and after.doors.all_changes(before.doors, (_, was, now) => {
      was is none or now is none or was?.street_id == now?.street_id
    })
}

fn doors_are_in_place(before: State, after: State) -> Bool {
  by_placing = after.doors.all_changes(before.doors, (_, _, now) => {
    is_on_its_street(after, now else return true)
  })

  by_placing and after.streets.all_changes(before.streets, (id, was, now) => {
    if was is none or was?.length == now?.length { return true }
    after.doors.all_with_key(it => it.street, id).values().all(it => is_on_its_street(after, it))
  })
}

fn is_on_its_street(db: State, door: Door) -> Bool {
  db.streets.get(door.street_id) is some(road) and door.spot.metres <= road.length
}

fn plans_are_in_place(before: State, after: State) -> Bool {
  after.published.all_changes(before.published, (id, _, now) => {
    now is some(edition)
      and after.streets.get(id) is some(road)
      and edition.schedule(road.length).fits()
  })
}

fn all_plans_fit(db: State) -> Bool {
  claim if result { db.has_plans_in_place() }

  for (id, edition) in db.published.all().to_list() {
    road = db.streets.get(id) else return false
    if not edition.schedule(road.length).fits() { return false }
  }

  true
}

// ## Stops

// The stops also go when a plan is published, and `paving_stays` says what becomes of them.
fn stops_stand_apart(before: State, after: State, is_crew: Bool) -> Bool {
  is_apart = leaves_works_alone(before, after)
    and after.knocks.all_changes(before.knocks, (_, _, _) => false)
  after.stops.all_changes(before.stops, (id, _, _) => {
    is_crew
      and after.published.has(id)
      and (is_apart or after.published.get(id)?.number != before.published.get(id)?.number)
  })
}

fn paving_stays(before: State, after: State) -> Bool {
  after.published.all_changes(before.published, (id, _, now) => {
    now?.paving == before.paving_on(id) and not after.stops.has(id)
  })
}

fn paved_doors_are_left_alone(before: State, after: State) -> Bool {
  after.published.all_changes(before.published, (street_id, _, _) => {
    door_ids = after.doors.all_with_key(it => it.street, street_id).keys()
    door_ids.all(id => is_left_alone_if_paved(before, after, id))
  })
}

// A proof starts from any rows at all, though an invariant keeps every door on its street.
pub fn is_left_alone_if_paved(before: State, after: State, door_id: Str) -> Bool {
  door = before.doors.get(door_id) else return true
  not (before.is_paved(door_id) and is_on_its_street(before, door))
    or (after.is_paved(door_id)
      and after.closure_at(door_id) == before.closure_at(door_id)
      and after.knocks.get(door_id) == before.knocks.get(door_id))
}

// ## Requests and promises

fn requests_stay_as_asked(before: State, after: State) -> Bool {
  after.requests.all_changes(before.requests, (_, was, now) => {
    earlier = was else return true
    now is some(later) and is_same_visit(earlier, later)
  })
}

fn is_same_visit(one: Request, other: Request) -> Bool {
  one.street_id == other.street_id and one.door_id == other.door_id and one.window == other.window
}

fn promises_end_openly(before: State, after: State, home: Text?) -> Bool {
  after.requests.all_changes(before.requests, (id, was, now) => {
    if was?.status != :promised { return true }
    later = now else return false
    match later.status {
      :promised => true
      :canceled => home == later.door_id
      :withdrawn => replies_in(after.reasons.get(id)).last()?.answer == :withdraw
      :waiting | :parking => false
    }
  })
}

fn withdrawals_stay_listed(before: State, after: State, home: Text?, is_coordinator: Bool) -> Bool {
  is_apart = leaves_works_alone(before, after)
    and after.reasons.all_changes(before.reasons, (_, _, _) => false)
  after.requests.all_changes(before.requests, (_, was, now) => {
    later = now else return false
    if later.status is :withdrawn and was?.status != :withdrawn { return later.notice is :to_tell }
    earlier = was?.notice else :settled
    if later.notice == earlier { return true }
    match later.notice {
      :settled => later.status is :promised or (home == later.door_id and not later.has_moved_out)

      // Her tick, or its undoing, can't come as a side effect of an answer or of anything else.
      :to_tell | :ticked_off => earlier is not :settled and is_coordinator and is_apart
    }
  })
}

fn reasons_stay(before: State, after: State) -> Bool {
  after.reasons.all_changes(before.reasons, (_, was, now) => {
    earlier = opened(was) else return true
    later = opened(now) else return false
    (was?.owner == now?.owner or now?.owner == office)
      and later.purpose == earlier.purpose
      and later.details == earlier.details
      and later.replies.starts_with(earlier.replies)
  })
}

// So nobody can end a request in silence, revive a canceled one, or add a word to it.
fn requests_move_by_answers(before: State, after: State, home: Text?) -> Bool {
  after.requests.all_changes(before.requests, (id, _, _) => is_fair_step(before, after, id, home))
    and after.reasons.all_changes(
      before.reasons,
      (id, _, _) => is_fair_step(before, after, id, home),
    )
}

fn is_fair_step(before: State, after: State, id: Str, home: Text?) -> Bool {
  was = before.requests.get(id) else return true
  now = after.requests.get(id) else return false
  (earlier, later) = (replies_in(before.reasons.get(id)), replies_in(after.reasons.get(id)))
  if later.size == earlier.size {
    return now.status == was.status or (now.status is :canceled and home == now.door_id)
  }

  later.size == earlier.size + 1
    and later.last() is some(reply)
    and was.status.allows(reply.answer)
    and now.status == reply.answer.status
}

// A proof starts from any rows at all, so this says that a match is never lost.
fn requests_match_reasons(before: State, after: State) -> Bool {
  after.requests.all_changes(before.requests, (id, _, _) => still_matches(before, after, id))
    and after.reasons.all_changes(before.reasons, (id, _, _) => still_matches(before, after, id))
}

fn still_matches(before: State, after: State, id: Str) -> Bool {
  matches_reasons(after.requests.get(id), after.reasons.get(id))
    or not matches_reasons(before.requests.get(id), before.reasons.get(id))
}

fn matches_reasons(request: Request?, stored: Private<Reasons>?) -> Bool {
  claim result == is_explained(request, stored)

  asked = request else return stored is none
  answered = replies_in(stored).last()?.answer.status else :waiting
  owner = if asked.has_moved_out { office } else { asked.door_id }
  stored?.owner == owner and (asked.status == answered or asked.status is :canceled)
}

fn replies_in(row: Private<Reasons>?) -> List<Reply> { opened(row)?.replies else [] }

// A claim in main.stet keeps anything but the rules from calling this.
fn opened(row: Private<Reasons>?) -> Reasons? {
  claim identical(result, inside(row))

  stored = try row
  stored.read(private_rows.read_as(stored.owner))
}

fn new_promises_fit(before: State, after: State) -> Bool {
  after.requests.all_changes(before.requests, (_, was, now) => {
    later = now else return true
    (was is some(earlier) and earlier.status is :promised and is_same_visit(earlier, later))
      or not after.breaks(later)
  })
}

fn new_plans_fit(before: State, after: State) -> Bool {
  after.published.all_changes(before.published, (street_id, _, _) => {
    after.requests_on(street_id).all(it => not after.breaks(it))
  })
}

fn moved_doors_fit(before: State, after: State) -> Bool {
  after.doors.all_changes(before.doors, (door_id, was, now) => {
    if was is none { return true }
    if now is none { return after.requests_from(door_id).is_empty() }
    after.requests_from(door_id).all(it => not after.breaks(it))
  })
}

fn published_lengths_stay(before: State, after: State) -> Bool {
  after.streets.all_changes(before.streets, (id, was, now) => {
    was is none or was?.length == now?.length or not after.published.has(id)
  })
}

fn requests_have_places(before: State, after: State) -> Bool {
  after.requests.all_changes(before.requests, (_, was, now) => {
    asked = now else return true
    (was?.door_id == asked.door_id and was?.street_id == asked.street_id) or has_place(after, asked)
  })
}

fn has_place(db: State, asked: Request) -> Bool {
  db.streets.has(asked.street_id) and db.doors.get(asked.door_id)?.street_id == asked.street_id
}

fn all_requests_fit(db: State) -> Bool {
  claim if result { db.keeps_promises() }

  for it in db.requests.all().values() {
    if not has_place(db, it) or db.breaks(it) { return false }
  }

  true
}

fn all_requests_match(db: State) -> Bool {
  claim if result { db.explains_requests() }

  for id in db.requests.all().keys() + db.reasons.all().keys() {
    if not matches_reasons(db.requests.get(id), db.reasons.get(id)) { return false }
  }

  true
}

// ## Doors to knock on

fn changed_doors_are_listed(before: State, after: State) -> Bool {
  by_publishing = after.published.all_changes(before.published, (street_id, _, _) => {
    door_ids = after.doors.all_with_key(it => it.street, street_id).keys()
    door_ids.all(id => is_listed_if_changed(before, after, id))
  })

  by_publishing
    and after.doors.all_changes(before.doors, (id, _, _) => is_listed_if_changed(before, after, id))
}

pub fn is_listed_if_changed(before: State, after: State, door_id: Str) -> Bool {
  was = before.closure_at(door_id) else return true
  now = after.closure_at(door_id) else return true
  was == now
    or (after.knocks.get(door_id)?.outcome == :to_knock
      and times_told(after, door_id) == times_told(before, door_id))
}

// What a household was last told. That's its published closure, unless it's still to knock on.
pub fn times_told(db: State, door_id: Str) -> Span? {
  if db.knocks.get(door_id) is some(listed) and listed.outcome is :to_knock { return listed.was }
  db.closure_at(door_id)
}

// The first plan changes nobody's times, since they had none.
fn listed_doors_have_changed(before: State, after: State) -> Bool {
  after.knocks.all_changes(before.knocks, (id, was, now) => {
    now is none or was?.was == now?.was or has_new_times(before, after, id)
  })
}

fn has_new_times(before: State, after: State, door_id: Str) -> Bool {
  before.closure_at(door_id) is some(was) and after.closure_at(door_id) != was
}

fn listed_doors_stay(before: State, after: State) -> Bool {
  after.knocks.all_changes(
    before.knocks,
    (id, _, now) => now is not none or not after.doors.has(id),
  )
}

// A tick can't come as a side effect of planning, or of a change to a street or a door. Those take
// one away only by changing the door's times.
fn ticks_are_first_hand(before: State, after: State, home: Text?, is_crew: Bool) -> Bool {
  is_apart = leaves_works_alone(before, after)
  after.knocks.all_changes(before.knocks, (id, _, now) => {
    match (now else return is_crew).outcome {
      :to_knock => is_crew and (is_apart or has_new_times(before, after, id))
      :told | :card_left => is_crew and is_apart
      :seen_online => home == id
    }
  })
}
