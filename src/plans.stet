// A street's private draft, and publishing it.
import calls { Edit, Seen }
import server/backend { Now, Staff, Tx }
import ../share/clock { LocalTime }
import ../share/paving { Stops }
import ../share/plan { Plan }
import ../share/publishing { Edition, Note }
import ../share/schedule { paved_road_keeps_its_times }
import ../share/street { DoorDetails, Length, Spot }
import ./access
import ./knocks
import ./promises
import ./state { database, State }

// What the planning screen draws from, apart from the requests.
pub data Board {
  street_id: Text,
  length: Length,
  doors: List<DoorDetails>,
  signed_up: List<DoorDetails>,  // Someone at each of these doors can sign in.
  to_tell_count: Int,            // The withdrawals that their households haven't heard of.
  draft: Plan,
  published: Edition?,
  stops: Stops,
  now: LocalTime,
}

// What a coordinator is looking at when she publishes. `replaces` is an edition's number.
pub data Proposal { draft: Plan, replaces: Int?, stops: Stops = Stops {} }

// A query that takes `db` can't look at the accounts.
export query board(_: Staff, now: Now, street_id: Text) -> Board {
  (db, accounts) = (database.state(), database.members())
  (street, doors) = (db.street(street_id), db.doors_along(street_id))
  Board {
    street_id,
    length: street.length,
    doors: doors.map(((_, door)) => door.details()),
    signed_up: doors
      .filter(
        ((id, _)) => db.household(id).filter_map(it => accounts.get(it)).any(access.can_read_news)
      )
      .map(((_, door)) => door.details()),
    to_tell_count: db.requests
      .all_with_key(it => it.unsettled, street_id)
      .values()
      .count(it => it.notice is :to_tell),
    draft: db.draft(street_id),
    published: db.published.get(street_id),
    stops: db.stops_on(street_id),
    now: street.local_time(now),
  }
}

// allow(mass-assignment): A coordinator chooses every part of a plan.
export mutation save_draft(_: Staff, edit db: State, street_id: Text, change: Edit<Plan>) -> Plan {
  draft = change.over(db.draft(street_id))
  db.drafts.put(street_id, draft)
  draft
}

// allow(mass-assignment): The plan that she saw is only compared with the saved one.
export mutation publish(
  _: Staff,
  edit db: State,
  edit tx: Tx,
  street_id: Text,
  seen: Seen<Proposal>,
  note: Note,
) {
  (draft, replaces) = (db.draft(street_id), db.published.get(street_id)?.number)
  seen.check_unchanged(Proposal { draft, replaces, stops: db.stops_on(street_id) })
  publish_plan(edit db, edit tx, street_id, draft, note)
}

pub fn publish_plan(edit db: State, edit tx: Tx, street_id: Str, draft: Plan, note: Note) {
  claim if succeeds { db.published.row(street_id)?.plan == draft }
  claim if succeeds {
    db.streets.row(street_id) is some(road)
      and db.published.row(street_id) is some(edition)
      and edition.schedule(road.length).is_feasible()
  }

  claim if succeeds {
    db.published.row(street_id)?.paving == (old db).paving_on(street_id)
  }

  claim if succeeds { db.published.differs_only_at((old db).published, street_id) }
  claim if succeeds {
    db.stops.row(street_id) is none and db.stops.differs_only_at((old db).stops, street_id)
  }

  claim if succeeds {
    every id: Text {
      if (old db).closure_at(id) is some(was) and db.closure_at(id) != was {
        db.knocks.row(id)?.outcome == :to_knock
          and db.knocks.row(id)?.was == state.times_told(old db, id)
      } else {
        identical(db.knocks.row(id), (old db).knocks.row(id))
      }
    }
  }

  claim if succeeds {
    every id: Text {
      if db.doors.row(id)?.street_id == street_id { state.is_left_alone_if_paved(old db, db, id) }
    }
  }

  // It breaks no promise. This is word for word what the rule `new_plans_fit` asks of a new plan.
  claim if succeeds { db.requests_on(street_id).all(it => not db.breaks(it)) }

  // This says the same of each request by its id. sample.load adds promises and publishes in one
  // change, and the rules can't be proved of those promises without it.
  claim if succeeds {
    every id: Text {
      if db.requests.row(id) is some(asked) and asked.street_id == street_id {
        not db.breaks(asked)
      }
    }
  }

  (street, previous) = (db.street(street_id), db.published.get(street_id))
  today = street.local_time(tx.now).day
  paving = db.paving_on(street_id)
  edition = Edition { number: (previous?.number else 0) + 1, plan: draft, note, paving }
  published = previous.map(it => it.schedule(street.length))
  if publishing.obstacle(edition.schedule(street.length), published, today) is some(obstacle) {
    fail calls.invalid(obstacle)
  }

  prove every spot: Spot {
    if published is some(was) and spot.metres <= street.length and edition.paving.has(spot) {
      edition.schedule(street.length).closure(spot) == was.closure(spot)
    }
  } by {
    if published is some(was) {
      paved_road_keeps_its_times(was, edition.schedule(street.length), db.stops_on(street_id), spot)
    }
  }

  db.published.put(street_id, edition)
  db.stops.remove(street_id)
  promises.check_kept(db, db.requests_on(street_id))
  door_ids = db.doors.all_with_key(it => it.street, street_id).keys()
  prove every id: Text {
    door_ids.has(id) or db.closure_at(id) == (old db).closure_at(id)
  }

  for done, door_id in door_ids {
    // Each door so far is on the list, if its times have changed.
    invariant every i in 0..done { state.is_listed_if_changed(old db, db, door_ids[i]) }

    // No other door has been touched, and no door's earlier times have been lost.
    invariant every id: Text {
      identical(db.knocks.row(id), (old db).knocks.row(id))
        or ((old db).closure_at(id) is some(earlier)
          and db.closure_at(id) != earlier
          and state.is_listed_if_changed(old db, db, id))
    }

    spot = db.door(door_id).spot
    was = published.map(it => it.closure(spot))
    knocks.note_change(edit db, edit tx, door_id, was)
  }

  prove every id: Text { state.is_listed_if_changed(old db, db, id) }
}
