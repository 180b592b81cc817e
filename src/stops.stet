// Recording how far a side got before work stopped. A stop changes nobody's times, so the rest
// keeps its published ones until the next plan.
import calls { Seen }
import server/backend { Now, User }
import ../share/clock { clock_time, short_day }
import ../share/paving { Stops }
import ../share/schedule { Schedule }
import ../share/stopping { Reach, Standing }
import ../share/street { Metres, Side, Spot }
import ./access
import ./state { State }

// allow(mass-assignment): The stops that were seen are only compared with the saved ones.
export mutation record(
  user: User,
  edit db: State,
  now: Now,
  street_id: Text,
  seen: Seen<Standing>,
  side: Side,
  reach: Reach,
) {
  // The rules can't see a call, so only this says that the stop is where the crew put it.
  claim if succeeds {
    db.stops_on(street_id).along(side) is some(stop)
      and (if reach is :metres(metres) { stop == metres })
      and seen.value.stops.along(side) is none
      and changes_one_stop(old db, db, street_id, seen.value, side)
  }

  published = schedule_as_seen(db, user, street_id, seen)
  if db.stops_on(street_id).along(side) is not none {
    fail calls.invalid("That side has a stop already. Undo it, or have its rest published first.")
  }

  rest = published.rest(side) else fail calls.invalid("That side is finished.")
  stop = match reach {
    :metres(metres) => unpaved(published, Spot { side, metres })
    :door(number) => unpaved(published, spot_of(db, street_id, side, number))
    :finished => rest.far_end()
  }

  if not rest.has_reached(stop, db.street(street_id).local_time(now)) {
    due = "{clock_time(rest.arrival(stop))} on {short_day(rest.pass.day)}"
    fail calls.invalid(
      "The published plan doesn't have the tack coat there yet. It's due at {due}."
    )
  }

  set_stop(edit db, street_id, side, stop)
}

// allow(mass-assignment): The stops that were seen are only compared with the saved ones.
export mutation undo(
  user: User,
  edit db: State,
  street_id: Text,
  seen: Seen<Standing>,
  side: Side,
) {
  claim if succeeds {
    db.stops_on(street_id).along(side) is none
      and changes_one_stop(old db, db, street_id, seen.value, side)
  }

  _ = schedule_as_seen(db, user, street_id, seen)
  if db.stops_on(street_id).along(side) is none {
    fail calls.invalid("That side has had no stop since the last plan. Earlier ones are permanent.")
  }

  set_stop(edit db, street_id, side, none)
}

// Whether just that side's stop changed, for someone who had the plan and the stops before them.
spec fn changes_one_stop(
  before: State,
  after: State,
  street_id: Str,
  seen: Standing,
  side: Side,
) -> Bool {
  other: Side = if side is :odd { :even } else { :odd }
  before.published.row(street_id) is some(edition)
    and seen == Standing { edition: edition.number, stops: before.stops_on(street_id) }
    and after.stops_on(street_id).along(other) == seen.stops.along(other)
    and after.stops.differs_only_at(before.stops, street_id)
}

pub fn standing(db: State, street_id: Str) -> Standing {
  Standing { edition: db.published.get(street_id)?.number, stops: db.stops_on(street_id) }
}

fn schedule_as_seen(db: State, user: User, street_id: Str, seen: Seen<Standing>) -> Schedule {
  access.check_crew(user)
  length = db.street(street_id).length
  edition = db.published.get(street_id) else fail calls.invalid("No plan has been published yet.")
  seen.check_unchanged(standing(db, street_id))
  edition.schedule(length)
}

fn spot_of(db: State, street_id: Str, side: Side, number: Str) -> Spot {
  doors = db.doors_along(street_id).map(((_, door)) => door.details())
  doors.first_where(it => it.number == number and it.spot.side == side)?.spot
    else fail calls.invalid("The {side.name} side has no door {number}.")
}

fn unpaved(published: Schedule, spot: Spot) -> Metres {
  if spot.metres > published.length {
    fail calls.invalid("That's beyond the street's end, which is at {published.length} m.")
  }

  if published.paving.has(spot) {
    fail calls.invalid("That point was paved earlier. If nothing is left, choose Finished.")
  }

  spot.metres
}

fn set_stop(edit db: State, street_id: Str, side: Side, stop: Metres?) {
  stops = db.stops_on(street_id)
  db.stops.put(street_id, match side {
    :odd => Stops { ..stops, odd: stop }
    :even => Stops { ..stops, even: stop }
  })
}
