// The foreman's sheet. It's made from the published plan, and never looks at a request's reasons.
import server/backend { User }
import ../share/clock { Span }
import ../share/plan { Pass }
import ../share/request { Status }
import ../share/street { Metres, Side }
import ./access
import ./state { State }

pub data Visit { window: Span, status: Status }
pub data Stop { number: Text, metres: Metres, closure: Span, visits: List<Visit> }

// One side's doors, in the order that the crew reaches them.
pub data Run { side: Side, pass: Pass, stops: List<Stop> }

// The runs are in the order that they're worked. There are none until a plan is published.
export query runs(user: User, db: State, street_id: Text) -> List<Run> {
  // Each line is one of the street's doors, with the closure and the promises that its household is
  // shown.
  claim if succeeds {
    every run in result {
      every stop in run.stops { is_true_stop(db, street_id, run.side, stop) }
    }
  }

  // No door is left off.
  claim if succeeds and db.published.row(street_id) is not none {
    every side: Side {
      any run in result { run.side == side and has_every_door(db, street_id, run) }
    }
  }

  access.check_crew(user)
  edition = db.published.get(street_id) else return []
  both = Side.all.map(side => run_along(db, street_id, side, edition.plan.pass(side)))
  both.sorted_by(it => (it.pass.day, it.pass.start))
}

spec fn is_true_stop(db: State, street_id: Str, side: Side, stop: Stop) -> Bool {
  any id: Text {
    is_along(db, street_id, side, id) and is_stop_for(db, id, stop)
  }
}

spec fn has_every_door(db: State, street_id: Str, run: Run) -> Bool {
  every id: Text {
    if is_along(db, street_id, run.side, id) {
      any stop in run.stops { is_stop_for(db, id, stop) }
    }
  }
}

spec fn is_along(db: State, street_id: Str, side: Side, door_id: Str) -> Bool {
  db.doors.row(door_id) is some(door) and door.street_id == street_id and door.spot.side == side
}

spec fn is_stop_for(db: State, door_id: Str, stop: Stop) -> Bool {
  db.doors.row(door_id) is some(door)
    and stop.number == door.number
    and stop.metres == door.spot.metres
    and db.closure_at(door_id) == stop.closure
    and has_every_promise(db, door_id, stop.visits)
}

spec fn has_every_promise(db: State, door_id: Str, visits: [Visit]) -> Bool {
  every id: Text {
    if db.requests.row(id) is some(asked)
        and asked.door_id == door_id
        and asked.status is :promised {
      visits.has(Visit { window: asked.window, status: :promised })
    }
  }
}

fn run_along(db: State, street_id: Str, side: Side, pass: Pass) -> Run {
  claim result.side == side and has_every_door(db, street_id, result)
  claim every stop in result.stops { is_true_stop(db, street_id, side, stop) }

  doors = db.doors_along(street_id).filter(((_, door)) => door.spot.side == side)
  var stops = doors.map(((id, door)) => Stop {
    number: door.number,
    metres: door.spot.metres,
    closure: db.closure_at(id) else panic("the street has a published plan"),
    visits: visits_to(db, id),
  })

  stops.sort_by(stop => if pass.direction is :up { Int(stop.metres) } else { -stop.metres })
  Run { side, pass, stops }
}

// Every day's are included, since a crew that overruns needs to know of tomorrow's promises.
fn visits_to(db: State, door_id: Str) -> List<Visit> {
  claim has_every_promise(db, door_id, result)

  db.requests_from(door_id)
    .filter(it => it.status is not :canceled)
    .map(it => Visit { window: it.window, status: it.status })
    .sorted_by(it => (it.window.day, it.window.from))
}
