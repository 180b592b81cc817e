// The foreman's sheet. It's made from the published plan, and never looks at a request's reasons.
import server/backend { User }
import ../share/clock { Span }
import ../share/request { Status }
import ../share/street { Metres, Side }
import ../share/stretch { Stretch }
import ./access
import ./state { State }

pub data Visit { window: Span, status: Status }
pub data Line { number: Text, metres: Metres, closure: Span, visits: List<Visit> }

// One side's doors, in the order that the crew reaches them.
pub data Run { work: Stretch, lines: List<Line> }

// The runs are in the order that they're worked. There are none until a plan is published.
export query runs(user: User, db: State, street_id: Text) -> List<Run> {
  // Each line is one of the street's doors, with the closure and the promises that its household is
  // shown.
  claim if succeeds {
    every run in result {
      every line in run.lines { is_true_line(db, street_id, run.work.side, line) }
    }
  }

  // No door is left off.
  claim if succeeds and db.published.row(street_id) is not none {
    every side: Side {
      any run in result { run.work.side == side and has_every_door(db, street_id, run) }
    }
  }

  access.check_crew(user)
  edition = db.published.get(street_id) else return []
  told = edition.schedule(db.street(street_id).length)
  both = Side.all.filter_map(side => told.rest(side)).map(work => run_along(db, street_id, work))
  both.sorted_by(it => (it.work.pass.day, it.work.pass.start))
}

spec fn is_true_line(db: State, street_id: Str, side: Side, line: Line) -> Bool {
  any id: Text {
    is_along(db, street_id, side, id) and is_line_for(db, id, line)
  }
}

spec fn has_every_door(db: State, street_id: Str, run: Run) -> Bool {
  every id: Text {
    if is_along(db, street_id, run.work.side, id) {
      any line in run.lines { is_line_for(db, id, line) }
    }
  }
}

spec fn is_along(db: State, street_id: Str, side: Side, door_id: Str) -> Bool {
  db.doors.row(door_id) is some(door) and door.street_id == street_id and door.spot.side == side
}

spec fn is_line_for(db: State, door_id: Str, line: Line) -> Bool {
  db.doors.row(door_id) is some(door)
    and line.number == door.number
    and line.metres == door.spot.metres
    and db.closure_at(door_id) == line.closure
    and has_every_promise(db, door_id, line.visits)
}

spec fn has_every_promise(db: State, door_id: Str, visits: [Visit]) -> Bool {
  every id: Text {
    if db.requests.row(id) is some(asked)
        and asked.door_id == door_id
        and asked.status is :promised {
      visits.has(Visit { window: asked.window, status: :promised })
    }
  }
}

fn run_along(db: State, street_id: Str, work: Stretch) -> Run {
  claim result.work == work and has_every_door(db, street_id, result)
  claim every line in result.lines { is_true_line(db, street_id, work.side, line) }

  doors = db.doors_along(street_id).filter(((_, door)) => door.spot.side == work.side)
  var lines = doors.map(((id, door)) => Line {
    number: door.number,
    metres: door.spot.metres,
    closure: db.closure_at(id) else panic("the street has a published plan"),
    visits: visits_to(db, id),
  })

  lines.sort_by(line => if work.pass.direction is :up { Int(line.metres) } else { -line.metres })
  Run { work, lines }
}

// Every day's are included, since a crew that overruns needs to know of tomorrow's promises.
fn visits_to(db: State, door_id: Str) -> List<Visit> {
  claim has_every_promise(db, door_id, result)

  db.requests_from(door_id)
    .filter(it => it.status is not :canceled)
    .map(it => Visit { window: it.window, status: it.status })
    .sorted_by(it => (it.window.day, it.window.from))
}
