// The foreman's sheet. It's made from the published plan, and never looks at a request's reasons.
import server/backend { User }
import ../share/clock { Span }
import ../share/request { Status }
import ../share/schedule { Schedule }
import ../share/stopping { Standing }
import ../share/street { Metres, Side }
import ../share/stretch { Stretch }
import ./access
import ./state { State }
import ./stops

pub data Visit { window: Span, status: Status }
pub data Line { number: Text, metres: Metres, closure: Span, visits: List<Visit> }

// One stretch's doors, in the order that the crew reaches them. The rest of a side that has a stop
// in `standing` has no plan of its own yet, so its doors keep their published closures.
pub data Run { work: Stretch, lines: List<Line> }

// The runs are in the order that they're worked. There are none until a plan is published.
pub data Sheet { runs: List<Run>, standing: Standing }

export query on_street(user: User, db: State, street_id: Text) -> Sheet {
  // Each line is one of the street's doors, with the closure and the promises that its household is
  // shown.
  claim if succeeds {
    every run in result.runs {
      every line in run.lines { is_true_line(db, street_id, run.work, line) }
    }
  }

  // No door is left off.
  claim if succeeds and db.published.row(street_id) is not none {
    every id: Text {
      if db.doors.row(id)?.street_id == street_id {
        any run in result.runs { has_door(db, id, run) }
      }
    }
  }

  // Nor is a side that has no doors.
  claim if succeeds and db.published.row(street_id) is not none {
    every side: Side {
      any run in result.runs { run.work.side == side }
    }
  }

  access.check_crew(user)
  standing = stops.standing(db, street_id)
  edition = db.published.get(street_id) else return Sheet { runs: [], standing }
  recorded = edition.schedule(db.street(street_id).length).replanned(standing.stops, edition.plan)
  stretches = recorded.stretches(:odd) + recorded.stretches(:even)
  runs = stretches.map(work => run_along(db, street_id, recorded, work))
  prove every id: Text {
    if db.doors.row(id) is some(door) and door.street_id == street_id {
      stretches.has(recorded.stretch_at(door.spot))
    }
  }

  prove every id: Text {
    if db.doors.row(id)?.street_id == street_id {
      any run in runs { has_door(db, id, run) }
    }
  }

  Sheet { runs: runs.sorted_by(it => (it.work.pass.day, it.work.pass.start)), standing }
}

spec fn is_true_line(db: State, street_id: Str, work: Stretch, line: Line) -> Bool {
  any id: Text {
    is_along(db, street_id, work.side, id) and is_line_for(db, id, line)
  }
}

spec fn has_door(db: State, door_id: Str, run: Run) -> Bool {
  opaque

  db.doors.row(door_id)?.spot.side == run.work.side
    and any line in run.lines { is_line_for(db, door_id, line) }
}

spec fn is_along(db: State, street_id: Str, side: Side, door_id: Str) -> Bool {
  db.doors.row(door_id) is some(door) and door.street_id == street_id and door.spot.side == side
}

spec fn is_line_for(db: State, door_id: Str, line: Line) -> Bool {
  db.doors.row(door_id) is some(door)
    and line.number == door.number
    and line.metres == door.spot.metres
    and db.closure_at(door_id) == line.closure
    and has_every_promise(db, door_id, line.visits)
}

spec fn has_every_promise(db: State, door_id: Str, visits: [Visit]) -> Bool {
  every id: Text {
    if db.requests.row(id) is some(asked)
        and asked.door_id == door_id
        and asked.status is :promised {
      visits.has(Visit { window: asked.window, status: :promised })
    }
  }
}

fn run_along(db: State, street_id: Str, recorded: Schedule, work: Stretch) -> Run {
  claim result.work == work
  claim every line in result.lines { is_true_line(db, street_id, work, line) }
  claim every id: Text {
    if db.doors.row(id) is some(door)
        and door.street_id == street_id
        and recorded.stretch_at(door.spot) == work {
      has_door(db, id, result)
    }
  }

  doors = db.doors_along(street_id).filter(((_, door)) => recorded.stretch_at(door.spot) == work)
  var lines = doors.map(((id, door)) => Line {
    number: door.number,
    metres: door.spot.metres,
    closure: db.closure_at(id) else panic("the street has a published plan"),
    visits: visits_to(db, id),
  })

  lines.sort_by(line => if work.pass.direction is :up { Int(line.metres) } else { -line.metres })
  Run { work, lines }
}

// Every day's are included, since a crew that overruns needs to know of tomorrow's promises.
fn visits_to(db: State, door_id: Str) -> List<Visit> {
  claim has_every_promise(db, door_id, result)

  db.requests_from(door_id)
    .filter(it => it.status is not :canceled)
    .map(it => Visit { window: it.window, status: it.status })
    .sorted_by(it => (it.window.day, it.window.from))
}
