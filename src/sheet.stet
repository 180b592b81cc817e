// The foreman's sheet. It's made from the published plan, and never looks at a request's reasons.
import server/backend { User }
import ../share/clock { Span }
import ../share/plan { Pass }
import ../share/request { Status }
import ../share/street { Metres, Side }
import ./access
import ./state { State }

pub data Visit { window: Span, status: Status }
pub data Stop { number: Text, metres: Metres, closure: Span, visits: List<Visit> }

// One side's doors, in the order that the crew reaches them.
pub data Run { side: Side, pass: Pass, stops: List<Stop> }

// The runs are in the order that they're worked. There are none until a plan is published.
export query runs(user: User, db: State, street_id: Text) -> List<Run> {
  access.check_crew(user)
  edition = db.published.get(street_id) else return []
  both = Side.all.map(side => run_along(db, street_id, side, edition.plan.pass(side)))
  both.sorted_by(it => (it.pass.day, it.pass.start))
}

fn run_along(db: State, street_id: Str, side: Side, pass: Pass) -> Run {
  length = db.street(street_id).length
  var stops = List<Stop>()
  for (id, door) in db.doors_along(street_id) {
    if door.spot.side != side { continue }
    metres = door.spot.metres
    stops.push(Stop {
      number: door.number,
      metres,
      closure: pass.closure(length, metres),
      visits: visits_to(db, id),
    })
  }

  stops.sort_by(stop => if pass.direction is :up { Int(stop.metres) } else { -stop.metres })
  Run { side, pass, stops }
}

// Every day's are included, since a crew that overruns needs to know of tomorrow's promises.
fn visits_to(db: State, door_id: Str) -> List<Visit> {
  db.requests_from(door_id)
    .filter(it => it.status is not :canceled)
    .map(it => Visit { window: it.window, status: it.status })
    .sorted_by(it => (it.window.day, it.window.from))
}
