// How each request would fare under the plan that a coordinator is trying.
import ../../share/fitting { Need }
import ../../share/plan { Plan }
import ../../share/publishing
import ../../share/street { DoorDetails, Side }
import ../../src/plans { Board }
import ../../src/requests { FullRequest }

pub table Fit | title: Str {
  clear       | "Clear"
  blocked     | "Blocked"
  broken      | "Breaks a promise"
}

pub fn fit(asked: FullRequest, trial: Plan, board: Board) -> Fit {
  if not trial.blocks(board.length, asked.door.spot, asked.window) { return :clear }
  if asked.status is :promised { :broken } else { :blocked }
}

// The requests that a plan has to reckon with. A promise stands even after its time.
pub fn current(all: [FullRequest], board: Board) -> List<FullRequest> {
  all.filter(it => match it.status {
    :promised => true
    :canceled => false
    else => not it.window.is_over(board.now)
  })
}

// Returns why the server would refuse to publish this, or none if it wouldn't.
pub fn obstacle(all: [FullRequest], trial: Plan, board: Board) -> Text? {
  broken = all.filter(it => fit(it, trial, board) is :broken)
  if broken.is_empty() {
    return publishing.obstacle(trial, board.published?.plan, board.length, board.now.day)
  }

  whose = broken.map(it => "door {it.door.number} ({it.window.hours()})").join(", ")
  "This breaks your promise to {whose}. Change the plan, or withdraw the promise."
}

// The doors that publishing this would put on the list to knock on.
pub fn changed_doors(trial: Plan, board: Board) -> List<DoorDetails> {
  told = board.published else return []
  board.doors.filter(door => {
    told.plan.closure(board.length, door.spot) != trial.closure(board.length, door.spot)
  })
}

pub fn suggestion(all: [FullRequest], trial: Plan, side: Side, board: Board) -> Plan {
  needs = all.map(it => Need {
    spot: it.door.spot,
    window: it.window,
    is_promised: it.status is :promised,
  })

  fitting.suggest(trial, side, board.length, needs, board.now)
}
