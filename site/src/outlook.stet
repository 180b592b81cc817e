// How each request would fare under the plan that a coordinator is trying.
import ../../share/fitting { Need }
import ../../share/plan { Plan }
import ../../share/publishing
import ../../share/schedule { Schedule }
import ../../share/street { DoorDetails, Side }
import ../../share/under_way { is_due }
import ../../src/plans { Board }
import ../../src/requests { FullRequest }

pub table Fit | title: Str {
  clear       | "Clear"
  blocked     | "Blocked"
  broken      | "Breaks a promise"
}

// How `plan` would fall on this street, where it applies only to what isn't paved.
pub fn schedule_for(plan: Plan, board: Board) -> Schedule {
  published_schedule(board)?.replanned(board.stops, plan)
    else Schedule { length: board.length, plan }
}

pub fn published_schedule(board: Board) -> Schedule? {
  board.published.map(it => it.schedule(board.length))
}

pub fn fit(asked: FullRequest, trial: Schedule) -> Fit {
  if not trial.blocks(asked.door.spot, asked.window) { return :clear }
  if asked.status is :promised { :broken } else { :blocked }
}

// Of all a street's requests, those that a plan has to reckon with. A promise stands even after its
// time.
pub fn still_in_play(all: [FullRequest], board: Board) -> List<FullRequest> {
  all.filter(it => match it.status {
    :promised => true
    :canceled => false
    else => not it.window.is_over(board.now)
  })
}

// Returns why the server would refuse to publish this, or none if it wouldn't.
pub fn obstacle(in_play: [FullRequest], trial: Schedule, board: Board) -> Text? {
  broken = in_play.filter(it => fit(it, trial) is :broken)
  if broken.is_empty() {
    return publishing.obstacle(trial, published_schedule(board), board.now.day)
  }

  whose = broken.map(it => "door {it.door.number} ({it.window.hours()})").join(", ")
  "This breaks your promise to {whose}. Change the plan, or withdraw the promise."
}

// The doors that publishing this would put on the list to knock on.
pub fn changed_doors(trial: Schedule, board: Board) -> List<DoorDetails> {
  published = published_schedule(board) else return []
  board.doors.filter(door => published.closure(door.spot) != trial.closure(door.spot))
}

// The sides that this changes although their work was due to have started, and has no stop.
pub fn unrecorded(trial: Schedule, board: Board) -> List<Side> {
  published = published_schedule(board)
  Side.all.filter(
    side => trial.changes(published, side) and is_due(trial, published, side, board.now)
  )
}

pub fn suggestion(in_play: [FullRequest], trial: Schedule, side: Side, board: Board) -> Plan {
  needs = in_play.map(it => Need {
    spot: it.door.spot,
    window: it.window,
    is_promised: it.status is :promised,
  })

  fitting.suggest(trial, published_schedule(board), side, needs, board.now).plan
}
