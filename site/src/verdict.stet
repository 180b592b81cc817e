// What the plan that's being tried would mean, in a few lines.
import ../../share/schedule { Schedule }
import ../../src/plans { Board }
import ../../src/requests { FullRequest }
import ./outlook

pub view Verdict(shown: [FullRequest], trial: Schedule, board: Board) {
  live clear_count = shown.count(it => outlook.fit(it, trial) is :clear)
  live door_count = outlook.changed_doors(trial, board).size

  <div role="status" class="verdict">
    if not shown.is_empty() {
      <p class="lead">"{@clear_count} of {shown.size.with_noun("request", "requests")} clear"</p>
    }
    if trial.repeats(outlook.published(board)) {
      <p class="muted">"This is the plan that residents have."</p>
    } else if outlook.obstacle(shown, trial, board) is some(obstacle) {
      <p class="blocked">{obstacle}</p>
    } else if board.published is none {
      <p class="muted">"A private draft. Residents have no times until you publish it."</p>
    } else {
      <p class="muted">
        "A private draft. It would change the times at {@door_count.with_noun("door", "doors")}."
      </p>
    }
  </div>
}
