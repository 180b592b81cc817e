// What the plan that's being tried would mean, in a few lines.
import ../../share/schedule { Schedule }
import ../../src/plans { Board }
import ../../src/requests { FullRequest }
import ./outlook

// `obstacle` is why it can't be published, if it can't.
pub view Verdict(in_play: [FullRequest], trial: Schedule, board: Board, obstacle: Text?) {
  live clear_count = in_play.count(it => outlook.fit(it, trial) is :clear)
  live door_count = outlook.changed_doors(trial, board).size

  <div role="status" class="verdict">
    if not in_play.is_empty() {
      <p class="lead">"{@clear_count} of {in_play.size.with_noun("request", "requests")} clear"</p>
    }
    if trial.repeats(outlook.published_schedule(board)) {
      <p class="muted">"This is the plan that residents have."</p>
    } else if obstacle is some(why) {
      <p class="blocked">{why}</p>
    } else if board.published is none {
      <p class="muted">"A private draft. Residents have no times until you publish it."</p>
    } else {
      <p class="muted">
        "A private draft. It would change the times at {@door_count.with_noun("door", "doors")}."
      </p>
    }
  </div>
}
