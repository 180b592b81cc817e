// Moves the draft on after a day has been lost.
import calls
import time { Date }
import ../../share/clock { long_day }
import ../../share/plan { Plan }
import ../../share/schedule { Schedule }
import ../../share/street { Side }
import ../../src/plans { Board }
import ./layout { Field, FormButtons, Modal }
import ./outlook

pub view RainDialog(trial: Schedule, board: Board, on.shift: Plan, on.close) {
  // These stay as they were when it opened, since she chooses by them.
  var days = trial.days()
  var today = board.now.day
  var opened_on = work_days(trial, board)
  var lost = @days.last_where(day => day <= @today) else @days[0]

  fn shift(resume: Date) {
    // The page can be a few seconds behind another screen's save.
    latest = await Server.plans.board(board.street_id)
    if work_days(trial, latest) != @opened_on {
      fail calls.invalid(
        "The draft has changed since you opened this, so nothing was shifted. Cancel, and check its days."
      )
    }

    if resume <= @lost {
      fail calls.invalid("Choose a day after the one that's lost.", field: "resume")
    }

    // She may have closed the dialog while the server was being asked. Stet ignores a removed
    // view's plain call of a handler, so nothing is shifted then. `await on.shift(…)` would shift
    // anyway.
    on.shift(trial.postponed(@lost, resume) else fail calls.invalid("That's too far off."))
    on.close()
  }

  <Modal title="A rain day" on.close={on.close()}>
    // allow(unchecked-edit): The form only suggests a day.
    <form on.submit={await shift(form)}>
      <div class="fields">
        <label>
          "The day that's lost"
          <select value={edit @lost}>
            for day in @days key day.text() {
              <option value={day.text()}>{long_day(day)}</option>
            }
          </select>
        </label>
        <Field
          label="Work resumes on"
          name="resume"
          type="date"
          value={max(next_weekday(@lost), @today)}
          required
        />
      </div>
      <p class="muted">
        "Work from that day on moves back, at the same times, unless it's recorded as paved. It's only a draft until you publish it."
      </p>
      <FormButtons submit="Shift the draft" on.close={on.close()}/>
    </form>
  </Modal>
}

// Each side's day on her screen and in the saved draft. A finished side has none.
fn work_days(trial: Schedule, board: Board) -> List<Date?> {
  saved = outlook.schedule_for(board.draft, board)
  [trial, saved].flat_map(draft => Side.all.map(side => draft.rest(side)?.pass.day))
}

fn next_weekday(day: Date) -> Date {
  day.plus_days(if day.weekday() >= 5 { 8 - day.weekday() } else { 1 }) else day
}
