// Moves the draft on after a day has been lost.
import calls
import time { Date }
import ../../share/clock { long_day }
import ../../share/plan { Plan }
import ../../share/schedule { Schedule }
import ./layout { Field, FormButtons, Modal }

pub view RainDialog(trial: Schedule, today: Date, on.shift: Plan, on.close) {
  var lost = trial.days().last_where(day => day <= today) else trial.days()[0]

  fn shift(resume: Date) {
    if resume <= @lost {
      fail calls.invalid("Choose a day after the one that's lost.", field: "resume")
    }

    on.shift(trial.postponed(@lost, resume) else fail calls.invalid("That's too far off."))
    on.close()
  }

  <Modal title="A rain day" on.close={on.close()}>
    // allow(unchecked-edit): The form only suggests a day.
    <form on.submit={shift(form)}>
      <div class="fields">
        <label>
          "The day that's lost"
          <select value={edit @lost}>
            for day in trial.days() key day.text() {
              <option value={day.text()}>{long_day(day)}</option>
            }
          </select>
        </label>
        <Field
          label="Work resumes on"
          name="resume"
          type="date"
          value={max(next_weekday(@lost), today)}
          required
        />
      </div>
      <p class="muted">
        "Work from that day on moves back, at the same times, unless it's recorded as paved. It's only a draft until you publish it."
      </p>
      <FormButtons submit="Shift the draft" on.close={on.close()}/>
    </form>
  </Modal>
}

fn next_weekday(day: Date) -> Date {
  day.plus_days(if day.weekday() >= 5 { 8 - day.weekday() } else { 1 }) else day
}
