// A last look at the saved draft, before residents are told.
import calls
import widgets/toasts
import ../../share/clock { clock_time, long_day }
import ../../share/street { Side }
import ../../src/plans { Board, Proposal }
import ./closure_notice { note_heading }
import ./layout { Field, FormButtons, Modal }
import ./outlook

pub view PublishDialog(board: Board, on.close) {
  live draft = outlook.schedule_for(board.draft, board)
  live changed = outlook.changed_doors(@draft, board).map(door => Text(door.number))
  live offline_count = board.doors.size - board.signed_up.size
  live decision = calls.deciding_on(Proposal {
    draft: board.draft,
    replaces: board.published?.number,
    stops: board.stops,
  })

  <Modal title="Publish this plan?" on.close={on.close()}>
    <form
      on.submit={
        await Server.plans.publish(board.street_id, @decision.seen, form)
        toasts.show("Residents can now see their times.", kind: :success)
        on.close()
      }
    >
      <dl class="facts">
        for side in Side.all {
          <dt>{side.title}</dt>
          <dd>
            if @draft.rest(side) is some(work) {
              "{long_day(work.pass.day)}, "
              "{clock_time(work.pass.start)}–{clock_time(work.reopening())}"
              if not @draft.paving.along(side).is_empty() { ", from {work.extent()}" }
            } else {
              "Finished"
            }
          </dd>
        }
        if not @changed.is_empty() {
          <dt>"Doors to knock on"</dt>
          <dd>{@changed.join(", ")}</dd>
        }
      </dl>
      for side in outlook.unrecorded(@draft, board) {
        <p class="alert warning">
          "The {side.name} side's work was due to have started. If any of it was paved, record that on the crew sheet first, or those doors will get new times too."
        </p>
      }
      if board.published is none and @offline_count > 0 {
        <p class="alert warning">
          "{@offline_count.with_noun("door has", "doors have")} nobody who can sign in. They need a letter with their times, which you can print under Letters once this is published."
        </p>
      }
      <div>
        <Field
          label="A note for residents"
          name="note"
          placeholder="Optional"
          aria-describedby="note-hint"
        />
        <small id="note-hint" class="muted">
          "Every household reads this under “{note_heading}”, even if it's already paved."
        </small>
      </div>
      <FormButtons submit="Publish" on.close={on.close()}/>
    </form>
  </Modal>
}
