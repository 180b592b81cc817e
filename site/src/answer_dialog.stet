// One request, and a coordinator's answer to it.
import calls
import ../../share/request { Answer }
import ../../share/schedule { Schedule }
import ../../src/plans { Board }
import ../../src/promises
import ../../src/requests { FullRequest }
import ./layout { FormButtons, Modal }
import ./other_days { OtherDays }
import ./outlook { fit }
import ./request_parts { Reason, Replies, StatusWord }

table prompt(answer: Answer) -> Str {
  :promise       => "Anything to add"
  :offer_parking => "Where they can park"
  :withdraw      => "Why you can't keep it"
  :close         => "Why you're closing it"
}

pub view AnswerDialog(
  asked: FullRequest,
  all: [FullRequest],
  trial: Schedule,
  board: Board,
  on.close,
) {
  live published = outlook.published_schedule(board)
  live is_blocked = @published is some(schedule) and fit(asked, schedule) is not :clear
  live choices =
    Answer.all.filter(it => asked.status.allows(it) and not (it is :promise and @is_blocked))

  <Modal title="Door {asked.door.number} · {asked.window.day_and_hours()}" on.close={on.close()}>
    <div class="request">
      <StatusWord status={asked.status}/>
      <Reason asked={asked}/>
      <Replies asked={asked}/>
    </div>
    <dl class="facts">
      if @published is some(schedule) {
        <Prospect label="As published" asked={asked} under={schedule}/>
      }
      if not trial.repeats(@published) {
        <Prospect label="In this draft" asked={asked} under={trial}/>
      }
    </dl>
    if @is_blocked and asked.status.allows(:promise) {
      if trial.paving.has(asked.door.spot) {
        <p class="muted">"That driveway has been paved, so no plan can clear this time."</p>
      } else {
        <p class="muted">"To promise this, first publish a plan that leaves it clear."</p>
      }
    }
    if asked.has_moved_out {
      <p class="alert warning">"They've moved out, so no resident will see your answer."</p>
    } else if not board.signed_up.has(asked.door) {
      <p class="alert warning">"Nobody at this door can sign in, so tell them yourself too."</p>
    }
    <AnswerForm
      asked={asked}
      others={other_days.among(all, asked, board.now)}
      choices={@choices}
      trial={trial}
      published={@published}
      on.close={on.close()}
    />
  </Modal>
}

view Prospect(label: Str, asked: FullRequest, under: Schedule) {
  outcome = fit(asked, under)

  <dt>{label}</dt>
  <dd>
    <strong class={outcome.name}>{outcome.title}</strong>
    " · closed {under.closure(asked.door.spot).day_and_hours()}"
  </dd>
}

view AnswerForm(
  asked: FullRequest,
  others: List<FullRequest>,
  choices: [Answer],
  trial: Schedule,
  published: Schedule?,
  on.close,
) {
  live decision = calls.deciding_on(asked)
  live listed = calls.deciding_on(others)
  var wants_others = false

  // This doesn't follow `choices`, so someone else's answer can't turn Promise into Withdraw.
  var chosen: Answer? = choices.first()

  if choices.size > 1 or choices.first() != @chosen {
    <div class="segmented" role="group" aria-label="Your answer">
      for choice in choices {
        <button aria-pressed={@chosen == choice} on.click={@chosen = choice}>{choice.title}</button>
      }
    </div>
  }
  if @chosen is some(chosen) and choices.has(chosen) {
    <form
      on.submit={
        if chosen is :promise and @wants_others {
          other_days.announce(
            await Server.promises.promise_days(@decision.seen, @listed.seen, form)
          )
        } else {
          await Server.promises.answer(@decision.seen, chosen, form)
        }

        on.close()
      }
    >
      if chosen is :promise and not others.is_empty() {
        <OtherDays
          asked={asked}
          others={others}
          trial={trial}
          published={published}
          is_chosen={edit @wants_others}
        />
      }
      <label>
        {prompt(chosen)} <textarea name="text" required={chosen is not :promise}></textarea>
      </label>
      <FormButtons
        submit={if chosen is :withdraw { chosen.title } else { "Tell the household" }}
        on.close={on.close()}
      />
    </form>
  } else {
    <footer><button on.click={on.close()}>"Back"</button></footer>
  }
}
