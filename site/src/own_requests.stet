// A household's own requests.
import calls
import widgets/dialog
import ../../src/home { Home }
import ../../src/requests { FullRequest }
import ../../src/withdrawals { Withdrawal }
import ./ask_dialog { AskDialog }
import ./request_parts { Reason, Replies, StatusWord }

pub view OwnRequests(mine: Home, all: [FullRequest], unseen: [Withdrawal]) {
  var is_asking = false

  <section>
    <header>
      <h2>"When you need it"</h2>
      <button class="primary" on.click={@is_asking = true}>"Ask for access"</button>
    </header>
    if all.is_empty() {
      <p class="muted">
        "Expecting a delivery or a carer? Tell us when. We'll promise to keep your driveway open then, or find you somewhere else to park."
      </p>
    }
    <ul class="ruled">
      for asked in all {
        withdrawal = unseen.first_where(it => it.request_id == asked.id)
        <OwnRequest mine={mine} asked={asked} unseen={withdrawal}/>
      }
    </ul>
  </section>
  if @is_asking {
    likely_day = max(mine.closure?.day else mine.now.day, mine.now.day)
    <AskDialog
      title="When do you need your driveway?"
      day={likely_day}
      on.close={@is_asking = false}
    >
      <input type="hidden" name="door_id" value={mine.door_id}/>
    </AskDialog>
  }
}

view OwnRequest(mine: Home, asked: FullRequest, unseen: Withdrawal?) {
  live decision = calls.deciding_on(asked)
  live is_upcoming = asked.status is not :canceled and not asked.window.is_over(mine.now)

  action cancel() {
    skip if running

    question = "Cancel your request for {asked.window.day_and_hours()}?"
    if await dialog.confirm(question, accept: "Cancel it", decline: "Keep it") {
      await Server.requests.cancel(@decision.seen)
    }
  }

  <li class="request" class.muted={not @is_upcoming}>
    <header>
      <h3>{asked.window.day_and_hours()}</h3>
      <StatusWord status={asked.status}/>
    </header>
    <Reason asked={asked}/>
    <Replies asked={asked} unseen={unseen}/>
    if @is_upcoming {
      if mine.closure is some(closure) and closure.overlaps(asked.window) {
        <p class="blocked">"As things stand, your driveway will be closed during this."</p>
      }
      <footer><button class="link" on.click={cancel()}>"Cancel this request"</button></footer>
    }
  </li>
}
