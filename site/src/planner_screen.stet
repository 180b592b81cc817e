// Where a coordinator tries out a plan. It all follows the controls as they move, before any save.
import calls
import editing { Draft }
import router
import ../../share/schedule { Schedule }
import ../../share/street { Side }
import ../../src/plans { Board }
import ../../src/requests
import ./chart { Chart, Legend }
import ./outlook
import ./plan_controls { PlanTools, SideControls }
import ./publish_dialog { PublishDialog }
import ./rain_dialog { RainDialog }
import ./requests_section { RequestsSection }
import ./street_layout { StreetLayout }
import ./verdict { Verdict }

type Submit = save | publish

view PlannerScreen(id: Text) at "/streets/{id}/plan" in StreetLayout {
  live board = await Server.plans.board(id)
  live all = await Server.requests.on_street(id)

  // Stet needs a draft to be in the same view as its form.
  var draft = Draft.of(@board.draft)
  var side = Side.odd
  var opened: Text? = none
  var is_rain_dialog_open = false
  var is_publish_dialog_open = false

  // Both buttons submit the form, since only a saved draft can be published. This remembers which
  // did, so that the publish dialog opens once the save has succeeded, and not if it's refused.
  var pressed = Submit.save

  // While a date is half typed, the chart stays as it was.
  live last_valid = calls.keep_previous(@draft.value())
  live settings = @last_valid.value else @board.draft
  live trial = outlook.schedule_for(@settings, @board)
  live in_play = outlook.still_in_play(@all, @board)
  live obstacle = outlook.obstacle(@in_play, @trial, @board)

  task guard_draft {
    run while @settings != @board.draft

    await router.ask_before_leaving("Leave without saving your draft?")
  }

  <Reminders trial={@trial} board={@board}/>
  <div class="planner">
    <figure>
      <Chart
        trial={@trial}
        board={@board}
        in_play={@in_play}
        on.open={@opened = value}
        on.grab={@side = value}
        on.slide={
          if @side is :odd { @draft.odd.start.set(value) } else { @draft.even.start.set(value) }
        }
      />
      <Legend/>
    </figure>
    <form
      class="controls"
      aria-label="The plan"
      edits={edit @draft}
      key={id}
      on.submit={
        await Server.plans.save_draft(id, form)
        @is_publish_dialog_open = @pressed is :publish
      }
    >
      <SideControls draft={edit @draft} side={edit @side} trial={@trial}/>
      <PlanTools
        side={@side}
        in_play={@in_play}
        trial={@trial}
        board={@board}
        on.replace={@draft.set(value)}
        on.rain={@is_rain_dialog_open = true}
      />
      <Verdict in_play={@in_play} trial={@trial} board={@board} obstacle={@obstacle}/>
      <footer>
        <button disabled={@settings == @board.draft} on.click={@pressed = :save}>
          "Save draft"
        </button>
        <button class="primary" disabled={@obstacle is not none} on.click={@pressed = :publish}>
          "Publish…"
        </button>
      </footer>
    </form>
  </div>
  <RequestsSection
    all={@all}
    trial={@trial}
    board={@board}
    suggested_day={@settings.pass(@side).day}
    opened={edit @opened}
  />
  if @is_rain_dialog_open {
    <RainDialog
      trial={@trial}
      board={@board}
      on.shift={@draft.set(value)}
      on.close={@is_rain_dialog_open = false}
    />
  }
  if @is_publish_dialog_open {
    <PublishDialog board={@board} on.close={@is_publish_dialog_open = false}/>
  }
}

// What's waiting for her: households to tell, and any side that has stopped.
view Reminders(trial: Schedule, board: Board) {
  <p>
    <a
      class={if board.to_tell_count > 0 { "blocked" } else { "muted" }}
      href="/streets/{board.street_id}/tell"
    >
      "Households to tell: {board.to_tell_count} left"
    </a>
  </p>
  for side in Side.all if trial.rest(side) is not none {
    if board.stops.along(side) is some(stop) {
      <p class="alert warning">
        "The {side.name} side stopped at {stop} m. The rest needs a plan."
      </p>
    }
  }
}
