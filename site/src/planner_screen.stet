// Where a coordinator tries out a plan. It all follows the controls as they move, before any save.
import calls
import editing { Draft }
import router
import widgets/tabs
import widgets/toasts
import ../../share/street { Side }
import ../../src/plans
import ../../src/requests
import ./answer_dialog { AnswerDialog }
import ./ask_dialog { TakeDownDialog }
import ./chart { Chart, Legend }
import ./outlook
import ./pass_fields { PassFields }
import ./publish_dialog { PublishDialog }
import ./rain_dialog { RainDialog }
import ./request_table { RequestTable }
import ./street_layout { StreetLayout }
import ./verdict { Verdict }

view PlannerScreen(id: Text) at "/streets/{id}/plan" in StreetLayout {
  live board = await Server.plans.board(id)
  live all = await Server.requests.on_street(id)
  var draft = Draft.of(@board.draft)
  var side = Side.odd
  var wants_to_publish = false
  var is_publishing = false
  var is_taking_down = false
  var is_raining = false
  var opened: Text? = none

  // While a date is half typed, the chart stays as it was.
  live last_valid = calls.keep_previous(@draft.value())
  live settings = @last_valid.value else @board.draft
  live trial = outlook.schedule_for(@settings, @board)
  live in_play = outlook.still_in_play(@all, @board)
  live obstacle = outlook.obstacle(@in_play, @trial, @board)

  task guard_draft {
    run while @settings != @board.draft

    await router.ask_before_leaving("Leave without saving your draft?")
  }

  fn suggest() {
    better = outlook.suggestion(@in_play, @trial, @side, @board)
    if better == @settings {
      return toasts.show("No better fit was found for the {@side.name} side on that day.")
    }

    @draft.set(better)
  }

  <p>
    <a class={if @board.to_tell_count > 0 { "blocked" } else { "muted" }} href="/streets/{id}/tell">
      "Households to tell: {@board.to_tell_count} left"
    </a>
  </p>
  for stopped in Side.all if @trial.rest(stopped) is not none {
    if @board.stops.along(stopped) is some(stop) {
      <p class="alert warning">
        "The {stopped.name} side stopped at {stop} m. The rest needs a plan."
      </p>
    }
  }
  <div class="planner">
    <figure>
      <Chart
        trial={@trial}
        board={@board}
        in_play={@in_play}
        on.open={@opened = value}
        on.grab={@side = value}
        on.slide={
          if @side is :odd { @draft.odd.start.set(value) } else { @draft.even.start.set(value) }
        }
      />
      <Legend/>
    </figure>
    <form
      class="controls"
      aria-label="The plan"
      edits={edit @draft}
      key={id}
      on.submit={
        await Server.plans.save_draft(id, form)
        @is_publishing = @wants_to_publish
      }
    >
      <tabs.Tabs
        id="sides"
        aria-label="Sides"
        items={Side.all}
        selected={@side}
        on.select={@side = value}
      >
        view label(choice) { <span class="swatch {choice.name}">{choice.title}</span> }
      </tabs.Tabs>
      <tabs.Panel id="sides" class={@side.name}>
        if @trial.rest(@side) is some(rest) {
          if not @trial.paving.along(@side).is_empty() {
            <p class="muted rest">
              "For the rest, from {rest.extent()}."
              if rest.pass.pause != @settings.pass(@side).pause {
                " The pause is on paved road, so it has no effect."
              }
            </p>
          }
          match @side {
            :odd => <PassFields pass={edit @draft.odd} length={@board.length}/>
            :even => <PassFields pass={edit @draft.even} length={@board.length}/>
          }
        } else {
          <p class="muted rest">"This side is finished, so there's nothing left to plan."</p>
        }
      </tabs.Panel>
      <div class="row tools">
        <button
          type="button"
          class="small"
          data-tip="Try other starts, directions and pauses for this side"
          disabled={@trial.rest(@side) is none}
          on.click={suggest()}
        >
          "Find a fit"
        </button>
        <button
          type="button"
          class="small"
          disabled={@trial.days().is_empty()}
          on.click={@is_raining = true}
        >
          "Rain day…"
        </button>
        if @board.published is some(edition) and edition.plan != @settings {
          <button
            type="button"
            class="small ghost"
            data-tip="Go back to the published plan"
            on.click={@draft.set(edition.plan)}
          >
            "Revert"
          </button>
        }
      </div>
      <Verdict in_play={@in_play} trial={@trial} board={@board} obstacle={@obstacle}/>
      <footer>
        <button disabled={@settings == @board.draft} on.click={@wants_to_publish = false}>
          "Save draft"
        </button>
        <button
          class="primary"
          disabled={@obstacle is not none}
          on.click={@wants_to_publish = true}
        >
          "Publish…"
        </button>
      </footer>
    </form>
  </div>
  <section>
    <header>
      <h2>"Requests"</h2>
      <button on.click={@is_taking_down = true}>"Take down a request"</button>
    </header>
    <RequestTable all={@all} trial={@trial} on.open={@opened = value}/>
  </section>
  if @all.first_where(it => it.id == @opened) is some(asked) {
    <AnswerDialog
      key={asked.id}
      asked={asked}
      all={@all}
      trial={@trial}
      board={@board}
      on.close={@opened = none}
    />
  }
  if @is_taking_down {
    <TakeDownDialog
      street_id={id}
      day={@settings.pass(@side).day}
      on.close={@is_taking_down = false}
    />
  }
  if @is_raining {
    <RainDialog
      trial={@trial}
      board={@board}
      on.shift={@draft.set(value)}
      on.close={@is_raining = false}
    />
  }
  if @is_publishing {
    <PublishDialog board={@board} on.close={@is_publishing = false}/>
  }
}
