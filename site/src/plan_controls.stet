// The controls in the planning screen's form.
import editing { Draft }
import widgets/tabs
import widgets/toasts
import ../../share/plan { Plan }
import ../../share/schedule { Schedule }
import ../../share/street { Side }
import ../../src/plans { Board }
import ../../src/requests { FullRequest }
import ./outlook
import ./pass_fields { PassFields }

// A tab for each side, with the settings for whatever is left of it.
pub view SideControls(edit draft: Draft<Plan>, edit side: Side, trial: Schedule) {
  <tabs.Tabs
    id="sides"
    aria-label="Sides"
    items={Side.all}
    selected={@side}
    on.select={@side = value}
  >
    view label(choice) { <span class="swatch {choice.name}">{choice.title}</span> }
  </tabs.Tabs>
  <tabs.Panel id="sides" class={@side.name}>
    if trial.rest(@side) is some(rest) {
      if not trial.paving.along(@side).is_empty() {
        <p class="muted rest">
          "For the rest, from {rest.extent()}."
          if rest.pass.pause != trial.plan.pass(@side).pause {
            " The pause is on paved road, so it has no effect."
          }
        </p>
      }
      match @side {
        :odd => <PassFields pass={edit @draft.odd} length={trial.length}/>
        :even => <PassFields pass={edit @draft.even} length={trial.length}/>
      }
    } else {
      <p class="muted rest">"This side is finished, so there's nothing left to plan."</p>
    }
  </tabs.Panel>
}

// The buttons that replace the whole draft. Rain day's dialog has a form of its own, so the screen
// draws that outside this one.
pub view PlanTools(
  side: Side,
  in_play: [FullRequest],
  trial: Schedule,
  board: Board,
  on.replace: Plan,
  on.rain,
) {
  fn find_a_fit() {
    better = outlook.suggestion(in_play, trial, side, board)
    if better == trial.plan {
      return toasts.show("No better fit was found for the {side.name} side on that day.")
    }

    on.replace(better)
  }

  <div class="row tools">
    <button
      type="button"
      class="small"
      data-tip="Try other starts, directions and pauses for this side"
      disabled={trial.rest(side) is none}
      on.click={find_a_fit()}
    >
      "Find a fit"
    </button>
    <button type="button" class="small" disabled={trial.days().is_empty()} on.click={on.rain()}>
      "Rain day…"
    </button>
    if board.published is some(edition) and edition.plan != trial.plan {
      <button
        type="button"
        class="small ghost"
        data-tip="Go back to the published plan"
        on.click={on.replace(edition.plan)}
      >
        "Revert"
      </button>
    }
  </div>
}
