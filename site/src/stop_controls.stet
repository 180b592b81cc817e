// Where the crew record how far a side got, or undo that.
import calls
import ../../share/paving { Paved }
import ../../share/stopping { Reach, Standing }
import ../../share/street { Metres, Side }
import ../../src/sheet { Run, Sheet }
import ../../src/stops
import ./layout { Field, FormButtons, Modal }

pub view StopControls(street_id: Text, sheet: Sheet, side: Side) {
  live rest = sheet.runs.first_where(it => it.work.side == side and it.work.stop is none)

  if sheet.standing.stops.along(side) is some(stop) {
    <p>
      if @rest is none {
        "The {side.name} side is finished. "
      } else {
        "The {side.name} side stopped at {stop} m. "
      }
      <UndoButton street_id={street_id} standing={sheet.standing} side={side}/>
    </p>
  } else if @rest is some(rest) {
    <StopButton street_id={street_id} standing={sheet.standing} rest={rest}/>
  }
}

view UndoButton(street_id: Text, standing: Standing, side: Side) {
  live decision = calls.deciding_on(standing)

  <button
    class="link"
    aria-label="Undo the {side.name} side's stop"
    on.click={await Server.stops.undo(street_id, @decision.seen, side)}
  >
    "Undo"
  </button>
}

view StopButton(street_id: Text, standing: Standing, rest: Run) {
  var is_open = false

  <button on.click={@is_open = true}>"Record a stop on the {rest.work.side.name} side…"</button>
  if @is_open {
    <StopDialog street_id={street_id} standing={standing} rest={rest} on.close={@is_open = false}/>
  }
}

table Way  | title: Str {
  door     | "By door"
  metres   | "In metres"
  finished | "Finished"
}

view StopDialog(street_id: Text, standing: Standing, rest: Run, on.close) {
  live decision = calls.deciding_on(standing)
  var way = Way.door
  var number = ""
  var metres: Metres? = none
  live reach: Reach? = match @way {
    :door => :door(@number)
    :metres => @metres.map(it => Reach.metres(it))
    :finished => :finished
  }

  <Modal title="How far did the {rest.work.side.name} side get?" on.close={on.close()}>
    <div class="segmented" role="group" aria-label="How to give it">
      for choice in Way.all {
        <button aria-pressed={@way == choice} on.click={@way = choice}>{choice.title}</button>
      }
    </div>
    <form
      on.submit={
        await Server.stops.record(street_id, @decision.seen, rest.work.side, @reach else return)
        on.close()
      }
    >
      if @way is :door {
        <label>
          "The last door paved"
          <select value={edit @number} required>
            <option value="">"Choose a door"</option>
            for line in rest.lines key line.number {
              <option value={line.number}>{line.number}</option>
            }
          </select>
        </label>
      } else if @way is :metres {
        <Field
          label="Metres from the low-numbered end"
          value={edit @metres}
          inputmode="numeric"
          required
        />
      }
      if @reach is some(reach) and point_on(rest, reach) is some(stop) {
        <EitherSide rest={rest} stop={stop}/>
      }
      <p class="muted">
        "What's paved keeps its published times. If the crew ran early or late, the coordinator should publish the true ones first."
      </p>
      <FormButtons submit="Record the stop" on.close={on.close()}/>
    </form>
  </Modal>
}

fn point_on(rest: Run, reach: Reach) -> Metres? {
  match reach {
    :metres(metres) => if rest.work.low <= metres <= rest.work.high { metres } else { none }
    :door(number) => rest.lines.first_where(it => it.number == number)?.metres
    :finished => rest.work.far_end()
  }
}

// The doors on either side of a stop.
view EitherSide(rest: Run, stop: Metres) {
  paved = Paved { pass: rest.work.pass, stop }

  <dl class="facts" aria-live="polite">
    <dt>"Last door paved"</dt>
    <dd>
      if rest.lines.last_where(it => paved.has(it.metres)) is some(line) {
        "{line.number}, closed {line.closure.day_and_hours()}"
      } else {
        "None on this stretch"
      }
    </dd>
    <dt>"First door not paved"</dt>
    <dd>{rest.lines.first_where(it => not paved.has(it.metres))?.number else "None"}</dd>
  </dl>
}
