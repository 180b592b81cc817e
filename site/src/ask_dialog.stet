// The form that asks for access.
import text_search
import time { Date }
import widgets/combobox { Option, SearchableSelect }
import widgets/toasts
import ../../share/request { Ask, Daily, Purpose, max_days }
import ../../src/doors
import ../../src/requests
import ./layout { Field, FormButtons, Modal }

// `children` has to have a field that's named door_id.
pub view AskDialog(title: Str, day: Date, on.close, children: view()) {
  // `day` follows the plan and the clock, but a visit doesn't move with them.
  var suggested_day = day

  <Modal title={title} on.close={on.close()}>
    <form
      on.submit={
        // allow(unchecked-edit): The form only suggests a day.
        await send(form)
        on.close()
      }
    >
      children()
      <Field label="Which day" name="day" type="date" value={@suggested_day} required/>
      <div class="fields">
        <Field label="From" name="from" type="time" required/>
        <Field label="Until" name="until" type="time" required/>
      </div>
      <div class="fields repeat">
        <Field label="Every day until" name="last_day" type="date"/>
        <label><input name="is_weekdays_only" type="checkbox"/> "Weekdays only"</label>
        <small class="muted">"Optional, for up to {max_days} days at a time."</small>
      </div>
      <label>
        "What for"
        <select name="purpose">
          for purpose in Purpose.all { <option value={purpose.name}>{purpose.title}</option> }
        </select>
      </label>
      <label>"Anything we should know" <textarea name="details"></textarea></label>
      <p class="muted">
        "Only the household and the coordinators can read why. The foreman gets just the address and the time."
      </p>
      <FormButtons submit="Send request" on.close={on.close()}/>
    </form>
  </Modal>
}

fn send(door_id: Text, wanted: Ask, last_day: Date?, is_weekdays_only: Bool) {
  if last_day is some(last) {
    daily = Daily { last_day: last, is_weekdays_only }
    count = await Server.requests.ask_daily(door_id, wanted, daily)
    toasts.show("Added {count.with_noun("request", "requests")}.", kind: :success)
  } else {
    _ = await Server.requests.ask(door_id, wanted)
  }
}

// The same form, for a coordinator who has a resident on the phone.
pub view TakeDownDialog(street_id: Text, day: Date, on.close) {
  live listed = Server.doors.list(street_id)
  live options =
    (@listed else []).map(door => Option { value: door.id, label: door.details.number })
  var search = ""

  <AskDialog title="A request by phone or at the door" day={day} on.close={on.close()}>
    <label>
      "Whose door"
      <SearchableSelect
        name="door_id"
        options={@options.filter(it => text_search.contains(it.label, @search))}
        on.search={@search = value}
        required
      />
    </label>
  </AskDialog>
}
