// The crew's list of streets.
import locale
import router
import ../../share/clock { short_day }
import ../../share/street { Side }
import ../../src/account
import ../../src/sample
import ../../src/streets { ListedStreet }
import ./layout { Field, FormButtons, Modal, Shell }

view StreetsScreen() at "/streets" in Shell {
  live listed = await Server.streets.list()
  live is_coordinator = await Server.account.is_coordinator()
  var is_adding = false

  action load_sample() {
    skip if running

    id = await Server.sample.load(locale.zone_name() else "UTC")
    router.push("/streets/{id}/plan")
  }

  <title>"Streets"</title>
  <header>
    <h1>"Streets"</h1>
    if @is_coordinator {
      <button class="ghost" on.click={load_sample()}>"Load a sample street"</button>
      <button class="primary" on.click={@is_adding = true}>"Add a street"</button>
    }
  </header>
  if @listed.is_empty() { <p class="empty">"No street has been set up yet."</p> }
  <ul class="ruled streets">
    for street in @listed {
      <StreetRow street={street} opens={if @is_coordinator { "plan" } else { "sheet" }}/>
    }
  </ul>
  if @is_adding { <NewStreet on.close={@is_adding = false}/> }
}

// `opens` names the screen that its link leads to.
view StreetRow(street: ListedStreet, opens: Str) {
  <li>
    <h2><a href="/streets/{street.id}/{opens}">{street.name}</a></h2>
    <p class="muted">"{street.length} m · {street.door_count.with_noun("door", "doors")}"</p>
    <p class="row">
      if street.published is some(plan) {
        for side in Side.all {
          <span class="swatch {side.name}">"{side.title} {short_day(plan.pass(side).day)}"</span>
        }
      } else {
        "Nothing is published yet."
      }
      if street.knock_count > 0 {
        <a class="blocked" href="/streets/{street.id}/knocks">
          "{street.knock_count.with_noun("door", "doors")} to knock on"
        </a>
      }
    </p>
  </li>
}

view NewStreet(on.close) {
  <Modal title="A new street" on.close={on.close()}>
    <form
      on.submit={
        // allow(unchecked-edit): The form only suggests this device's time zone.
        id = await Server.streets.add(form)
        router.push("/streets/{id}/doors")
      }
    >
      <Field label="Name" name="name" required autofocus/>
      <div class="fields">
        <Field label="Length in metres" name="length" inputmode="numeric" required/>
        <Field label="Time zone" name="zone" value={locale.zone_name() else "UTC"} required/>
      </div>
      <FormButtons submit="Add" on.close={on.close()}/>
    </form>
  </Modal>
}
