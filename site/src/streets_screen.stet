// The crew's list of streets.
import locale
import router
import ../../share/clock { short_day }
import ../../share/street { Side }
import ../../src/account
import ../../src/sample
import ../../src/streets { ListedStreet }
import ./layout { Shell }
import ./street_forms { EditStreet, NewStreet }

view StreetsScreen() at "/streets" in Shell {
  live listed = await Server.streets.list()
  live is_coordinator = await Server.account.is_coordinator()
  live finished = @listed.filter(it => it.details.is_finished)
  var is_adding = false

  action load_sample() {
    skip if running

    id = await Server.sample.load(locale.zone_name() else "UTC")
    router.push("/streets/{id}/plan")
  }

  <title>"Streets"</title>
  <header>
    <h1>"Streets"</h1>
    if @is_coordinator {
      <button class="ghost" on.click={load_sample()}>"Load a sample street"</button>
      <button class="primary" on.click={@is_adding = true}>"Add a street"</button>
    }
  </header>
  if @listed.is_empty() { <p class="empty">"No street has been set up yet."</p> }
  <StreetList listed={@listed.filter(it => not it.details.is_finished)} may_plan={@is_coordinator}/>
  if not @finished.is_empty() {
    <details>
      <summary>"Finished streets"</summary>
      <StreetList listed={@finished} may_plan={@is_coordinator}/>
    </details>
  }
  if @is_adding { <NewStreet on.close={@is_adding = false}/> }
}

view StreetList(listed: [ListedStreet], may_plan: Bool) {
  <ul class="ruled streets">
    for street in listed { <StreetRow street={street} may_plan={may_plan}/> }
  </ul>
}

view StreetRow(street: ListedStreet, may_plan: Bool) {
  live name = street.details.name
  var is_editing = false

  <li>
    <div class="row">
      <h2><a href="/streets/{street.id}/{if may_plan { "plan" } else { "sheet" }}">{@name}</a></h2>
      if may_plan {
        <button class="ghost end" aria-label="Edit {@name}" on.click={@is_editing = true}>
          "Edit"
        </button>
      }
    </div>
    <p class="muted">
      "{street.details.length} m · {street.door_count.with_noun("door", "doors")}"
    </p>
    <Progress street={street}/>
    if @is_editing {
      <EditStreet listed={street} on.close={@is_editing = false}/>
    }
  </li>
}

view Progress(street: ListedStreet) {
  <p class="row">
    if street.published is some(published) {
      for side in Side.all {
        latest = published.stretches(side).last() else continue
        <span class="swatch {side.name}">"{side.title} {short_day(latest.pass.day)}"</span>
      }
    } else {
      <span>"Nothing is published yet."</span>
    }
    if street.waiting_count > 0 {
      <strong>"{street.waiting_count.with_noun("request", "requests")} waiting"</strong>
    }
    if street.knock_count > 0 {
      <a class="blocked" href="/streets/{street.id}/knocks">
        "{street.knock_count.with_noun("door", "doors")} to knock on"
      </a>
    }
  </p>
}
