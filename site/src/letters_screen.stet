// A letter for each door, to print and cut out.
import ../../share/clock { long_day }
import ../../share/street { address }
import ../../src/doors
import ../../src/streets
import ./street_layout { StreetLayout }

view LettersScreen(id: Text) at "/streets/{id}/letters" in StreetLayout {
  live about = await Server.streets.one(id)
  live listed = await Server.doors.list(id)
  live site_url = await Server.doors.site_url()

  <div class="row screen-only">
    <p class="muted">
      "A code opens that household's requests, so deliver each letter sealed."
      if @about.published is none { " Once you've published a plan, they'll have its times too." }
    </p>
    <button class="primary end" on.click={Window.print()}>"Print"</button>
  </div>
  if @listed.is_empty() {
    <p class="empty">"There will be a letter here for each door."</p>
  }
  <div class="letters">
    for door in @listed {
      <article class="letter stack">
        <h2>{address(door.details.number, @about.details.name)}</h2>
        <p>"Your street is being resurfaced, which will close your driveway for a few hours."</p>
        if door.closure is some(closure) {
          <p class="lead">"{long_day(closure.day)}, {closure.hours()}"</p>
        }
        <p>
          "For the latest times, or to ask for access for a delivery or a carer, go to "
          <strong>{@site_url}</strong>
          " and enter this code."
        </p>
        <p class="code">{door.code}</p>
      </article>
    }
  </div>
}
