// A letter for each door, to print and cut out.
import ../../share/clock { long_day }
import ../../share/street { address }
import ../../src/doors
import ../../src/plans
import ../../src/streets
import ./street_layout { StreetLayout }

view LettersScreen(id: Text) at "/streets/{id}/letters" in StreetLayout {
  live about = await Server.streets.one(id)
  live listed = await Server.doors.list(id)
  live site_url = await Server.doors.site_url()
  live board = await Server.plans.board(id)
  var is_for_offline = false
  live chosen = @listed.filter(it => not (@is_for_offline and @board.signed_up.has(it.details)))

  <div class="row screen-only">
    <p class="muted">
      "A code opens that household's requests, so deliver each letter sealed."
      if @about.published is none { " Once you've published a plan, they'll have its times too." }
    </p>
    <label class="end">
      <input type="checkbox" checked={edit @is_for_offline}/>
      "Just the doors where nobody can sign in"
    </label>
    <button class="primary" on.click={Window.print()}>"Print"</button>
  </div>
  if @listed.is_empty() {
    <p class="empty">"There will be a letter here for each door."</p>
  } else if @chosen.is_empty() {
    <p class="empty">"Someone can sign in at every door."</p>
  }
  <div class="letters">
    for door in @chosen {
      <article class="letter stack">
        <h2>{address(door.details.number, @about.details.name)}</h2>
        <p>"Your street is being resurfaced, which will close your driveway for a few hours."</p>
        if door.closure is some(closure) {
          <p class="lead">"{long_day(closure.day)}, {closure.hours()}"</p>
        }
        <p>
          "For the latest times, or to ask for access for a delivery or a carer, go to "
          <strong>{@site_url}</strong>
          " and enter this code."
        </p>
        <p class="code">{door.code}</p>
      </article>
    }
  </div>
}
