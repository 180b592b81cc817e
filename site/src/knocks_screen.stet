// The doors whose times have changed, in the order of a walk up one side and back down the other.
import calls
import ../../src/knocks { ListedKnock }
import ./street_layout { StreetLayout }

view KnocksScreen(id: Text) at "/streets/{id}/knocks" in StreetLayout {
  live listed = await Server.knocks.list(id)
  live left = @listed.count(it => it.news.outcome is :to_knock)

  <header class="checklist">
    <hgroup>
      <h2>
        if @left == 0 {
          "No doors to knock on"
        } else {
          "{@left.with_noun("door", "doors")} to knock on"
        }
      </h2>
      <p>
        "A door is listed when its published times change. Go up the odd side, and back down the even."
      </p>
    </hgroup>
    if @left > 0 { <button on.click={Window.print()}>"Print"</button> }
  </header>
  <ul class="ruled checklist">
    for knock in @listed key knock.news.door_id { <KnockRow knock={knock}/> }
  </ul>
}

view KnockRow(knock: ListedKnock) {
  live decision = calls.deciding_on(knock.news)
  live number = knock.door.number

  <li
    class="knock {knock.door.spot.side.name}"
    class.done={knock.news.outcome is not :to_knock}
    tabindex="-1"
  >
    <h3>{@number}</h3>
    <div>
      <p><strong>{knock.news.now.day_and_hours()}</strong></p>
      if knock.news.has_changed_back() {
        <p class="muted">"Back to the earlier times"</p>
      } else {
        <p class="muted">"Was " <del>{knock.news.was.day_and_hours()}</del></p>
      }
      for index, clash in knock.clashes key index {
        <p class="blocked">"They asked for {clash.hours()}, which this blocks."</p>
      }
    </div>
    <div class="row end">
      if knock.news.outcome is :to_knock {
        <button
          aria-label="Told door {@number}"
          on.click={await Server.knocks.record(@decision.seen, :told)}
        >
          "Told"
        </button>
        <button
          aria-label="Left a card at door {@number}"
          on.click={await Server.knocks.record(@decision.seen, :card_left)}
        >
          "Left a card"
        </button>
      } else {
        <span class="eyebrow">{knock.news.outcome.title}</span>
        <button
          class="ghost"
          aria-label="Undo door {@number}"
          on.click={await Server.knocks.record(@decision.seen, :to_knock)}
        >
          "Undo"
        </button>
      }
    </div>
  </li>
}
