// Getting the first plan's times to the doors where nobody can sign in.
import test_tabs { css }
import server/scenarios
import ../share/fixtures { monday_8 }
import ./home
import ./knocks
import ./main { play }
import ./people { invited }
import ./scenes/elm_road { odd_side_from, unplanned_elm_road }

with scenarios

const just_offline = "Just the doors where nobody can sign in"

test "the first plan says how many doors need a letter, and she prints just those" with test_tabs {
  play(() => {
    lane = unplanned_elm_road()
    _ = lane.resident("ann", "5")
    lane.save_draft(odd_side_from(monday_8, "08:00"))
    cora = lane.open_planner()
    cora.click("Publish…")
    expect cora.has_text(
      css("dialog .alert"),
      "2 doors have nobody who can sign in. They need a letter with their times",
    )
    cora.click("Publish")
    expect lane.cora.send(Server.knocks.list(lane.id)).is_empty()

    cora.click("Letters")
    expect cora.count(css(".letter")) == 3
    cora.click(just_offline)
    expect cora.texts(css(".letter h2")) == ["7 Elm Road", "8 Elm Road"]
    expect cora.texts(css(".letter .lead"))
      == ["Monday 8 March, 10:00–12:30", "Friday 12 March, 10:00–12:30"]

    cora.click("Plan")
    cora.type("Day", "2027-03-09")
    cora.click("Publish…")
    expect cora.is_visible("Publish this plan?")
      and not cora.has_text(css("dialog[open]"), "letter")
  })
}

test "a door needs no letter while someone there can sign in, but does once they're disabled"
    with test_tabs {
  play(() => {
    (lane, (ann, ann_id)) = (unplanned_elm_road(), invited("ann"))
    ann.send(Server.home.open(lane.door("5").code))
    _ = (lane.resident("bo", "7"), lane.resident("cy", "8"))
    is_disabled = each(false, true)
    lane.cora.send(Server.people.set_disabled(ann_id, is_disabled))
    cora = lane.open_planner()
    cora.click("Publish…")
    expect cora.has_text(css("dialog[open]"), "letter") == is_disabled
    expect cora.has_text(css("dialog[open]"), "1 door has nobody who can sign in.") == is_disabled
    for label in ["Publish", "Letters", just_offline] { cora.click(label) }
    expect cora.texts(css(".letter h2, .empty"))
      == [if is_disabled { "5 Elm Road" } else { "Someone can sign in at every door." }]
  })
}
