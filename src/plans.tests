import test_tabs { css }
import time { Date }
import server/scenarios { becomes_true, kill, start, wait }
import ../share/fixtures { span, wednesday_plan }
import ./main { play }
import ./scenes/households { ask_for, home_of }
import ./scenes/mill_lane { mill_lane, odd_side_on }

with scenarios

test "a resident is told nothing of a draft, and sees it once it's published" with test_tabs {
  play(() => {
    lane = mill_lane()
    ann = lane.resident("ann", "1").open_tab("/")
    cora = lane.open_planner()
    cora.type("Day", "2027-03-03")
    cora.type("Start", "420")
    cora.type("Direction", "down")
    cora.type("Pace", "200")
    cora.type("Pause for", "30")
    cora.type("Cooling", "60")
    cora.click("Save draft")
    wait(5s)
    expect ann.is_visible("No date has been set yet.")

    // From 07:00, 250 metres take 75 minutes, and the pause at 150 metres adds 30.
    cora.click("Publish…")
    cora.type("A note for residents", "Please move your cars.")
    cora.click("Publish")
    expect becomes_true(5s, () => ann.texts(css(".closure .hours")) == ["08:45–10:15"])
    expect ann.is_visible("Wednesday 3 March") and ann.is_visible("Please move your cars.")
  })
}

test "a later draft leaves the published times alone, and both outlast a restart" {
  play(() => {
    lane = mill_lane()
    ann = lane.resident("ann", "1")
    lane.publish(wednesday_plan())
    lane.save_draft(odd_side_on(5))
    kill()
    start([])
    expect home_of(ann).closure == span(3, "08:30", "11:00")
    expect lane.board().draft == odd_side_on(5)
  })
}

test "a draft that someone else has changed isn't published or overwritten unseen" {
  play(() => {
    lane = mill_lane()
    lane.save_draft(wednesday_plan())
    stale_publish = lane.publishing()
    lane.save_draft(odd_side_on(5))
    expect lane.cora.send(stale_publish) fails e and e.code == "changed_elsewhere"
    stale_save = Server.plans.save_draft(lane.id, Edit.of(wednesday_plan(), odd_side_on(4)))
    expect lane.cora.send(stale_save) fails e and e.code == "changed_elsewhere"
    expect lane.board().published is none
  })
}

test "a plan that can't be carried out isn't published" {
  play(() => {
    lane = mill_lane()
    var both_sides = wednesday_plan()
    both_sides.even.start = 9 * 60
    expect lane.publish(both_sides) fails e
      and e.message == "The crew would be on both sides at once."
  })
}

test "a side that's done may stay in the past, but no side can be moved there" {
  play(() => {
    lane = mill_lane()
    lane.publish(wednesday_plan())
    wait(72h)
    expect lane.publish(odd_side_on(2)) fails e
      and e.message == "The odd side's day has already passed."
    lane.publish(odd_side_on(4))
    expect lane.board().published?.number == 2
  })
}

test "a plan with a mistyped year isn't published over a promise" {
  play(() => {
    lane = mill_lane()
    lane.answer(ask_for(lane.resident("ann", "1"), 3, "09:00", "10:00").id, :promise)
    var mistyped = wednesday_plan()
    mistyped.odd.day = Date.of(each(2028, 2032), 3, 3) else panic("no such day")
    expect lane.publish(mistyped) fails e
      and e.message == "The odd side's day is a year or more away."
  })
}

test "a resident's page follows the street's clock through the closure" with test_tabs {
  play(() => {
    // It's 04:00 in New York, and door 1 closes from 08:30 to 11:00.
    lane = mill_lane("America/New_York")
    lane.publish(odd_side_on(1))
    ann = lane.resident("ann", "1")
    for phase in ["will be closed", "is closed now", "was due to reopen"] {
      tab = ann.open_tab("/")
      expect tab.has_text(css(".closure"), phase)
      tab.close()
      wait(5h)
    }
  })
}
