import tasks
import test_tabs { css }
import server/scenarios { wait }
import ../share/fixtures { monday_8, span, tuesday_9 }
import ./knocks
import ./main { play }
import ./people { invited }
import ./requests
import ./scenes/elm_road { elm_road, odd_side_from }
import ./scenes/households { carer_visit }
import ./scenes/lane { Lane }

with scenarios

// Cora takes down a request for Monday, promises it and withdraws that. Returns its id.
fn let_down(lane: Lane, number: Str, from: Str, until: Str) -> Text {
  id = lane.cora.send(Server.requests.ask(lane.door(number).id, carer_visit(monday_8, from, until)))
  promise_and_withdraw(lane, id)
  id
}

fn promise_and_withdraw(lane: Lane, id: Str) {
  lane.answer(id, :promise)
  lane.answer(id, :withdraw, "The paver is late")
}

fn all_listed(lane: Lane) -> List<ListedWithdrawal> {
  lane.cora.send(Server.withdrawals.list(lane.id))
}

fn to_tell(lane: Lane) -> List<Text> {
  all_listed(lane).filter(it => not it.is_told).map(it => it.door_number)
}

test "a withdrawal is listed until she says that she's told them, which she can undo" {
  set_time_limit(2m)
  play(() => {
    lane = elm_road()
    id = let_down(lane, "7", "13:00", "14:00")
    expect to_tell(lane) == ["7"] and lane.cora.send(Server.knocks.list(lane.id)).is_empty()
    lane.answer(id, :offer_parking, "The church")
    shown = all_listed(lane)[0]
    expect shown.withdrawal.reason == "The paver is late"
    expect shown.window == span(monday_8, "13:00", "14:00")

    ticking = Server.withdrawals.record(Seen.of(shown), true)
    for other in [invited("fred", :foreman).0, lane.resident("ann", "5")] {
      expect other.send(Server.withdrawals.list(lane.id)) fails e and e.kind is :forbidden
      expect other.send(ticking) fails e and e.kind is :forbidden
    }

    expect to_tell(lane) == ["7"]
    lane.cora.send(ticking)
    expect to_tell(lane).is_empty()
    lane.cora.send(Server.withdrawals.record(Seen.of(all_listed(lane)[0]), false))
    expect to_tell(lane) == ["7"]
    wait(24h * 8)
    expect to_tell(lane) == ["7"]
  })
}

test "the earliest time is first, a new promise takes one off, and none holds up publishing" {
  play(() => {
    lane = elm_road()
    _ = let_down(elm_road(), "8", "07:00", "08:00")  // That's another street.
    _ = let_down(lane, "5", "14:00", "15:00")
    id = let_down(lane, "7", "13:00", "14:00")
    expect to_tell(lane) == ["7", "5"]
    lane.answer(id, :promise)
    expect to_tell(lane) == ["5"]
    lane.publish(odd_side_from(tuesday_9, "08:00"))
    expect to_tell(lane) == ["5"]
  })
}

test "a tick that races with a new promise and its withdrawal never hides the second" {
  set_time_limit(2m)
  play(() => {
    (lane, (dee, _)) = (elm_road(), invited("dee", :coordinator))
    id = let_down(lane, "7", "13:00", "14:00")
    ticking = Server.withdrawals.record(Seen.of(all_listed(lane)[0]), true)
    simulate(only: [], () => {
      _ = tasks.map_index(2, i => {
        if i == 0 { _ = dee.post_call(ticking) } else { promise_and_withdraw(lane, id) }
      })
    })

    expect to_tell(lane) == ["7"]
  })
}

test "a household says that it has seen a withdrawal, and a second one is listed afresh"
    with test_tabs {
  play(() => {
    lane = elm_road()
    (ann, id) = (lane.resident("ann", "5"), let_down(lane, "5", "14:00", "15:00"))
    (tab, first) = (ann.open_tab("/"), all_listed(lane)[0])
    expect tab.is_visible("The paver is late") and to_tell(lane) == ["5"]
    tab.click("I've seen this")
    expect all_listed(lane).is_empty() and not tab.is_visible("I've seen this")

    // The second has the same reason, and is given on the same day.
    promise_and_withdraw(lane, id)
    expect lane.cora.send(Server.withdrawals.record(Seen.of(first), true)) fails e
      and e.code == "changed_elsewhere"
    expect ann.send(Server.withdrawals.acknowledge(Seen.of(first.withdrawal))) fails e
      and e.code == "changed_elsewhere"
    expect to_tell(lane) == ["5"]

    tab.reload()
    tab.click("Cancel this request")
    tab.click("Cancel it")
    expect all_listed(lane).is_empty()
  })
}

test "the button stays beside the reason after another answer, or once the time has passed"
    with test_tabs {
  set_time_limit(2m)
  play(() => {
    lane = elm_road()
    lane.answer(let_down(lane, "5", "14:00", "15:00"), each(:offer_parking, :close), "The church")
    wait(24h * 8)
    tab = lane.resident("ann", "5").open_tab("/")
    expect to_tell(lane) == ["5"] and tab.count(css(".reply button")) == 1
    tab.click(css(".reply.is-withdrawn button"))
    expect all_listed(lane).is_empty()
  })
}

test "an Undo doesn't bring back a withdrawal that its household has since seen" {
  play(() => {
    lane = elm_road()
    (ann, _) = (lane.resident("ann", "5"), let_down(lane, "5", "14:00", "15:00"))
    lane.cora.send(Server.withdrawals.record(Seen.of(all_listed(lane)[0]), true))
    undoing = Server.withdrawals.record(Seen.of(all_listed(lane)[0]), false)
    ann.send(Server.withdrawals.acknowledge(Seen.of(ann.send(Server.withdrawals.unseen())[0])))
    expect lane.cora.send(undoing) fails e and e.message.contains("already been dealt with")
    expect all_listed(lane).is_empty()
  })
}

test "new occupants leave a withdrawal to tell, and nobody else can say that they've seen it" {
  play(() => {
    lane = elm_road()
    ann = lane.resident("ann", "5")
    lane.answer(let_down(lane, "5", "14:00", "15:00"), :close, "You're moving out.")
    lane.hand_over("5")
    shown = all_listed(lane)[0]
    (bo, cy, (fred, _)) =
      (lane.resident("bo", "5"), lane.resident("cy", "7"), invited("fred", :foreman))
    for other in [ann, bo, cy, fred, lane.cora] {
      expect other.send(Server.withdrawals.unseen()).is_empty()
      expect other.send(Server.withdrawals.acknowledge(Seen.of(shown.withdrawal))) fails e
        and e.kind is :not_found
    }

    expect to_tell(lane) == ["5"] and shown.has_moved_out
  })
}

test "she works through the list, and the planning screen counts what's left" with test_tabs {
  play(() => {
    lane = elm_road()
    lane.answer(let_down(lane, "5", "14:00", "15:00"), :close, "You're moving out.")
    lane.hand_over("5")
    _ = let_down(lane, "7", "13:00", "14:00")
    (cora, left) = (lane.open_planner(), css(".checklist li:not(.done) h3"))
    cora.click("Households to tell: 2 left")
    expect cora.texts(left) == ["7", "5"]
    expect cora.texts(css(".checklist li p")) == [
      "Mon 8 Mar, 13:00–14:00", "The paver is late",
      "Mon 8 Mar, 14:00–15:00", "Earlier occupants The paver is late",
    ]

    cora.click("Told door 7, Mon 8 Mar, 13:00–14:00")
    expect cora.texts(left) == ["5"] and cora.is_visible("Households to tell: 1 left")
    for label in ["Plan", "Households to tell: 1 left", "Told door 5, Mon 8 Mar, 14:00–15:00"] {
      cora.click(label)
    }

    expect cora.texts(css("main h2")) == ["No households to tell"]
    cora.click("Plan")
    expect cora.is_visible("Households to tell: 0 left")
    cora.click("Households to tell")
    cora.click("Undo door 7, Mon 8 Mar, 13:00–14:00")
    expect cora.texts(left) == ["7"]

    fred = invited("fred", :foreman).0.open_tab("/streets/{lane.id}/sheet")
    expect not fred.screen().contains("to tell")
    fred.visit("/streets/{lane.id}/tell")
    expect fred.is_visible("Back to the start") and fred.count(css(".checklist li")) == 0
  })
}

test "a second click doesn't tick off the next household" with test_tabs {
  set_time_limit(2m)
  play(() => {
    lane = elm_road()
    for number in ["5", "7"] { _ = let_down(lane, number, "14:00", "15:00") }
    cora = lane.cora.open_tab("/streets/{lane.id}/tell")
    cora.point_at("Told door 5, Mon 8 Mar, 14:00–15:00", 10.0, 10.0)
    outcomes: List<List<Text>> = [["7"], ["5", "7"]]
    for expected in outcomes {
      cora.pointer_down()
      cora.pointer_up()
      wait(1s)
      expect to_tell(lane) == expected
    }
  })
}
