import test_tabs { css }
import server/scenarios { wait }
import ../share/fixtures { wednesday_plan }
import ./account { joined }
import ./doors
import ./main { play }
import ./people { invited }
import ./scenes/forms { fill_in }
import ./scenes/households { ask_for, carer_visit }
import ./scenes/mill_lane { mill_lane }

with scenarios

test "a resident asks for access, and later cancels" with test_tabs {
  play(() => {
    lane = mill_lane()
    lane.publish(wednesday_plan())
    tab = lane.resident("ann", "1").open_tab("/")
    tab.click("Ask for access")
    expect tab.value("Which day") == "2027-03-03"
    fill_in(tab, "2027-03-03", "09:00", "09:30")
    tab.type("What for", "carer")
    tab.type("Anything we should know", "Mum's insulin")
    tab.click("Send request")
    expect tab.texts(css(".request h3")) == ["Wed 3 Mar, 09:00–09:30"]
    expect tab.is_visible("Waiting for an answer")
    expect tab.is_visible("A carer's visit. Mum's insulin")

    tab.click("Cancel this request")
    tab.click("Cancel it")
    expect tab.is_visible("Canceled") and not tab.is_visible("Cancel this request")
  })
}

test "a time that's backward, past or far off is explained" with test_tabs {
  play(() => {
    tab = mill_lane().resident("ann", "1").open_tab("/")
    tab.click("Ask for access")
    for (day, until, message) in [
      ("2027-03-03", "08:00", "The end has to be after the start."),
      ("2027-03-01", "09:00", "That time has already passed."),
      ("2028-03-01", "09:00", "That's a year or more away."),
      ("9999-03-03", "09:00", "That's a year or more away."),
    ] {
      fill_in(tab, day, "08:00", until)
      tab.click("Send request")
      expect tab.is_visible(message)
    }
  })
}

test "a request is saved once, whatever the network does" with test_tabs {
  play(() => {
    ann = mill_lane().resident("ann", "1")
    tab = ann.open_tab("/")
    tab.click("Ask for access")
    fill_in(tab, "2027-03-03", "09:00", "09:30")
    tab.set_network(each(:lost_request(1), :lost_reply(1), :repeat(5s)), only: "requests/ask")
    tab.click("Send request")
    wait(45s)
    expect ann.send(Server.requests.mine()).size == 1
  })
}

test "a household shares its requests, and nobody else can see, make or cancel one" {
  play(() => {
    lane = mill_lane()
    asked = ask_for(lane.resident("ann", "1"), 3, "09:00", "09:30")
    expect lane.resident("al", "1").send(Server.requests.mine()) == [asked]
    for outsider in [lane.resident("bo", "3"), joined("mal"), invited("fred", :foreman).0] {
      expect outsider.send(Server.requests.mine()).is_empty()
      expect outsider.send(Server.requests.on_street(lane.id)) fails e and e.kind is :forbidden
      expect outsider.send(Server.requests.cancel(Seen.of(asked))) fails e and e.kind is :not_found
      asking = Server.requests.ask(lane.door("1").id, carer_visit(3, "10:00", "11:00"))
      expect outsider.send(asking) fails e and e.kind is :not_found
    }
  })
}

test "a household can have twenty requests at once" {
  play(() => {
    lane = mill_lane()
    ann = lane.resident("ann", "1")

    // If a neighbour's counted, the refusal would give it away.
    _ = ask_for(lane.resident("bo", "3"), 2, "09:00", "09:30")
    first = ask_for(ann, 2, "09:00", "09:30")
    for day in 3..=21 { _ = ask_for(ann, day, "09:00", "09:30") }
    expect ask_for(ann, 22, "09:00", "09:30") fails e and e.message.contains("20 requests at once")
    ann.send(Server.requests.cancel(Seen.of(first)))
    _ = ask_for(ann, 22, "09:00", "09:30")
  })
}

test "a household can't pile up requests by canceling them, but can still phone" {
  set_time_limit(2m)
  play(() => {
    lane = mill_lane()
    ann = lane.resident("ann", "1")
    first = ask_for(ann, 3, "09:00", "09:30")
    asking = Server.requests.ask(lane.door("1").id, carer_visit(3, "09:00", "09:30"))
    for _ in 2..=200 {
      ann.send(Server.requests.cancel(Seen.of(FullRequest { ..first, id: ann.send(asking) })))
    }

    expect ann.send(asking) fails e and e.message.contains("has made 200 requests")
    expect lane.cora.send(asking) succeeds
    expect ann.send(Server.requests.cancel(Seen.of(first))) succeeds
    expect ask_for(lane.resident("bo", "3"), 3, "09:00", "09:30") succeeds
  })
}

test "a door that has requests can't be removed" {
  play(() => {
    lane = mill_lane()
    _ = ask_for(lane.resident("ann", "1"), 3, "09:00", "09:30")
    expect lane.cora.send(Server.doors.remove(Seen.of(lane.door("1")))) fails e
      and e.message == "Door 1 has made requests, so it has to stay."
  })
}
