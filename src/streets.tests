import test_tabs { css }
import server/scenarios
import ../share/fixtures { wednesday_plan }
import ./account { joined, signed_in }
import ./main { play }
import ./people { invited }
import ./scenes/households { ask_for }
import ./scenes/mill_lane { mill_lane }

with scenarios

test "a coordinator adds a street, and is told of her mistakes" with test_tabs {
  play(() => {
    tab = signed_in("admin").open_tab("/streets")
    tab.click("Add a street")
    tab.type("Name", "Mill Lane")
    tab.type("Length in metres", "5")
    tab.click("Add")
    expect tab.is_visible("Enter a length from 20 to 2,000 metres.")
    tab.type("Length in metres", "300")
    tab.type("Time zone", "Mars/Olympus")
    tab.click("Add")
    expect tab.is_visible("Enter a time zone such as Europe/London.")
    tab.type("Time zone", "Europe/London")
    tab.click("Add")
    tab.visit("/streets")
    expect tab.texts(css(".streets h2")) == ["Mill Lane"]
  })
}

test "a foreman can list streets but not add one, and a resident can do neither" {
  play(() => {
    ((foreman, _), ann) = (invited("fred", :foreman), joined("ann"))
    expect foreman.send(Server.streets.list()).is_empty()
    expect ann.send(Server.streets.list()) fails e and e.kind is :forbidden
    for person in [foreman, ann] {
      expect person.send(Server.streets.add("Mine", 300, "UTC")) fails e and e.kind is :forbidden
    }
  })
}

test "a street can be corrected and put away, but keeps its length once published" with test_tabs {
  play(() => {
    lane = mill_lane()
    tab = lane.cora.open_tab("/streets")
    tab.click("Edit Mill Lane")
    tab.type("Length in metres", "249")
    tab.click("Save")
    expect tab.is_visible("Some of its doors are further along than that.")
    tab.type("Length in metres", "250")
    tab.click("Save")
    expect tab.is_visible("250 m · 5 doors")

    lane.publish(wednesday_plan())
    tab.click("Edit Mill Lane")
    tab.type("Length in metres", "400")
    tab.click("Save")
    expect tab.is_visible("The published times depend on this, so it can't change.")
    tab.type("Length in metres", "250")
    tab.click("Put it away with the finished streets")
    tab.click("Save")
    expect tab.is_visible("Finished streets") and not tab.is_visible("Edit Mill Lane")
  })
}

test "the list counts just the requests that have had no answer" with test_tabs {
  play(() => {
    lane = mill_lane()
    ann = lane.resident("ann", "1")
    for day in [3, 4] { _ = ask_for(ann, day, "09:00", "10:00") }
    lane.answer(ask_for(ann, 5, "09:00", "10:00").id, :promise)
    expect lane.cora.open_tab("/streets").is_visible("2 requests waiting")
  })
}
