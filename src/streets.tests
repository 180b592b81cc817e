import test_tabs { css }
import server/scenarios
import ./account { joined, signed_in }
import ./main { play }
import ./people { invited }

with scenarios

test "a coordinator adds a street, and is told of her mistakes" with test_tabs {
  play(() => {
    tab = signed_in("admin").open_tab("/streets")
    tab.click("Add a street")
    tab.type("Name", "Mill Lane")
    tab.type("Length in metres", "5")
    tab.click("Add")
    expect tab.is_visible("Enter a length from 20 to 2,000 metres.")
    tab.type("Length in metres", "300")
    tab.type("Time zone", "Mars/Olympus")
    tab.click("Add")
    expect tab.is_visible("Enter a time zone such as Europe/London.")
    tab.type("Time zone", "Europe/London")
    tab.click("Add")
    tab.visit("/streets")
    expect tab.texts(css(".streets h2")) == ["Mill Lane"]
  })
}

test "a foreman can list streets but not add one, and a resident can do neither" {
  play(() => {
    ((foreman, _), ann) = (invited("fred", :foreman), joined("ann"))
    expect foreman.send(Server.streets.list()).is_empty()
    expect ann.send(Server.streets.list()) fails e and e.kind is :forbidden
    for person in [foreman, ann] {
      expect person.send(Server.streets.add("Mine", 300, "UTC")) fails e and e.kind is :forbidden
    }
  })
}
