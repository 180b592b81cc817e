// What a form does when the street changes while it's open. It's Monday 1 March at 10:15.
import test_tabs { BrowserTab }
import server/scenarios { wait }
import ../share/clock { span }
import ./main { play }
import ./requests
import ./storm_street { a_day_later, monday, storm_street, wednesday }

with scenarios, test_tabs

fn enter_hours(tab: BrowserTab, from: Str, until: Str) {
  tab.type("From", from)
  tab.type("Until", until)
}

test "a household's form keeps its day through a publish, and the next one suggests the new day" {
  play(() => {
    (storm, is_daily) = (storm_street(), each(false, true))
    tab = storm.home("8").open_tab("/")
    tab.click("Ask for access")
    enter_hours(tab, "11:30", "12:00")
    if is_daily { tab.type("Every day until", "2027-03-07") }
    storm.lane.publish(a_day_later())
    wait(3s)
    expect tab.value("Which day") == "2027-03-03"

    tab.click("Send request")
    days: List<Int> = if is_daily { [3, 4, 5, 6, 7] } else { [wednesday] }
    expect storm.home("8").send(Server.requests.mine()).map(it => it.window)
      == days.map(day => span(day, "11:30", "12:00"))
    tab.click("Ask for access")
    expect tab.value("Which day") == "2027-03-04"
  })
}

test "a request that she takes down keeps its day when another screen saves a draft" {
  play(() => {
    storm = storm_street()
    cora = storm.lane.open_planner()
    cora.click("Take down a request")
    cora.type("Whose door", "5")
    enter_hours(cora, "15:00", "16:00")
    storm.lane.save_draft(a_day_later())
    wait(3s)
    cora.click("Send request")
    expect storm.home("5").send(Server.requests.mine()).map(it => it.window)
      == [span(monday, "15:00", "16:00")]
  })
}
