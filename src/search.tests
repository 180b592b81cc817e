// Searching and sorting the requests on the planning screen. The street is in UTC.
import test_tabs { BrowserTab, css, open_blank_tab }
import server/scenarios
import ./account { sign_in_by_form }
import ./main { play }
import ./mill_lane { ask_for }
import ./storm_street { Storm, storm_street }

with scenarios, test_tabs

const zones: [Str] = ["America/Los_Angeles", "UTC", "Asia/Tokyo"]

fn planner_in(zone: Str, storm: Storm) -> BrowserTab {
  tab = open_blank_tab()
  tab.set_time_zone(zone)
  tab.visit("/streets/{storm.lane.id}/plan")
  sign_in_by_form(tab, "admin", "a-password")
  tab
}

fn doors_found(tab: BrowserTab, search: Str) -> List<Text> {
  tab.type(css("input[type=search]"), search)
  tab.texts(css("td.door"))
}

test "a request is found by the day and hours that its row shows, and sorted by time" {
  play(() => {
    storm = storm_street()
    _ = ask_for(storm.home("11"), 19, "09:00", "09:30")
    _ = ask_for(storm.home("9"), 16, "18:00", "19:00")
    _ = ask_for(storm.home("5"), 15, "14:30", "15:00")
    _ = ask_for(storm.home("7"), 16, "06:00", "06:30")
    cora = planner_in(zones[each(0..3)], storm)
    expect doors_found(cora, "16 Mar") == ["7", "9"]
    expect doors_found(cora, "Tue") == ["7", "9"]
    expect doors_found(cora, "14:30") == ["5"]
    expect doors_found(cora, "7") == ["7"]
    expect doors_found(cora, "2027").is_empty()

    cora.click(css("th button", text: "When"))
    expect doors_found(cora, "") == ["5", "7", "9", "11"]
    cora.click(css("th button", text: "When"))
    expect doors_found(cora, "") == ["11", "9", "7", "5"]
  })
}
