// Searching and sorting the requests on the planning screen. The street is in UTC.
import calls { Seen }
import test_tabs { BrowserTab, css, open_blank_tab }
import text_search
import server/scenarios
import ../share/clock { clock_time }
import ./account { sign_in_by_form }
import ./main { play }
import ./requests
import ./scenes/households { ask_for }
import ./scenes/storm_street { Storm, numbers, storm_street }

with scenarios, test_tabs

table Zone    | id: Str {
  los_angeles | "America/Los_Angeles"
  utc         | "UTC"
  tokyo       | "Asia/Tokyo"
}

fn planner_in(zone: Zone, storm: Storm) -> BrowserTab {
  tab = open_blank_tab()
  tab.set_time_zone(zone.id)
  tab.visit("/streets/{storm.lane.id}/plan")
  sign_in_by_form(tab, "admin", "a-password")
  tab
}

fn doors_found(tab: BrowserTab, search: Str) -> List<Text> {
  tab.type(css("input[type=search]"), search)
  tab.texts(css("td.door"))
}

test "a request is found by the day and hours that its row shows, and sorted by time" {
  play(() => {
    storm = storm_street()
    _ = ask_for(storm.home("11"), 19, "09:00", "09:30")
    _ = ask_for(storm.home("9"), 16, "18:00", "19:00")
    _ = ask_for(storm.home("5"), 15, "14:30", "15:00")
    _ = ask_for(storm.home("7"), 16, "06:00", "06:30")
    cora = planner_in(each(:los_angeles, :utc, :tokyo), storm)
    expect doors_found(cora, "16 Mar") == ["7", "9"]
    expect doors_found(cora, "Tue") == ["7", "9"]
    expect doors_found(cora, "14:30") == ["5"]
    expect doors_found(cora, "7") == ["7"]
    expect doors_found(cora, "2027").is_empty()

    cora.click(css("th button", text: "When"))
    expect doors_found(cora, "") == ["5", "7", "9", "11"]
    cora.click(css("th button", text: "When"))
    expect doors_found(cora, "") == ["11", "9", "7", "5"]
  })
}

type Day = Int where 2 <= it <= 31
type HalfHour = Int where 0 <= it <= 46
type Fate = waiting | parking | canceled | moved_out
data Visit { day: Day, half_hour: HalfHour, fate: Fate }

fn add_visit(storm: Storm, number: Str, visit: Visit) {
  (home, from) = (storm.home(number), visit.half_hour * 30)
  asked = ask_for(home, visit.day, clock_time(from), clock_time(from + 30))
  if visit.fate is :parking { storm.lane.answer(asked.id, :offer_parking, "The yard") }
  if visit.fate is :canceled | :moved_out { home.send(Server.requests.cancel(Seen.of(asked))) }
  if visit.fate is :moved_out { storm.lane.hand_over(number) }
}

// No row shows these, though they could be in what's behind one.
const unshown_words: [Str] = ["2027", "PM", "March", "yard", "066"]

test "a word finds just the rows that show it, wherever she is" (zone: Zone, visits: [Visit; 3]) {
  set_time_limit(5m)
  play(() => {
    storm = storm_street()
    for index, visit in visits { add_visit(storm, numbers[index], visit) }
    cora = planner_in(zone, storm)
    rows = List.filled_by(visits.size, index => {
      cora.texts(css("tbody tr:nth-child({index + 1}) td:not(:last-child)")).join(" ")
    })

    for word in Set.of("{rows.join(" ")} {unshown_words.join(" ")}".split(' ').list()) {
      showing = rows.filter(row => text_search.contains(row, word)).map(row => Text(row.cut(' ').0))
      expect (word, doors_found(cora, word)) == (word, showing)
    }
  })
}
