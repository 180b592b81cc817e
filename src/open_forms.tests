// What a form does when the street changes while it's open. It's Monday 1 March at 10:15.
import test_tabs { BrowserTab, css }
import time { Date }
import server/scenarios { wait }
import ../share/fixtures { march, monday_1, span, tuesday_2, wednesday_3 }
import ../share/plan { Plan }
import ./main { play }
import ./requests
import ./scenes/forms { enter_hours }
import ./scenes/storm_street { Storm, a_day_later, pass_from, storm_street, wait_until }

with scenarios, test_tabs

test "a household's form keeps its day through a publish, and the next one suggests the new day" {
  play(() => {
    (storm, is_daily) = (storm_street(), each(false, true))
    tab = storm.home("8").open_tab("/")
    tab.click("Ask for access")
    enter_hours(tab, "11:30", "12:00")
    if is_daily { tab.type("Every day until", "2027-03-07") }
    storm.lane.publish(a_day_later())
    wait(3s)
    expect tab.value("Which day") == "2027-03-03"

    tab.click("Send request")
    days: List<Int> = if is_daily { [3, 4, 5, 6, 7] } else { [wednesday_3] }
    expect storm.home("8").send(Server.requests.mine()).map(it => it.window)
      == days.map(day => span(day, "11:30", "12:00"))
    tab.click("Ask for access")
    expect tab.value("Which day") == "2027-03-04"
  })
}

test "a request that she takes down keeps its day when another screen saves a draft" {
  play(() => {
    storm = storm_street()
    cora = storm.lane.open_planner()
    cora.click("Take down a request")
    cora.type("Whose door", "5")
    enter_hours(cora, "15:00", "16:00")
    storm.lane.save_draft(a_day_later())
    wait(3s)
    cora.click("Send request")
    expect storm.home("5").send(Server.requests.mine()).map(it => it.window)
      == [span(monday_1, "15:00", "16:00")]
  })
}

fn draft_days(cora: BrowserTab) -> List<Text> {
  ["Odd side", "Even side"].map(side => {
    cora.click(side)
    cora.value("Day")
  })
}

fn is_told_of_change(cora: BrowserTab) -> Bool {
  cora.count(css("dialog"), showing: "The draft has changed") == 1
}

test "a rain day that another screen has taken isn't taken again" {
  play(() => {
    storm = storm_street()
    cora = storm.lane.open_planner()
    cora.click("Rain day…")
    storm.lane.save_draft(a_day_later())
    wait(each(3s, 0s))  // Her page may not have heard yet.
    for _ in 0..2 {
      cora.click("Shift the draft")
      expect is_told_of_change(cora)
      wait(3s)
    }

    cora.click("Cancel")
    expect draft_days(cora) == ["2027-03-02", "2027-03-04"] and cora.is_disabled("Save draft")

    cora.click("Rain day…")
    expect cora.value("The day that's lost") == "2027-03-02"
    expect cora.value("Work resumes on") == "2027-03-03"
    cora.click("Shift the draft")
    expect draft_days(cora) == ["2027-03-03", "2027-03-05"]
  })
}

test "a rain day that she closes while the line is down shifts nothing" {
  play(() => {
    cora = storm_street().lane.open_planner()
    cora.click("Rain day…")
    cora.set_network(:offline)
    cora.click("Shift the draft")
    cora.press("escape")
    cora.set_network(:ok)
    wait(10s)
    expect draft_days(cora) == ["2027-03-01", "2027-03-03"]
  })
}

// ## Whatever happens meanwhile

type Day = Int where 1 <= it <= 5  // in March

// `finish` and `undo` are the foreman's, on the odd side.
type Event =
  | draft(odd: Day, even: Day)
  | publish(odd: Day, even: Day)
  | swap_days
  | cool_longer
  | finish
  | undo
  | midnight

// It doesn't matter if the server refuses one.
fn happen(event: Event, storm: Storm) {
  lane = storm.lane
  var draft = lane.board().draft
  match event {
    :draft(odd, even) | :publish(odd, even) => {
      lane.save_draft(Plan { odd: pass_from(odd, "05:00"), even: pass_from(even, "13:00") })
      if event is :publish(_, _) { _ = lane.cora.post_call(lane.publishing()) }
    }
    :swap_days => lane.save_draft(Plan { odd: draft.even, even: draft.odd })
    :cool_longer => {
      draft.odd.cooling += 5
      lane.save_draft(draft)
    }
    :finish => _ = storm.fred.post_call(lane.stopping(:odd, :finished))
    :undo => _ = storm.fred.post_call(lane.undoing(:odd))
    :midnight => wait(2m)
  }

  wait(3s)  // An open page has heard of it by now.
}

// A day's wait is slow with a page open, so these scenes begin just before midnight.
fn late_on(day: Int) -> Storm {
  storm = storm_street()
  wait_until(day, "23:58")
  storm
}

fn day_in(tab: BrowserTab, field: Str) -> Date {
  Date.parse(tab.value(field)) else panic("it shows no day")
}

test "a request is saved for the day that its form opened with, or refused if that has passed" (
  is_by_phone: Bool,
  before: Event,
  meanwhile: [Event; 3],
) {
  set_time_limit(5m)
  play(() => {
    storm = late_on(monday_1)
    happen(before, storm)
    tab = if is_by_phone { storm.lane.open_planner() } else { storm.home("5").open_tab("/") }
    tab.click(if is_by_phone { "Take down a request" } else { "Ask for access" })
    if is_by_phone { tab.type("Whose door", "5") }
    shown = day_in(tab, "Which day")
    enter_hours(tab, "23:00", "23:59")
    for event in meanwhile {
      happen(event, storm)
      expect tab.value("Which day") == shown.text()
    }

    tab.click("Send request")
    saved = storm.home("5").send(Server.requests.mine()).map(it => it.window.day)
    if shown < storm.lane.board().now.day {
      expect saved.is_empty() and tab.has_text(css("dialog"), "passed")
    } else {
      expect saved == [shown]
    }
  })
}

// Each side's day in the saved draft, or none if it's finished.
fn days_left(storm: Storm) -> List<Date?> {
  board = storm.lane.board()
  edition = board.published else panic("it has a plan")
  draft = edition.schedule(board.length).replanned(board.stops, board.draft)
  [draft.rest(:odd)?.pass.day, draft.rest(:even)?.pass.day]
}

test "a rain day moves the days that its dialog opened with, or nothing if they've changed" (
  before: Event,
  meanwhile: [Event; 2],
) {
  set_time_limit(5m)
  play(() => {
    storm = late_on(tuesday_2)
    happen(before, storm)
    (cora, days) = (storm.lane.open_planner(), days_left(storm))
    cora.click("Rain day…")
    (lost, resume) = (day_in(cora, "The day that's lost"), day_in(cora, "Work resumes on"))
    for event in meanwhile {
      happen(event, storm)
      expect cora.value("The day that's lost") == lost.text()
      expect cora.value("Work resumes on") == resume.text()
    }

    cora.click("Shift the draft")
    if days_left(storm) != days {
      expect is_told_of_change(cora)
      cora.click("Cancel")
      expect cora.is_disabled("Save draft")
      return
    }

    cooling = storm.lane.board().draft.odd.cooling
    cora.click("Save draft")
    expect storm.lane.board().draft.odd.cooling == cooling
    expect days_left(storm) == days.map(left => left.map(day => {
      if day < lost { day } else { march(day.day + resume.day - lost.day) }
    }))
  })
}
