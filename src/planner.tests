// Scenes on the planning screen.
import test_tabs { BrowserTab, css }
import server/scenarios { becomes_true, wait }
import ../share/fixtures {
  march, monday_1, span, thursday_4, tuesday_2, wednesday_3, wednesday_plan,
}
import ../share/plan { PauseLength, Plan }
import ../share/street { Metres }
import ./home
import ./main { play }
import ./people { invited }
import ./scenes/forms { fill_in }
import ./scenes/households { ask_for, home_of }
import ./scenes/lane { to_knock }
import ./scenes/mill_lane { mill_lane, odd_side_on }
import ./scenes/storm_street { Storm, a_day_later, pass_from, storm_street, wait_until }

with scenarios

const tell_them_yourself = "Nobody at this door can sign in, so tell them yourself too."

test "a coordinator moves the start until a request comes clear, and promises it" with test_tabs {
  play(() => {
    lane = mill_lane()
    lane.publish(wednesday_plan())
    (ann, bo) = (lane.resident("ann", "1"), lane.resident("bo", "2"))
    _ = ask_for(ann, 3, "08:00", "09:00")
    _ = ask_for(bo, 3, "09:00", "10:00")
    cora = lane.open_planner()
    expect cora.texts(css("td.fit")) == ["Blocked", "Clear"]
    cora.type("Start", "505")
    expect cora.texts(css("td.fit")) == ["Blocked", "Clear"]
    cora.type("Start", "510")
    expect cora.texts(css("td.fit")) == ["Clear", "Clear"]

    cora.click("Answer door 1, Wed 3 Mar, 08:00–09:00")
    expect cora.texts(css("dialog dd"))
      == ["Blocked · closed Wed 3 Mar, 08:30–11:00", "Clear · closed Wed 3 Mar, 09:00–11:30"]
    expect not cora.is_visible("Promise access") and not cora.is_visible(tell_them_yourself)
    cora.click("Cancel")

    cora.click("Publish…")
    cora.click("Publish")
    cora.click("Answer door 1, Wed 3 Mar, 08:00–09:00")
    cora.click("Tell the household")
    expect ann.open_tab("/").texts(css(".request .eyebrow")) == ["Access promised"]
  })
}

test "she has to withdraw a promise to publish over it, and the resident reads why" with test_tabs {
  play(() => {
    lane = mill_lane()
    lane.publish(wednesday_plan())
    resident = lane.resident("ann", "1")
    lane.answer(ask_for(resident, 3, "11:00", "12:00").id, :promise)
    (cora, ann) = (lane.open_planner(), resident.open_tab("/"))
    cora.type("Start", "540")
    expect cora.is_disabled("Publish…") and cora.texts(css("td.fit")) == ["Breaks a promise"]
    expect cora.has_text(css(".verdict"), "This breaks your promise to door 1 (11:00–12:00).")

    cora.click("Open door 1, Wed 3 Mar, 11:00–12:00")
    cora.type("Why you can't keep it", "The asphalt plant opens late.")
    cora.click("Withdraw promise")
    cora.click("Publish…")
    cora.click("Publish")
    expect becomes_true(5s, () => ann.is_visible("09:30–12:00"))
    expect ann.is_visible("The asphalt plant opens late.")
    expect ann.texts(css(".request .eyebrow")) == ["Promise withdrawn"]
    expect ann.is_visible("As things stand, your driveway will be closed during this.")
  })
}

test "she takes down a request by phone, and offers parking" with test_tabs {
  play(() => {
    lane = mill_lane()
    cora = lane.open_planner()
    cora.click("Take down a request")
    cora.type("Whose door", "4")
    fill_in(cora, "2027-03-03", "13:00", "14:00")
    cora.click("Send request")
    cora.click("Answer door 4, Wed 3 Mar, 13:00–14:00")
    expect cora.is_visible(tell_them_yourself)
    cora.click("Offer parking")
    cora.type("Where they can park", "Behind the church")
    cora.click("Tell the household")

    bo = lane.resident("bo", "4").open_tab("/")
    expect bo.texts(css(".request .eyebrow")) == ["Parking offered"]
    expect bo.is_visible("Behind the church")
  })
}

test "she's warned that a household whose only account is disabled won't see her reason"
    with test_tabs {
  play(() => {
    (lane, (ann, ann_id)) = (mill_lane(), invited("ann"))
    ann.send(Server.home.open(lane.door("1").code))
    lane.answer(ask_for(ann, 3, "11:00", "12:00").id, :promise)
    lane.cora.send(Server.people.set_disabled(ann_id, true))
    cora = lane.open_planner()
    cora.click("Open door 1, Wed 3 Mar, 11:00–12:00")
    expect cora.is_visible(tell_them_yourself)
  })
}

test "after a rain day she shifts what's left, and gets just those doors" with test_tabs {
  play(() => {
    lane = mill_lane()
    lane.publish(odd_side_on(5))
    ann = lane.resident("ann", "1")
    for day in [2, 8, 9] { _ = ask_for(ann, day, "09:00", "10:00") }

    // The even side was paved on Wednesday, and it's raining on Friday.
    wait(96h)
    cora = lane.open_planner()
    expect cora.is_visible("2 of 2 requests clear")
    cora.click("Rain day…")
    expect cora.value("Work resumes on") == "2027-03-08"
    cora.click("Shift the draft")
    expect cora.texts(css(".verdict p"))
      == ["1 of 2 requests clear", "A private draft. It would change the times at 3 doors."]

    cora.click("Publish…")
    expect cora.texts(css("dialog dd"))
      == ["Monday 8 March, 08:00–13:30", "Wednesday 3 March, 12:00–17:30", "1, 3, 5"]
    cora.click("Publish")
    cora.visit("/streets/{lane.id}/knocks")
    expect cora.texts(css(".knock h3")) == ["1", "3", "5"]
  })
}

test "work can't resume before the rain, and a shift can be reverted" with test_tabs {
  play(() => {
    lane = mill_lane()
    lane.publish(wednesday_plan())
    cora = lane.open_planner()
    cora.click("Rain day…")
    cora.type("Work resumes on", "2027-03-03")
    cora.click("Shift the draft")
    expect cora.is_visible("Choose a day after the one that's lost.")
    cora.type("Work resumes on", "2027-03-05")
    cora.click("Shift the draft")
    expect cora.texts(css(".chart .day")) == ["Friday 5 March"]
    cora.click("Revert")
    expect cora.is_visible("This is the plan that residents have.") and cora.is_disabled("Publish…")
  })
}

test "Find a fit moves the controls, and says when it can do no more" with test_tabs {
  play(() => {
    lane = mill_lane()
    lane.publish(wednesday_plan())
    _ = ask_for(lane.resident("ann", "1"), 3, "08:00", "09:00")
    cora = lane.open_planner()
    cora.click("Find a fit")
    expect cora.value("Start") == "510" and cora.is_visible("1 of 1 request clear")
    cora.click("Find a fit")
    expect cora.is_visible("No better fit was found for the odd side on that day.")
  })
}

test "Find a fit doesn't have the crew start at a time that has passed" with test_tabs {
  play(() => {
    lane = mill_lane()
    var today = odd_side_on(1)
    today.odd.start = 9 * 60 + 30
    lane.publish(today)

    // Starting at 08:30 would clear this, but it's already 09:00.
    _ = ask_for(lane.resident("ann", "1"), 1, "11:30", "14:00")
    cora = lane.open_planner()
    cora.click("Find a fit")
    expect cora.value("Start") == "690" and cora.value("Direction") == "down"
  })
}

test "she's asked before she leaves an unsaved draft" with test_tabs {
  play(() => {
    cora = mill_lane().open_planner()
    cora.type("Start", "510")
    cora.click("Letters")
    expect cora.address().ends_with("/plan")
    cora.click("Save draft")
    cora.click("Letters")
    expect cora.address().ends_with("/letters")
  })
}

test "the chart keeps her changes while a date is being retyped" with test_tabs {
  play(() => {
    lane = mill_lane()
    lane.publish(wednesday_plan())
    cora = lane.open_planner()
    cora.type("Start", "540")
    cora.type("Day", "")
    expect cora.attribute(css(".band.odd"), "points") == "250,500 430,50 580,50 400,500"
  })
}

test "requests are listed earliest first, and a resident is warned of just the blocked one"
    with test_tabs {
  play(() => {
    lane = mill_lane()
    lane.publish(wednesday_plan())
    (ann, bo) = (lane.resident("ann", "1"), lane.resident("bo", "2"))
    _ = ask_for(bo, 4, "07:00", "08:00")
    lane.answer(ask_for(ann, 3, "11:00", "12:00").id, :promise)
    _ = ask_for(ann, 3, "09:00", "10:00")

    cora = lane.open_planner()
    expect cora.texts(css("td.door")) == ["1", "1", "2"]
    expect cora.texts(css("td:nth-child(2)"))
      == ["Wed 3 Mar 09:00–10:00", "Wed 3 Mar 11:00–12:00", "Thu 4 Mar 07:00–08:00"]
    expect cora.texts(css("td .eyebrow"))
      == ["Waiting for an answer", "Access promised", "Waiting for an answer"]
    expect ann.open_tab("/").texts(css(".request:has(.blocked) h3")) == ["Wed 3 Mar, 09:00–10:00"]
  })
}

const needs_a_plan = "The odd side stopped at 240 m. The rest needs a plan."

fn take_rain_day(cora: BrowserTab) {
  cora.click("Rain day…")
  cora.click("Shift the draft")
}

// The first words of each warning in the publish dialog.
fn warnings(cora: BrowserTab) -> List<Text> {
  cora.texts(css("dialog .alert")).map(it => Text(it.cut_text(" side's work was due").0))
}

test "after a stop she's told that the rest needs a plan, and a Rain day moves just that"
    with test_tabs {
  play(() => {
    storm = storm_street()
    cora = storm.lane.open_planner()
    storm.stop(:door("7"))
    expect becomes_true(5s, () => cora.is_visible(needs_a_plan)) and cora.is_disabled("Publish…")
    expect cora.has_text(css(".verdict"), "has to start after 10:00 on Mon 1 Mar")
    cora.type("Pause for", "60")
    cora.type("Pause at", "240")
    expect cora.texts(css(".rest"))
      == ["For the rest, from 240 m to 600 m. The pause is on paved road, so it has no effect."]

    take_rain_day(cora)
    cora.click("Publish…")
    expect warnings(cora).is_empty()
      and cora.texts(css("dialog dd")) == [
        "Tuesday 2 March, 08:00–13:30, from 240 m to 600 m",
        "Thursday 4 March, 08:00–15:30",
        "9, 11, 8",
      ]
    cora.click("Publish")
    expect cora.is_visible("This is the plan that residents have.")
    expect not cora.is_visible(needs_a_plan)
    expect storm.closures()[2] == span(tuesday_2, "09:00", "11:30")
  })
}

test "Find a fit turns the rest to keep a promise" with test_tabs {
  play(() => {
    storm = storm_street()
    storm.lane.answer(ask_for(storm.home("9"), tuesday_2, "09:30", "10:00").id, :promise)
    _ = ask_for(storm.home("11"), tuesday_2, "11:30", "23:00")
    storm.stop(:door("7"))
    cora = storm.lane.open_planner()
    take_rain_day(cora)
    expect cora.has_text(css(".verdict"), "This breaks your promise to door 9")
    cora.click("Find a fit")
    expect cora.value("Direction") == "down" and cora.value("Start") == "480"
    expect cora.is_visible("2 of 2 requests clear")
  })
}

test "Find a fit leaves the start of a side that's under way, and only pauses ahead of the crew"
    with test_tabs {
  play(() => {
    storm = storm_street()
    _ = ask_for(storm.home("5"), monday_1, "10:30", "11:00")
    cora = storm.lane.open_planner()
    cora.click("Find a fit")
    expect cora.is_visible("No better fit was found for the odd side on that day.")
    expect cora.value("Start") == "480" and cora.texts(css("td.fit")) == ["Blocked"]

    _ = ask_for(storm.home("11"), monday_1, "12:00", "12:30")
    wait(3s)
    cora.click("Find a fit")
    expect ["Start", "Direction", "Pause for", "Pause at"].map(it => cora.value(it))
      == ["480", "up", "30", "475"]
    expect cora.texts(css("td.fit")) == ["Blocked", "Clear"]
    cora.click("Publish…")
    cora.click("Publish")
    expect to_knock(storm.lane) == ["11"]
  })
}

fn pause_odd_side(storm: Storm, minutes: PauseLength, metres: Metres) {
  var paused = storm.lane.board().draft
  (paused.odd.pause, paused.odd.pause_at) = (minutes, metres)
  storm.lane.publish(paused)
}

test "Find a fit leaves a pause that the crew have passed" with test_tabs {
  play(() => {
    storm = storm_street()
    pause_odd_side(storm, 30, 180)
    expect home_of(storm.home("11")).closure == span(monday_1, "12:30", "15:00")
    _ = ask_for(storm.home("11"), monday_1, "12:30", "13:00")
    cora = storm.lane.open_planner()
    cora.click("Find a fit")
    expect cora.is_visible("No better fit was found for the odd side on that day.")
    expect cora.value("Pause for") == "30" and cora.value("Pause at") == "180"
  })
}

test "Find a fit moves a pause that's still ahead, and keeps its length" with test_tabs {
  play(() => {
    storm = storm_street()
    pause_odd_side(storm, 45, 540)
    _ = ask_for(storm.home("11"), monday_1, "12:00", "12:30")
    cora = storm.lane.open_planner()
    cora.click("Find a fit")
    expect ["Start", "Pause for", "Pause at"].map(it => cora.value(it)) == ["480", "45", "475"]
    cora.click("Publish…")
    cora.click("Publish")
    expect home_of(storm.home("11")).closure == span(monday_1, "12:45", "15:15")
    expect to_knock(storm.lane) == ["11"]
  })
}

test "Find a fit moves a start that she has put off, by a Rain day or by hand" with test_tabs {
  play(() => {
    (storm, is_rain) = (storm_street(), each(true, false))
    (day, from, until) = if is_rain {
      (tuesday_2, "09:00", "09:30")
    } else {
      (monday_1, "12:00", "12:30")
    }

    _ = ask_for(storm.home("5"), day, from, until)
    cora = storm.lane.open_planner()
    if is_rain { take_rain_day(cora) } else { cora.type("Start", "660") }
    cora.click("Find a fit")
    expect cora.value("Start") == if is_rain { "510" } else { "690" }
    expect cora.texts(css("td.fit")) == ["Clear"]
    cora.click("Publish…")
    expect warnings(cora).first() == "The odd"
  })
}

test "Find a fit moves a start that has passed, if the side has stopped or isn't due yet"
    with test_tabs {
  play(() => {
    storm = storm_street()
    side = each("Odd side", "Even side")
    if side == "Odd side" {
      storm.stop(:metres(60))
    } else {
      storm.lane.save_draft(Plan {
        odd: pass_from(thursday_4, "08:00"),
        even: pass_from(monday_1, "08:00"),
      })
    }

    _ = ask_for(storm.home(if side == "Odd side" { "7" } else { "8" }), monday_1, "10:30", "11:00")
    cora = storm.lane.open_planner()
    cora.click(side)
    cora.click("Find a fit")
    expect cora.value("Start") == "615" and cora.texts(css("td.fit")) == ["Clear"]
  })
}

test "she's warned of each side that was due to have started and has no stop, and may go ahead"
    with test_tabs {
  play(() => {
    (storm, is_recorded) = (storm_street(even: pass_from(monday_1, "13:00")), each(true, false))
    wait_until(monday_1, "13:05")
    cora = storm.lane.open_planner()
    if is_recorded {
      storm.stop(:finished)
      expect becomes_true(5s, () => cora.has_text(css(".controls"), "nothing left to plan"))
      expect cora.is_disabled("Find a fit") and cora.count(css(".alert")) == 0
    }

    take_rain_day(cora)
    cora.click("Publish…")
    expect warnings(cora) == if is_recorded { ["The even"] } else { ["The odd", "The even"] }
    cora.click("Publish")
    expect storm.closures()[4] == span(tuesday_2, "15:00", "17:30")
    expect to_knock(storm.lane) == if is_recorded { ["8"] } else { ["5", "7", "9", "11", "8"] }
  })
}

test "the warning goes by the time at which she publishes, and skips a side that's unchanged"
    with test_tabs {
  play(() => {
    storm = storm_street(even: pass_from(monday_1, "13:00"))
    var draft = storm.lane.board().draft
    draft.even = pass_from(thursday_4, "08:00")
    storm.lane.save_draft(draft)
    wait_until(monday_1, "12:58")
    (cora, time) = (storm.lane.open_planner(), each("12:59", "13:00"))
    wait_until(monday_1, time)
    cora.click("Publish…")
    expect warnings(cora) == if time == "13:00" { ["The even"] } else { [] }
  })
}

test "a stop that comes while the publish dialog is open stops her next press" with test_tabs {
  play(() => {
    storm = storm_street()
    storm.lane.save_draft(a_day_later())
    cora = storm.lane.open_planner()
    cora.click("Publish…")
    storm.stop(:door("7"))
    wait(3s)
    cora.click("Publish")
    expect storm.lane.board().published?.number == 1 and warnings(cora).is_empty()
    cora.click("Publish")
    expect to_knock(storm.lane) == ["9", "11", "8"]
  })
}

test "she isn't told to replan for a driveway that's paved and cooling" with test_tabs {
  play(() => {
    storm = storm_street()
    _ = ask_for(storm.home("7"), monday_1, "12:00", "13:00")
    storm.stop(:door("7"))
    cora = storm.lane.open_planner()
    cora.click("Answer door 7, Mon 1 Mar, 12:00–13:00")
    expect cora.is_visible("That driveway has been paved, so no plan can clear this time.")
    expect not cora.is_visible("Promise access")
  })
}

test "paved or not, a household reads her note as one to the whole street" with test_tabs {
  play(() => {
    storm = storm_street()
    expect not storm.home("5").open_tab("/").is_visible("To the whole street")
    storm.stop(:door("7"))
    cora = storm.lane.open_planner()
    take_rain_day(cora)
    cora.type("Direction", "down")
    cora.click("Publish…")
    expect cora.has_text(css("dialog"), "Every household reads this under “To the whole street”")
    cora.type("A note for residents", "Moved to Tuesday")
    cora.click("Publish")
    for number in ["5", "9"] {
      expect storm.home(number).open_tab("/").texts(css(".street-note > *"))
        == ["To the whole street", "Moved to Tuesday"]
    }
  })
}

test "Take down a request suggests the chosen side's day, even in an unsaved draft" with test_tabs {
  play(() => {
    storm = storm_street()
    cora = storm.lane.open_planner()
    cora.click("Rain day…")
    expect cora.value("The day that's lost") == "2027-03-01"
    cora.type("Work resumes on", "2027-03-04")
    cora.click("Shift the draft")
    for (side, day) in [("Even side", "2027-03-06"), ("Odd side", "2027-03-04")] {
      cora.click(side)
      expect cora.value("Day") == day
      cora.click("Take down a request")
      expect cora.value("Which day") == day
      cora.click("Cancel")
    }

    expect storm.lane.board().draft.odd.day == march(monday_1)
  })
}

test "Publish… saves the draft before it asks, and a later Save draft asks nothing" with test_tabs {
  play(() => {
    storm = storm_street()
    cora = storm.lane.open_planner()
    cora.click("Even side")
    cora.type("Start", "540")
    cora.click("Publish…")
    expect cora.texts(css("dialog dd")).last() == "8"
    cora.click("Cancel")
    expect cora.is_disabled("Save draft") and storm.lane.board().draft.even.start == 9 * 60

    cora.type("Start", "570")
    cora.click("Save draft")
    expect cora.count(css("dialog[open]")) == 0 and storm.lane.board().draft.even.start == 570
    expect home_of(storm.home("8")).closure == span(wednesday_3, "10:00", "12:30")
  })
}

test "a note goes to the whole street, and isn't carried over to the next plan" with test_tabs {
  play(() => {
    storm = storm_street()
    cora = storm.lane.open_planner()
    cora.click("Even side")
    cora.type("Start", "540")
    cora.click("Publish…")
    cora.type("A note for residents", "Bins out early")
    cora.click("Publish")
    expect home_of(storm.home("5")).note == "Bins out early"

    cora.type("Start", "570")
    cora.click("Publish…")
    expect cora.value("A note for residents") == ""
    cora.click("Publish")
    expect not storm.home("5").open_tab("/").is_visible("To the whole street")
    expect to_knock(storm.lane) == ["8"]
  })
}
