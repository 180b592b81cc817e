// Promising a carer's other days along with one. The scenes start on Monday 1 March at 10:15.
import calls { ExportCall, Seen }
import tasks
import test_tabs { BrowserTab, css }
import server/scenarios { TestClient, kill, start, wait }
import ../share/fixtures { march, span }
import ../share/request { Ask, Reply }
import ./main { play }
import ./promises { PromisedDays }
import ./requests { FullRequest }
import ./scenes/households { ask_for, cancel_day, carer_visit, daily_until, days_with, request_on }
import ./scenes/inboxes { mails_to }
import ./scenes/storm_street { Storm, a_day_later, mornings, storm_street, wait_until }
import ./withdrawals

with scenarios

const words = "Ring the foreman"

// Door 9 has asked for 09:30–10:00 on each day from Tuesday 2 to Monday 8.
fn a_week_of_mornings() -> (Storm, TestClient) {
  storm = storm_street()
  _ = storm.home("9").send(mornings(storm, "9", 2, 8))
  (copy storm, storm.home("9"))
}

// The call that promises these days, from a screen that's up to date now.
fn promising(resident: TestClient, day: Int, other_days: [Int]) -> ExportCall<PromisedDays> {
  others = other_days.map(it => request_on(it, resident))
  Server.promises.promise_days(Seen.of(request_on(day, resident)), Seen.of(others), words)
}

fn promised_days(promised: [Int], left: [Int]) -> PromisedDays {
  PromisedDays { promised: promised.map(march), left: left.map(march) }
}

test "each day gets her words as its own answer, and each account gets one email" {
  play(() => {
    (storm, nine) = a_week_of_mornings()
    _ = storm.lane.resident("al", "9")
    mails = mails_to(["door9", "al", "door11"], () => {
      expect storm.lane.cora.send(promising(nine, 2, [3, 4])) == promised_days([2, 3, 4], [])
    })

    expect mails == [1, 1, 0] and days_with(:waiting, nine) == [5, 6, 7, 8]
    for day in 2..=4 {
      asked = request_on(day, nine)
      expect asked.status is :promised
        and asked.replies == [Reply { answer: :promise, text: words, day: march(1) }]
    }
  })
}

test "withdrawing one day leaves the others promised, also after a restart" {
  play(() => {
    (storm, nine) = a_week_of_mornings()
    lane = storm.lane
    _ = lane.cora.send(promising(nine, 2, [3, 4, 6, 7, 8]))
    lane.answer(request_on(4, nine).id, :withdraw, "The paver is late")
    kill()
    start([])
    expect lane.cora.send(Server.withdrawals.list(lane.id)).map(it => it.window)
      == [span(4, "09:30", "10:00")]
    expect days_with(:promised, nine) == [2, 3, 6, 7, 8]
  })
}

test "if a day has changed since her screen showed it, nothing is promised or emailed" {
  play(() => {
    (storm, nine) = a_week_of_mornings()
    stale = promising(nine, 2, [3, 4, 5, 6, 7, 8])
    day = each(2, 3, 8)
    if each(true, false) {
      cancel_day(day, nine)
    } else {
      storm.lane.answer(request_on(day, nine).id, :offer_parking, "The yard")
    }

    wait(1m)  // The mail about any parking has gone by now.
    mails = mails_to(["door9"], () => {
      expect storm.lane.cora.send(stale) fails e and e.code == "changed_elsewhere"
    })

    expect mails == [0] and days_with(:waiting, nine).size == 6
  })
}

test "a day that's asked for after her screen was drawn is left waiting" {
  play(() => {
    (storm, nine) = a_week_of_mornings()
    call = promising(nine, 2, [3, 4, 5, 6, 7, 8])
    _ = nine.send(mornings(storm, "9", 2, 9))
    expect storm.lane.cora.send(call).promised.size == 7 and days_with(:waiting, nine) == [9]
  })
}

test "a day that's blocked or over by the time she presses is left waiting" {
  play(() => {
    storm = storm_street()
    (lane, five) = (storm.lane, storm.home("5"))
    _ = five.send(mornings(storm, "5", 2, 5))
    (from_tuesday, from_thursday) = (promising(five, 2, [3, 4, 5]), promising(five, 4, [2, 3, 5]))
    if each(true, false) {
      lane.publish(a_day_later())  // Door 5 is closed on Tuesday, from 09:00 to 11:30.
    } else {
      wait_until(2, "10:00")
    }

    expect lane.cora.send(from_tuesday) fails e and e.kind is :invalid
    expect lane.cora.send(from_thursday) == promised_days([4, 3, 5], [2])
    expect days_with(:waiting, five) == [2] and request_on(2, five).replies.is_empty()
  })
}

test "only a coordinator promises days, and only one household's waiting ones at those hours" {
  play(() => {
    (storm, nine) = a_week_of_mornings()
    lane = storm.lane
    for outsider in [copy nine, copy storm.fred] {
      expect outsider.send(promising(nine, 2, [3])) fails e and e.kind is :forbidden
    }

    lane.answer(request_on(5, nine).id, :offer_parking, "The yard")
    for stray in [
      ask_for(storm.home("11"), 4, "09:30", "10:00"),
      ask_for(nine, 4, "09:30", "10:30"),
      ask_for(nine, 4, "09:00", "10:00"),
      ask_for(nine, 2, "09:30", "10:00"),
      request_on(2, nine),
      request_on(3, nine),
      request_on(5, nine),
    ] {
      others: List<FullRequest> = [request_on(3, nine), stray]
      call = Server.promises.promise_days(Seen.of(request_on(2, nine)), Seen.of(others), words)
      expect lane.cora.send(call) fails e and e.message.starts_with("Only this household's")
    }

    expect days_with(:promised, nine).is_empty()
  })
}

test "if a household cancels a day as she promises it, just one of them succeeds" {
  set_time_limit(2m)
  play(() => {
    (storm, nine) = a_week_of_mornings()
    call = promising(nine, 2, [3, 4])
    canceling = Server.requests.cancel(Seen.of(request_on(4, nine)))
    simulate(only: [], () => {
      replies = tasks.map_index(2, i => {
        if i == 0 { storm.lane.cora.post_call(call) } else { nine.post_call(canceling) }
      })

      expect replies.map(reply => reply.status()).sorted() == [200, 400]
    })

    outcome = (days_with(:promised, nine), days_with(:canceled, nine))
    expect outcome == ([2, 3, 4], []) or outcome == ([], [4])
  })
}

// ## The dialog

fn open_morning(storm: Storm, number: Str, day: Str) -> BrowserTab {
  cora = storm.lane.open_planner()
  cora.click("Answer door {number}, {day} Mar, 09:30–10:00")
  cora
}

fn listed(cora: BrowserTab) -> List<Text> { cora.texts(css(".other-days li")) }

test "she's shown the other waiting days, and promises them only if she ticks" with test_tabs {
  play(() => {
    (storm, nine) = a_week_of_mornings()
    _ = ask_for(nine, 3, "15:00", "16:00")
    _ = ask_for(storm.home("11"), 2, "09:30", "10:00")
    _ = ask_for(storm.home("7"), 9, "09:30", "10:00")
    storm.lane.answer(request_on(5, nine).id, :offer_parking, "The yard")
    cora = open_morning(storm, "9", "Tue 2")
    expect listed(cora) == ["Wed 3 Mar", "Thu 4 Mar", "Sat 6 Mar", "Sun 7 Mar", "Mon 8 Mar"]

    is_ticked = each(true, false)
    if is_ticked { cora.click("Promise the other days too") }
    cora.type("Anything to add", words)
    wait(1m)  // The mail about the parking has gone by now.
    mails = mails_to(["door9", "door11"], () => {
      cora.click("Tell the household")
      expect is_ticked == cora.is_visible(
        "Promised Tue 2 Mar, Wed 3 Mar, Thu 4 Mar, Sat 6 Mar, Sun 7 Mar, Mon 8 Mar."
      )
    })

    expect mails == [1, 0]
    expect days_with(:promised, nine) == if is_ticked { [2, 3, 4, 6, 7, 8] } else { [2] }
    expect days_with(:waiting, nine) == if is_ticked { [3] } else { [3, 3, 4, 6, 7, 8] }
    expect days_with(:parking, nine) == [5] and days_with(:waiting, storm.home("11")) == [2]
    expect nine.open_tab("/").count(css(".reply p", text: words)) == if is_ticked { 6 } else { 1 }
  })
}

test "days that were entered singly are listed too, unless they're over" with test_tabs {
  play(() => {
    storm = storm_street()
    (nine, door_id) = (storm.home("9"), storm.lane.door("9").id)
    for day in [2, 3, 5] { _ = ask_for(nine, day, "09:30", "10:00") }
    sofa = Ask { ..carer_visit(4, "09:30", "10:00"), purpose: :delivery, details: "A sofa" }
    _ = storm.lane.cora.send(Server.requests.ask(door_id, sofa))
    _ = ask_for(nine, 3, "15:00", "16:00")
    wait_until(2, "10:00")
    cora = open_morning(storm, "9", "Fri 5")
    expect listed(cora) == ["Wed 3 Mar", "Thu 4 Mar A delivery. A sofa"]

    // The tick is only for promising.
    cora.click("Promise the other days too")
    cora.click("Offer parking")
    expect listed(cora).is_empty()
    cora.type("Where they can park", "The yard")
    cora.click("Tell the household")
    expect days_with(:parking, nine) == [5] and days_with(:promised, nine).is_empty()

    cora.click("Answer door 9, Wed 3 Mar, 15:00–16:00")
    expect not cora.is_visible("Promise the other days too")
  })
}

test "she's warned of a blocked day, and told that it wasn't promised" with test_tabs {
  play(() => {
    storm = storm_street()
    _ = storm.home("8").send(
      Server.requests.ask_daily(
        storm.lane.door("8").id,
        carer_visit(2, "10:00", "10:30"),
        daily_until(5),
      )
    )

    storm.lane.save_draft(a_day_later())
    cora = storm.lane.open_planner()
    cora.click("Answer door 8, Fri 5 Mar, 10:00–10:30")
    expect listed(cora) == [
      "Tue 2 Mar",
      "Wed 3 Mar · Blocked as published, so it can't be promised",
      "Thu 4 Mar · Blocked in this draft",
    ]

    cora.click("Promise the other days too")
    cora.click("Tell the household")
    expect cora.is_visible("Promised Tue 2 Mar, Thu 4 Mar, Fri 5 Mar.")
    wait(1m)
    expect cora.is_visible(
      "Not promised: Wed 3 Mar. The driveway is closed then, or the time has passed."
    )
    expect days_with(:waiting, storm.home("8")) == [3]
  })
}

test "a day that's canceled while her dialog is open stops her next press" with test_tabs {
  play(() => {
    (storm, nine) = a_week_of_mornings()
    cora = open_morning(storm, "9", "Tue 2")
    cora.click("Promise the other days too")
    is_cut_off = each(true, false)
    if is_cut_off { cora.set_network(:offline) }
    cancel_day(3, nine)
    wait(3s)
    expect listed(cora).has("Wed 3 Mar") == is_cut_off
    cora.set_network(:ok)
    cora.click("Tell the household")
    expect days_with(:promised, nine).is_empty() and not listed(cora).has("Wed 3 Mar")

    cora.click("Tell the household")
    expect days_with(:promised, nine) == [2, 4, 5, 6, 7, 8]
  })
}
