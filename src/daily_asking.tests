// Asking once for a carer who comes every day. The scenes start on Monday 1 March at 10:15.
import calls { Seen }
import tasks
import test_tabs { css }
import time { Date }
import server/scenarios { becomes_true, wait }
import ../share/fixtures { span }
import ../share/request { Ask, Daily }
import ./account { joined }
import ./main { play }
import ./requests
import ./scenes/forms { fill_in }
import ./scenes/households { ask_for, cancel_day, carer_visit, days_with }
import ./scenes/storm_street { mornings, storm_street, wait_until }
import ./sheet { Visit }

with scenarios

test "each day gets an ordinary request, whether a household asks or she takes it down" {
  play(() => {
    storm = storm_street()
    nine = storm.home("9")
    is_weekdays_only = each(false, true)
    days: List<Int> = if is_weekdays_only { [2, 3, 4, 5, 8] } else { [2, 3, 4, 5, 6, 7, 8] }
    asker = if each(false, true) { copy storm.lane.cora } else { copy nine }
    expect asker.send(mornings(storm, "9", 2, 8, is_weekdays_only)) == days.size

    windows = days.map(day => span(day, "09:30", "10:00"))
    mine = nine.send(Server.requests.mine())
    expect mine.map(it => it.window) == windows
    expect mine.all(
      it => it.status is :waiting and it.purpose is :carer and it.details == "Insulin"
    )

    lines = storm.fred.send(Server.sheet.on_street(storm.lane.id)).runs.flat_map(run => run.lines)
    expect lines.first_where(it => it.number == "9")?.visits
      == windows.map(window => Visit { window, status: :waiting })
  })
}

test "sending the form again adds just the day that was canceled" {
  play(() => {
    storm = storm_street()
    (nine, asking) = (storm.home("9"), mornings(storm, "9", 2, 8))
    expect nine.send(asking) == 7
    cancel_day(4, nine)
    expect days_with(:waiting, nine) == [2, 3, 5, 6, 7, 8]
    expect nine.send(asking) == 1
    expect nine.send(asking) fails e and e.message.contains("has already asked for those hours")
    expect days_with(:waiting, nine) == [2, 3, 4, 5, 6, 7, 8] and days_with(:canceled, nine) == [4]
    expect storm.home("11").send(mornings(storm, "11", 2, 8)) == 7
  })
}

test "an answered day is skipped unless it's closed, and other hours don't count" {
  play(() => {
    storm = storm_street()
    (lane, nine) = (storm.lane, storm.home("9"))
    ids = [2, 3, 4, 5].map(day => ask_for(nine, day, "09:30", "10:00").id)
    lane.answer(ids[0], :promise)
    lane.answer(ids[1], :offer_parking, "The yard")
    lane.answer(ids[2], :promise)
    lane.answer(ids[2], :withdraw, "Rain")
    lane.answer(ids[3], :close, "A mistake")
    _ = ask_for(nine, 6, "09:30", "10:30")
    _ = ask_for(nine, 7, "09:00", "10:00")
    expect nine.send(mornings(storm, "9", 2, 7)) == 3
    expect days_with(:waiting, nine) == [5, 6, 6, 7, 7]
  })
}

test "a range that's backward, too long, all weekend or partly over saves nothing" {
  play(() => {
    storm = storm_street()
    nine = storm.home("9")
    for (first, last, is_weekdays_only, message) in [
      (3, 2, false, "The last day can't be before the first."),
      (2, 16, false, "Ask for up to 14 days at a time."),
      (2, 16, true, "Ask for up to 14 days at a time."),
      (6, 7, true, "None of those days is a weekday."),
      (1, 3, false, "That time has already passed."),
    ] {
      expect nine.send(mornings(storm, "9", first, last, is_weekdays_only)) fails e
        and e.message == message
    }

    expect nine.send(Server.requests.mine()).is_empty()
    expect storm.home("5").send(mornings(storm, "5", 2, 15)) == 14
    expect storm.home("7").send(mornings(storm, "7", 2, 2)) == 1
  })
}

fn date(text: Str) -> Date { Date.parse(text) else panic("no such day") }

test "backward hours, or a last day that's far off, save nothing" {
  play(() => {
    storm = storm_street()
    (nine, door_id) = (storm.home("9"), storm.lane.door("9").id)
    for (first, last, until, message) in [
      ("2027-03-02", "2027-03-08", "09:30", "The end has to be after the start."),
      ("2028-02-27", "2028-03-01", "10:00", "That's a year or more away."),
      ("9999-12-30", "9999-12-31", "10:00", "That's a year or more away."),
      ("2027-03-02", "9999-12-31", "10:00", "Ask for up to 14 days at a time."),
    ] {
      wanted = Ask { ..carer_visit(2, "09:30", until), day: date(first) }
      daily = Daily { last_day: date(last), is_weekdays_only: false }
      expect nine.send(Server.requests.ask_daily(door_id, wanted, daily)) fails e
        and e.message == message
    }

    expect nine.send(Server.requests.mine()).is_empty()
  })
}

test "a day that's skipped may be over, but not for new occupants" {
  play(() => {
    storm = storm_street()
    for number in ["9", "11"] { _ = ask_for(storm.home(number), 2, "09:30", "10:00") }
    wait_until(2, "10:00")
    expect storm.home("9").send(mornings(storm, "9", 2, 4)) == 2

    storm.lane.hand_over("11")
    expect storm.lane.resident("cy", "11").send(mornings(storm, "11", 2, 4)) fails e
      and e.message == "That time has already passed."
  })
}

test "every new day has to fit among a household's twenty" {
  play(() => {
    storm = storm_street()
    nine = storm.home("9")
    expect nine.send(mornings(storm, "9", 2, 15)) == 14
    for asker in [copy nine, copy storm.lane.cora] {
      expect asker.send(mornings(storm, "9", 10, 22)) fails e
        and e.message.contains("20 requests at once. These would make 21")
    }

    expect days_with(:waiting, nine).size == 14
    expect nine.send(mornings(storm, "9", 10, 21)) == 6
  })
}

test "a household that has twenty is told what's wrong with each way of asking for more" {
  play(() => {
    storm = storm_street()
    (nine, is_full) = (storm.home("9"), "A household can have 20 requests at once.")
    expect nine.send(mornings(storm, "9", 2, 15)) + nine.send(mornings(storm, "9", 16, 21)) == 20
    expect ask_for(nine, 22, "09:30", "10:00") fails e
      and e.message == "{is_full} Cancel one first."
    expect nine.send(mornings(storm, "9", 20, 22)) fails e
      and e.message == "{is_full} Cancel one first."
    expect nine.send(mornings(storm, "9", 20, 23)) fails e
      and e.message == "{is_full} These would make 22, so ask for fewer days, or cancel some first."
    expect nine.send(mornings(storm, "9", 20, 21)) fails e
      and e.message == "This address has already asked for those hours on each of those days."
    expect ask_for(nine, 22, "09:30", "09:00") fails e
      and e.message == "The end has to be after the start."
    expect nine.send(Server.requests.mine()).size == 20
  })
}

test "every new day has to fit among a household's 200, unless she takes it down" {
  set_time_limit(2m)
  play(() => {
    storm = storm_street()
    nine = storm.home("9")
    for _ in 0..14 {
      expect nine.send(mornings(storm, "9", 2, 15)) == 14
      for asked in nine.send(Server.requests.mine()).filter(it => it.status is :waiting) {
        nine.send(Server.requests.cancel(Seen.of(asked)))
      }
    }

    expect nine.send(mornings(storm, "9", 2, 6)) fails e and e.message.contains("past 200 requests")
    expect nine.send(mornings(storm, "9", 2, 5)) == 4
    expect storm.lane.cora.send(mornings(storm, "9", 2, 8)) == 3
  })
}

test "nobody else can ask for a household's days, or tell which it has" {
  play(() => {
    storm = storm_street()
    _ = storm.home("9").send(mornings(storm, "9", 2, 3))
    for outsider in [storm.home("11"), joined("mal"), copy storm.fred] {
      for last in [3, 4] {
        expect outsider.send(mornings(storm, "9", 2, last)) fails e and e.kind is :not_found
      }
    }
  })
}

test "if a household asks as she takes down the same days, each is saved once" {
  set_time_limit(2m)
  play(() => {
    storm = storm_street()
    racers = [
      (storm.home("9"), mornings(storm, "9", 2, 5)),
      (copy storm.lane.cora, mornings(storm, "9", 4, 8)),
    ]

    simulate(only: [], () => {
      counts = tasks.map_index(2, i => racers[i].0.send(racers[i].1))
      expect counts == [4, 3] or counts == [2, 5]
    })

    expect days_with(:waiting, storm.home("9")) == [2, 3, 4, 5, 6, 7, 8]
  })
}

// ## The form

test "a resident asks until a date, and is told how many were added" with test_tabs {
  play(() => {
    storm = storm_street()
    tab = storm.home("9").open_tab("/")
    tab.click("Ask for access")
    fill_in(tab, "2027-03-02", "09:30", "10:00")
    tab.type("Every day until", "2027-03-16")
    tab.type("What for", "carer")
    tab.type("Anything we should know", "Mum's insulin")
    tab.click("Send request")
    expect tab.texts(css(".repeat .field-error")) == ["Ask for up to 14 days at a time."]

    tab.type("Every day until", "2027-03-08")
    tab.click("Send request")
    expect tab.is_visible("Added 7 requests.") and not tab.is_visible("Send request")
    expect tab.texts(css(".request h3")).map(it => Text(it.first_chars(5)))
      == ["Tue 2", "Wed 3", "Thu 4", "Fri 5", "Sat 6", "Sun 7", "Mon 8"]
    expect tab.count(css(".request p", text: "A carer's visit. Mum's insulin")) == 7

    // The next request doesn't repeat by accident.
    tab.reload()
    tab.click("Ask for access")
    expect tab.value("Every day until") == ""
  })
}

test "she takes down a household's weekdays by phone" with test_tabs {
  play(() => {
    storm = storm_street()
    cora = storm.lane.open_planner()
    cora.click("Take down a request")
    cora.type("Whose door", "9")
    fill_in(cora, "2027-03-02", "09:30", "10:00")
    cora.type("Every day until", "2027-03-08")
    cora.click("Weekdays only")
    cora.click("Send request")
    expect cora.is_visible("Added 5 requests.")
    expect days_with(:waiting, storm.home("9")) == [2, 3, 4, 5, 8]
  })
}

test "without a last day, the form makes one request, even a repeat on a Saturday" with test_tabs {
  play(() => {
    nine = storm_street().home("9")
    _ = ask_for(nine, 6, "09:30", "10:00")
    tab = nine.open_tab("/")
    tab.click("Ask for access")
    fill_in(tab, "2027-03-06", "09:30", "10:00")
    tab.click("Weekdays only")
    tab.click("Send request")
    expect days_with(:waiting, nine) == [6, 6] and not tab.screen().contains("Added")
  })
}

test "the days are saved once and counted rightly, whatever the network does" with test_tabs {
  play(() => {
    nine = storm_street().home("9")
    tab = nine.open_tab("/")
    tab.click("Ask for access")
    fill_in(tab, "2027-03-02", "09:30", "10:00")
    tab.type("Every day until", "2027-03-04")
    tab.set_network(each(:lost_request(1), :lost_reply(1), :repeat(5s)), only: "requests/ask_daily")
    tab.click("Send request")
    expect becomes_true(30s, () => tab.is_visible("Added 3 requests."))
    wait(45s)
    expect days_with(:waiting, nine) == [2, 3, 4]
  })
}
