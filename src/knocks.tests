import test_tabs { css }
import server/scenarios { wait }
import ../share/fixtures { monday_8, span, tuesday_9, wednesday_plan }
import ./doors
import ./main { play }
import ./people { invited }
import ./scenes/elm_road { elm_road, odd_side_from }
import ./scenes/households { ask_for, home_of }
import ./scenes/lane { to_knock }
import ./scenes/mill_lane { mill_lane, odd_side_on }
import ./scenes/storm_street { a_day_later, storm_street }

with scenarios

test "just the doors whose published times change are listed" {
  play(() => {
    lane = mill_lane()
    lane.publish(wednesday_plan())
    var paused = wednesday_plan()
    (paused.odd.pause_at, paused.odd.pause) = (150, 30)
    lane.save_draft(paused)
    expect to_knock(lane).is_empty()
    lane.publish(paused)
    expect to_knock(lane) == ["5"]

    // Door 5 still hasn't been told, so it stays.
    paused.even.start += 60
    lane.publish(paused)
    expect to_knock(lane) == ["5", "4", "2"]
  })
}

test "correcting a door lists it only if that changes its times" {
  play(() => {
    lane = mill_lane()
    lane.publish(wednesday_plan())
    lane.rename_door("1", "1a")
    lane.move_door("3", 180)
    expect to_knock(lane) == ["3"]
  })
}

test "old news doesn't tick a door off, and a door that was told comes back for the next change" {
  play(() => {
    lane = mill_lane()
    (ann, bo) = (lane.resident("ann", "1"), lane.resident("bo", "3"))
    lane.publish(wednesday_plan())
    lane.publish(odd_side_on(4))
    (anns, bos) = (home_of(ann).news else panic("none"), home_of(bo).news else panic("none"))
    expect bo.send(Server.knocks.record(Seen.of(anns), :told)) fails e and e.kind is :forbidden
    expect bo.send(Server.knocks.acknowledge(Seen.of(anns))) fails e
      and e.code == "changed_elsewhere"
    ann.send(Server.knocks.acknowledge(Seen.of(anns)))
    expect to_knock(lane) == ["3", "5"]

    lane.publish(odd_side_on(5))
    expect lane.cora.send(Server.knocks.record(Seen.of(bos), :told)) fails e
      and e.code == "changed_elsewhere"
    expect to_knock(lane) == ["1", "3", "5"]
  })
}

test "a door stays to knock on when its times change back, or its code or its name changes" {
  play(() => {
    lane = mill_lane()
    for published in [wednesday_plan(), odd_side_on(4), wednesday_plan()] {
      lane.publish(published)
    }

    lane.cora.send(Server.doors.change_code(Seen.of(lane.door("1"))))
    lane.rename_door("1", "1a")
    news = lane.cora.send(Server.knocks.list(lane.id))[0].news
    expect lane.cora.send(Server.knocks.record(Seen.of(news), :seen_online)) fails e
      and e.message == "Only the household can say that."
    expect to_knock(lane) == ["1a", "3", "5"]
  })
}

test "the foreman works through the list, and a resident saves him a call" with test_tabs {
  play(() => {
    lane = mill_lane()
    resident = lane.resident("ann", "1")
    _ = ask_for(resident, 4, "09:00", "09:30")
    _ = ask_for(resident, 4, "15:00", "15:30")
    lane.publish(wednesday_plan())
    lane.publish(odd_side_on(4))

    fred = invited("fred", :foreman).0.open_tab("/streets/{lane.id}/knocks")
    expect fred.texts(css("main h2")) == ["3 doors to knock on"]
    expect fred.texts(css(".knock del"))[1] == "Wed 3 Mar, 09:30–12:00"
    expect fred.texts(css(".knock strong"))[1] == "Thu 4 Mar, 09:30–12:00"
    expect fred.texts(css(".knock .blocked")) == ["They asked for 09:00–09:30, which this blocks."]
    fred.click("Told door 3")
    fred.click("Left a card at door 5")
    expect fred.texts(css("nav .badge")) == ["1"]

    ann = resident.open_tab("/")
    expect ann.has_text(css(".news"), "They were Wed 3 Mar, 08:30–11:00.")
    ann.click("I've seen the new times")
    wait(3s)
    expect fred.texts(css(".knock .eyebrow")) == ["Seen online", "Told in person", "Card left"]
    fred.click("Undo door 5")
    expect fred.texts(css("main h2")) == ["1 door to knock on"]
  })
}

test "a door keeps its earlier times through further changes, until it's told" with test_tabs {
  play(() => {
    lane = elm_road()
    lane.publish(odd_side_from(tuesday_9, "08:00"))
    lane.publish(odd_side_from(tuesday_9, "08:30"))
    ann = lane.resident("ann", "5").open_tab("/")
    fred = invited("fred", :foreman).0.open_tab("/streets/{lane.id}/knocks")
    expect ann.is_visible("Tuesday 9 March") and ann.is_visible("09:30–12:00")
    expect ann.texts(css(".news p"))
      == ["Your times have changed. They were Mon 8 Mar, 09:00–11:30."]
    expect fred.texts(css(".knock p"))[..2]
      == ["Tue 9 Mar, 09:30–12:00", "Was Mon 8 Mar, 09:00–11:30"]

    lane.publish(odd_side_from(monday_8, "08:00"))
    wait(3s)
    expect ann.texts(css(".news p")) == ["Your times have changed. Back to the earlier times."]
    expect fred.texts(css(".knock h3")) == ["5", "7"] and to_knock(lane) == ["5", "7"]
    expect fred.texts(css(".knock p")) == [
      "Mon 8 Mar, 09:00–11:30", "Back to the earlier times",
      "Mon 8 Mar, 10:00–12:30", "Back to the earlier times",
    ]
  })
}

test "the next change shows the times that a door was ticked off for, unless that was undone" {
  play(() => {
    (lane, (fred, _)) = (elm_road(), invited("fred", :foreman))
    lane.publish(odd_side_from(tuesday_9, "08:00"))
    for (index, outcome) in [(0, Outcome.told), (1, Outcome.told), (1, Outcome.to_knock)] {
      news = fred.send(Server.knocks.list(lane.id))[index].news
      fred.send(Server.knocks.record(Seen.of(news), outcome))
    }

    lane.publish(odd_side_from(tuesday_9, "08:30"))
    expect fred.send(Server.knocks.list(lane.id)).map(it => it.news.was)
      == [span(tuesday_9, "09:00", "11:30"), span(monday_8, "10:00", "12:30")]
  })
}

test "a card leaves the news on a household's page, and a removed door leaves the list"
    with test_tabs {
  play(() => {
    storm = storm_street()
    lane = storm.lane
    lane.publish(a_day_later())
    fred = storm.fred.open_tab("/streets/{lane.id}/knocks")
    expect fred.texts(css("main h2")) == ["5 doors to knock on"]
    fred.click("Told door 5")
    fred.click("Left a card at door 7")
    expect storm.home("5").open_tab("/").count(css(".news")) == 0
    expect storm.home("7").open_tab("/").texts(css(".news p"))
      == ["Your times have changed. They were Mon 1 Mar, 10:00–12:30."]

    lane.cora.send(Server.doors.remove(Seen.of(lane.door("9"))))
    wait(3s)
    expect fred.texts(css(".knock h3")) == ["5", "7", "11", "8"]
    expect fred.texts(css("main h2")) == ["2 doors to knock on"]
    expect storm.home("9").open_tab("/").is_visible("Which door is yours?")
  })
}
