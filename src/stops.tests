import calls { Seen }
import tasks
import test_tabs { css }
import server/scenarios { kill, start }
import ../share/fixtures { monday_1, span, thursday_4, tuesday_2, wednesday_3 }
import ../share/plan { Pass, Plan }
import ./doors
import ./knocks
import ./main { play }
import ./scenes/households { ask_for, home_of }
import ./scenes/inboxes { mails_to }
import ./scenes/lane { Lane, to_knock }
import ./scenes/mill_lane { mill_lane }
import ./scenes/storm_street { Storm, a_day_later, numbers, pass_from, storm_street, wait_until }

with scenarios

fn tick_off_all(lane: Lane) {
  for listed in lane.cora.send(Server.knocks.list(lane.id)) {
    lane.cora.send(Server.knocks.record(Seen.of(listed.news), :told))
  }
}

test "a stop changes nothing, and the next plan moves just what's left" {
  play(() => {
    storm = storm_street()
    first = storm.closures()
    accounts = ["door5", "door7", "door9", "door11", "door8"]
    expect mails_to(accounts, () => storm.stop(:door("7"))) == [0, 0, 0, 0, 0]
    expect storm.closures() == first and to_knock(storm.lane).is_empty()

    expect mails_to(accounts, () => storm.lane.publish(a_day_later())) == [0, 0, 1, 1, 1]
    expect to_knock(storm.lane) == ["9", "11", "8"]
    expect storm.closures() == [
      span(monday_1, "09:00", "11:30"), span(monday_1, "10:00", "12:30"),
      span(tuesday_2, "09:00", "11:30"), span(tuesday_2, "10:00", "12:30"),
      span(thursday_4, "10:00", "12:30"),
    ]
  })
}

const is_paved = "Your driveway has been paved. After this, it won't be closed again."
const has_stopped = "Work has stopped before reaching you. New times will follow."

// The doors whose pages say this.
fn doors_reading(storm: Storm, words: Str) -> List<Text> {
  numbers.map(it => Text(it)).filter(number => {
    tab = storm.home(number).open_tab("/")
    is_there = tab.is_visible(words)
    tab.close()
    is_there
  })
}

test "a household reads that it's paved, or that work stopped short of it" with test_tabs {
  set_time_limit(2m)
  play(() => {
    storm = storm_street()
    storm.stop(:metres(270))
    storm.fred.send(storm.lane.undoing(:odd))
    for words in [has_stopped, is_paved] { expect doors_reading(storm, words).is_empty() }

    storm.stop(:door("7"))
    expect doors_reading(storm, has_stopped) == ["9", "11"]
    expect doors_reading(storm, is_paved) == ["5", "7"]

    storm.lane.publish(a_day_later())
    expect doors_reading(storm, has_stopped).is_empty()
    expect doors_reading(storm, "Your driveway is closed now") == ["5", "7"]
    wait_until(monday_1, "11:30")
    expect doors_reading(storm, "Your driveway is closed now") == ["7"]
    expect doors_reading(storm, is_paved) == ["5", "7"]
  })
}

test "a driveway that's cooling can't be promised, nor the rest until it has been moved" {
  play(() => {
    storm = storm_street()
    (lane, closes) = (storm.lane, "The published plan closes that driveway then.")
    [seven, nine] = ["7", "9"].map(it => ask_for(storm.home(it), monday_1, "12:00", "13:00").id)
      else panic("there are two")
    storm.stop(:door("7"))
    for id in [seven, nine] {
      expect lane.answer(id, :promise) fails e and e.message.starts_with(closes)
    }

    lane.publish(a_day_later())
    lane.answer(nine, :promise)
    expect lane.answer(seven, :promise) fails e and e.message.starts_with(closes)
    lane.answer(ask_for(storm.home("7"), monday_1, "12:30", "13:30").id, :promise)
  })
}

test "the rest is turned to keep a promise, and rain stops it again" {
  play(() => {
    storm = storm_street()
    (lane, first) = (storm.lane, storm.closures())
    ids = ["5", "9"].map(it => ask_for(storm.home(it), tuesday_2, "09:30", "10:00").id)
    for id in ids { lane.answer(id, :promise) }
    storm.stop(:door("7"))
    expect lane.publish(a_day_later()) fails e and e.message.contains("promise to door 9 ")
    lane.publish(Plan { ..a_day_later(), odd: pass_from(tuesday_2, "08:00", :down) })
    expect ids.all(id => lane.request(id).status is :promised)
    expect storm.closures()[2..4]
      == [span(tuesday_2, "10:00", "12:30"), span(tuesday_2, "09:00", "11:30")]

    tick_off_all(lane)
    wait_until(tuesday_2, "09:15")
    for reach in [Reach.metres(200), :metres(240), :door("7")] {
      expect storm.stop(reach) fails e and e.message.starts_with("That point was paved earlier.")
    }

    storm.stop(:metres(480))
    lane.publish(Plan { ..a_day_later(), odd: pass_from(wednesday_3, "08:00") })
    for _ in 0..2 {
      expect storm.closures()[..4] == [
        first[0],
        first[1],
        span(wednesday_3, "09:00", "11:30"),
        span(tuesday_2, "09:00", "11:30"),
      ]
      expect to_knock(lane) == ["9"]
      kill()
      start([])
    }
  })
}

test "work resumes after a shower, with its own pause and cooling" {
  play(() => {
    storm = storm_street()
    (lane, even) = (storm.lane, pass_from(wednesday_3, "08:00"))
    storm.stop(:metres(240))
    for start in ["08:00", "10:00"] {
      expect lane.publish(Plan { odd: pass_from(monday_1, start), even }) fails e
        and e.message.starts_with("The rest of the odd side has to start after 10:00 on Mon 1 Mar")
    }

    odd = Pass { ..pass_from(monday_1, "11:30"), cooling: 180, pause: 60, pause_at: 240 }
    lane.publish(Plan { odd, even })
    expect storm.closures()[1..4] == [
      span(monday_1, "10:00", "12:30"),
      span(monday_1, "12:30", "16:00"),
      span(monday_1, "13:30", "17:00"),
    ]

    var expected = storm.closures()
    expected[3] = span(monday_1, "14:30", "18:00")
    lane.publish(Plan { odd: Pass { ..odd, pause_at: 360 }, even })
    expect storm.closures() == expected

    later = Pass { ..odd, day: a_day_later().odd.day }
    expect lane.publish(Plan { odd: later, even: pass_from(monday_1, "09:30") }) fails e
      and e.message == "The crew would be on both sides at once."
    lane.publish(Plan { odd: later, even: pass_from(monday_1, "10:00") })
  })
}

test "a stop has to be the crew's, on the street, and where the tack coat has been" {
  play(() => {
    storm = storm_street()
    (lane, too_soon) = (storm.lane, "The published plan doesn't have the tack coat there yet.")
    for reach in [Reach.metres(271), :door("9"), :finished] {
      expect storm.stop(reach) fails e and e.message.starts_with(too_soon)
    }

    expect storm.fred.send(lane.stopping(:even, :metres(0))) fails e
      and e.message.starts_with(too_soon)
    expect storm.stop(:metres(601)) fails e and e.message.contains("beyond the street's end")
    expect storm.stop(:door("8")) fails e and e.message == "The odd side has no door 8."
    expect storm.home("5").send(lane.stopping(:odd, :metres(120))) fails e and e.kind is :forbidden
    lane.cora.send(lane.stopping(:odd, :metres(270)))
    expect storm.stop(:metres(240)) fails e and e.message.starts_with("That side has a stop")
    expect storm.home("5").send(lane.undoing(:odd)) fails e and e.kind is :forbidden

    unplanned = mill_lane()
    expect storm.fred.send(unplanned.stopping(:odd, :metres(0))) fails e
      and e.message == "No plan has been published yet."
  })
}

test "a stop is undone until the next plan, and nothing is done from an old screen" {
  play(() => {
    storm = storm_street()
    (lane, fred) = (storm.lane, storm.fred)
    lane.save_draft(a_day_later())
    (unaware, early_stop) = (lane.publishing(), lane.stopping(:odd, :metres(240)))
    storm.stop(:metres(270))
    (outdated, early_undo) = (lane.publishing(), lane.undoing(:odd))
    expect lane.cora.send(unaware) fails e and e.code == "changed_elsewhere"
    expect fred.send(early_stop) fails e and e.code == "changed_elsewhere"

    fred.send(lane.undoing(:odd))
    expect lane.cora.send(outdated) fails e and e.code == "changed_elsewhere"
    storm.stop(:metres(240))
    expect fred.send(early_undo) fails e and e.code == "changed_elsewhere"

    late_undo = lane.undoing(:odd)
    lane.publish(a_day_later())
    for call in [late_undo, early_stop] {
      expect fred.send(call) fails e and e.code == "changed_elsewhere"
    }

    expect fred.send(lane.undoing(:odd)) fails e and e.message.ends_with("are permanent.")
    expect to_knock(lane) == ["9", "11", "8"]
  })
}

test "a finished side stays where it is, whatever the draft says" {
  play(() => {
    storm = storm_street(even: pass_from(monday_1, "13:00"))
    (lane, first) = (storm.lane, storm.closures())
    wait_until(monday_1, "13:05")
    storm.stop(:finished)
    expect lane.publish(Plan { ..a_day_later(), even: pass_from(monday_1, "13:00") }) fails e
      and e.message == "This is the plan that residents already have."
    lane.publish(Plan { ..a_day_later(), even: pass_from(tuesday_2, "13:00") })
    expect storm.closures() == first[..4] + [span(tuesday_2, "15:00", "17:30")]
    expect to_knock(lane) == ["8"]
    expect storm.stop(:finished) fails e and e.message == "That side is finished."
  })
}

test "a door that's added or corrected takes the times of its position" with test_tabs {
  play(() => {
    storm = storm_street()
    lane = storm.lane
    storm.stop(:door("7"))
    lane.publish(a_day_later())
    tick_off_all(lane)
    lane.cora.send(Server.doors.add(lane.id, "13, 600"))
    lane.move_door("9", 200)
    expect to_knock(lane) == ["9"] and home_of(storm.home("9")).stage is :paved

    letters = lane.cora.open_tab("/streets/{lane.id}/letters")
    expect letters.texts(css(".letter h2"))
      == ["5", "9", "7", "11", "13", "8"].map(it => "{it} Storm Street")
    expect letters.texts(css(".letter .lead")) == [
      "Monday 1 March, 09:00–11:30", "Monday 1 March, 09:40–12:10", "Monday 1 March, 10:00–12:30",
      "Tuesday 2 March, 10:00–12:30", "Tuesday 2 March, 11:00–13:30",
      "Thursday 4 March, 10:00–12:30",
    ]
  })
}

test "if the foreman records or undoes a stop as she publishes, just one of them succeeds" {
  set_time_limit(2m)
  play(() => {
    (storm, is_undo) = (storm_street(), each(false, true))
    lane = storm.lane
    lane.save_draft(a_day_later())
    if is_undo { storm.stop(:door("7")) }
    his = if is_undo { lane.undoing(:odd) } else { lane.stopping(:odd, :door("7")) }
    racers = [(copy lane.cora, lane.publishing()), (copy storm.fred, his)]
    statuses = simulate(only: [], () => {
      tasks.map_index(2, i => racers[i].0.post_call(racers[i].1).status())
    })

    expect statuses.sorted() == [200, 400]
    listed: List<Text> = match (statuses[0], is_undo) {
      (200, true) => ["9", "11", "8"]
      (200, false) => ["5", "7", "9", "11", "8"]
      else => []
    }

    expect to_knock(lane) == listed
  })
}
