import calls { Seen }
import test_tabs { css }
import server/scenarios { wait }
import ../share/fixtures { tuesday_2, wednesday_plan }
import ../share/plan { Pass, Plan }
import ./doors
import ./main { play }
import ./people { invited }
import ./requests
import ./scenes/households { ask_for }
import ./scenes/mill_lane { mill_lane, odd_side_on }
import ./scenes/storm_street { a_day_later, pass_from, storm_street, wait_until }

with scenarios

test "the foreman gets the published times in working order, and no reasons" with test_tabs {
  play(() => {
    lane = mill_lane()
    var published = odd_side_on(4)
    (published.even.pause_at, published.even.pause) = (150, 30)
    lane.publish(published)
    lane.save_draft(wednesday_plan())
    ann = lane.resident("ann", "1")
    lane.answer(ask_for(ann, 4, "12:00", "13:00").id, :promise)
    lane.answer(ask_for(ann, 5, "09:00", "10:00").id, :offer_parking, "By the hospice")
    ann.send(Server.requests.cancel(Seen.of(ask_for(ann, 4, "16:00", "17:00"))))

    fred = invited("fred", :foreman).0.open_tab("/")
    expect fred.texts(css(".streets .swatch")) == ["Odd side Thu 4 Mar", "Even side Wed 3 Mar"]
    fred.click("Mill Lane")
    expect fred.texts(css(".run h2"))
      == ["Even side, Wednesday 3 March", "Odd side, Thursday 4 March"]
    expect fred.texts(css(".run hgroup p"))[0]
      == "Start at 12:00 from the high numbers, at 100 m an hour. Pause for 30 min at 150 m, from 13:30. Allow 2 h to cool."
    expect fred.texts(css("td.door")) == ["4", "2", "1", "3", "5"]
    expect fred.texts(css("td.closed"))
      == ["13:00–15:30", "14:30–17:00", "08:30–11:00", "09:30–12:00", "10:30–13:00"]
    expect fred.texts(css(".visit"))
      == ["Keep open 12:00–13:00", "Parking elsewhere Fri 5 Mar, 09:00–10:00"]
    for secret in ["Insulin", "hospice"] { expect not fred.received_text().contains(secret) }

    fred.visit("/streets/{lane.id}/plan")
    expect fred.is_visible("Back to the start")
    expect ann.send(Server.sheet.on_street(lane.id)) fails e and e.kind is :forbidden
  })
}

test "the sheet has every door of the fullest street" with test_tabs {
  set_time_limit(2m)
  play(() => {
    lane = mill_lane()
    flats = List.filled_by(395, index => "Flat {index}, {index / 2}, odd")
    lane.cora.send(Server.doors.add(lane.id, flats.join("\n")))
    expect lane.cora.send(Server.doors.add(lane.id, "7, 7")) fails e
      and e.message == "A street can have up to 400 doors."
    lane.publish(wednesday_plan())
    expect lane.cora.open_tab("/streets/{lane.id}/sheet").count(css("td.door")) == 400
  })
}

test "the sheet has a run for each stretch, in the order worked" with test_tabs {
  play(() => {
    storm = storm_street()
    lane = storm.lane
    storm.stop(:door("7"))
    fred = storm.fred.open_tab("/streets/{lane.id}/sheet")
    expect fred.texts(css(".run hgroup p"))[..2] == [
      "From 0 m to 240 m. Start at 08:00 from the low numbers, at 120 m an hour. Allow 2 h to cool.",
      "From 240 m to 600 m. This needs a new plan, and keeps these times until it has one.",
    ]
    expect fred.texts(css(".run:nth-child(2) td.closed")) == ["11:00–13:30", "12:00–14:30"]

    lane.publish(a_day_later())
    fred.reload()
    expect fred.texts(css(".run h2")) == [
      "Odd side, Monday 1 March Paved",
      "Odd side, Tuesday 2 March",
      "Even side, Thursday 4 March",
    ]
    expect [1, 2, 3].map(place => fred.texts(css(".run:nth-child({place}) td.door")).join(" "))
      == ["5 7", "9 11", "8"]
    expect fred.texts(css("td.closed"))[..4]
      == ["09:00–11:30", "10:00–12:30", "09:00–11:30", "10:00–12:30"]

    // The crew never reach the first pause, and the second is on paved road.
    odd = Pass { ..pass_from(tuesday_2, "08:00", :down), pause_at: 400, pause: 30 }
    lane.publish(Plan { ..a_day_later(), odd })
    wait_until(tuesday_2, "09:15")
    storm.stop(:door("11"))
    lane.publish(Plan { ..a_day_later(), odd: Pass { ..pass_from(5, "08:00"), pause: 30 } })
    fred.reload()
    expect fred.texts(css("td.door")) == ["5", "7", "11", "8", "9"]
    orders = fred.texts(css(".run hgroup p"))
    expect orders[1].starts_with("From 600 m to 480 m. Start at 08:00 from the high numbers")
    expect orders[3].starts_with("From 240 m to 480 m.") and not orders.join("").contains("Pause")
  })
}

test "the list of streets gives a finished side's own day, whatever the draft said" with test_tabs {
  play(() => {
    storm = storm_street()
    wait_until(1, "13:00")
    storm.stop(:finished)
    storm.lane.publish(a_day_later())
    expect storm.fred.open_tab("/streets").texts(css(".streets .swatch"))
      == ["Odd side Mon 1 Mar", "Even side Thu 4 Mar"]
  })
}

const stop_odd_side = "Record a stop on the odd side…"
const in_metres = "Metres from the low-numbered end"

test "the foreman sees the doors on either side of a stop, records it and undoes it"
    with test_tabs {
  set_time_limit(2m)
  play(() => {
    storm = storm_street()
    fred = storm.fred.open_tab("/streets/{storm.lane.id}/sheet")
    fred.click(stop_odd_side)
    fred.click("Finished")
    expect fred.texts(css("dialog dd")) == ["11, closed Mon 1 Mar, 12:00–14:30", "None"]
    fred.click("In metres")
    fred.type(in_metres, "119")
    expect fred.texts(css("dialog dd")) == ["None on this stretch", "5"]
    fred.type(in_metres, "271")
    fred.click("Record the stop")
    expect fred.has_text(css("dialog[open]"), "doesn't have the tack coat there yet.")
    fred.type(in_metres, "270")
    fred.click("Record the stop")
    expect fred.has_text(css(".stops"), "The odd side stopped at 270 m.")
    expect not fred.is_visible(stop_odd_side) and fred.count(css(".run .badge")) == 1

    fred.click("Undo the odd side's stop")
    expect fred.count(css(".run")) == 2 and fred.count(css(".run .badge")) == 0
    fred.click(stop_odd_side)
    fred.type("The last door paved", "7")
    expect fred.texts(css("dialog dd")) == ["7, closed Mon 1 Mar, 10:00–12:30", "9"]
    fred.click("Record the stop")
    expect fred.has_text(css(".stops"), "The odd side stopped at 240 m.")

    storm.lane.publish(Plan { ..a_day_later(), odd: pass_from(tuesday_2, "08:00", :down) })
    wait_until(tuesday_2, "11:00")
    expect not fred.is_visible("Undo the odd side's stop")
    fred.click(stop_odd_side)
    fred.type("The last door paved", "11")
    expect fred.texts(css("dialog dd")) == ["11, closed Tue 2 Mar, 09:00–11:30", "9"]
    fred.click("Finished")
    fred.click("Record the stop")
    expect fred.has_text(css(".stops"), "The odd side is finished.")
    expect fred.count(css(".run .badge")) == 2
  })
}

test "a stop isn't recorded unseen against a plan that came while he was typing" with test_tabs {
  play(() => {
    storm = storm_street()
    fred = storm.fred.open_tab("/streets/{storm.lane.id}/sheet")
    fred.click(stop_odd_side)
    fred.type("The last door paved", "7")
    storm.lane.publish(Plan { ..a_day_later(), odd: pass_from(1, "07:30") })
    wait(3s)
    fred.click("Record the stop")
    expect storm.lane.board().stops.odd is none
    expect fred.texts(css("dialog dd"))[0] == "7, closed Mon 1 Mar, 09:30–12:00"
    fred.click("Record the stop")
    expect storm.lane.board().stops.odd == 240
  })
}
