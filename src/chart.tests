// The chart, read back from the page. On a one-day chart of Mill Lane, 06:00 is at x = 70 and a
// minute is 1 wide. The low end is at y = 500, and a metre is 1.5 high.
import calls { Seen }
import test_tabs { BoundingBox, BrowserTab, css }
import server/scenarios { wait }
import ../share/fixtures { monday_1, thursday_4, tuesday_2, wednesday_3, wednesday_plan }
import ../share/plan { Plan }
import ./doors
import ./main { play }
import ./requests
import ./scenes/households { ask_for, carer_visit }
import ./scenes/mill_lane { mill_lane, odd_side_on }
import ./scenes/storm_street { Storm, a_day_later, pass_from, storm_street, wait_until }

with scenarios, test_tabs

fn corners(tab: BrowserTab, selector: Str) -> Text? { tab.attribute(css(selector), "points") }

test "each side's band slants its own way, and steps at a pause" {
  play(() => {
    lane = mill_lane()
    lane.publish(wednesday_plan())
    tab = lane.open_planner()
    expect corners(tab, ".band.odd") == "190,500 370,50 520,50 340,500"
    expect corners(tab, ".band.even") == "430,50 610,500 760,500 580,50"
    expect tab.texts(css(".house")) == ["1", "3", "5", "2", "4"]

    tab.type("Pause for", "60")
    tab.type("Pause at", "100")
    expect corners(tab, ".band.odd")
      == "190,500 250,350 310,350 430,50 580,50 460,350 400,350 340,500"
    expect corners(tab, "polygon.outline") == "190,500 370,50 520,50 340,500"
  })
}

test "a request is a stroke at its door and time, which only its own side's band blocks" {
  play(() => {
    lane = mill_lane()
    lane.publish(wednesday_plan())
    (ann, bo) = (lane.resident("ann", "3"), lane.resident("bo", "2"))
    _ = ask_for(ann, 3, "10:00", "10:45")
    _ = ask_for(bo, 3, "10:00", "10:30")
    _ = ask_for(bo, 4, "10:00", "10:30")
    ann.send(Server.requests.cancel(Seen.of(ask_for(ann, 3, "16:00", "17:00"))))

    tab = lane.open_planner()
    expect tab.texts(css(".stroke text")) == ["3 ✕", "2"]
    place =
      ["x", "y", "width"].map(name => tab.attribute(css(".stroke.blocked .mark"), name) else "")
    expect place == ["310", "272", "45"]
    tab.press_in("Door 2, 10:00–10:30: Clear", "enter")
    expect tab.texts(css("dialog h2")) == ["Door 2 · Wed 3 Mar, 10:00–10:30"]
  })
}

test "sides on different days get a panel each, in order" {
  play(() => {
    lane = mill_lane()
    lane.save_draft(odd_side_on(5))
    tab = lane.open_planner()
    expect tab.texts(css(".chart .day")) == ["Wednesday 3 March", "Friday 5 March"]

    // The second panel has 14 hours between x = 505 and x = 910.
    expect corners(tab, ".band.odd") == "563,500 650,50 722,50 635,500"
  })
}

test "dragging a band moves that side's start" {
  set_time_limit(2m)
  play(() => {
    lane = mill_lane()
    lane.publish(wednesday_plan())
    tab = lane.open_planner()
    tab.point_at(css(".chart"), 600.0, 275.0)
    tab.pointer_down()
    tab.point_at(css(".chart"), 660.0, 275.0)
    tab.pointer_up()
    tab.click("Save draft")
    expect lane.board().draft.even.start == 13 * 60
      and lane.board().draft.odd == wednesday_plan().odd
  })
}

test "the axes are labelled in the right places, and a stroke shows its answer" {
  play(() => {
    lane = mill_lane()
    lane.publish(wednesday_plan())
    lane.answer(ask_for(lane.resident("ann", "1"), 3, "16:00", "17:00").id, :promise)
    lane.answer(
      ask_for(lane.resident("bo", "3"), 3, "16:00", "17:00").id,
      :offer_parking,
      "The yard",
    )
    _ = ask_for(lane.resident("cy", "5"), 3, "16:00", "17:00")

    tab = lane.open_planner()
    expect tab.attribute(css(".chart text", text: "08:00"), "x") == "190"
    expect tab.attribute(css(".axis text", text: "100 m"), "y") == "350"
    expect tab.attribute(css(".house", text: "5"), "y") == "125"
    expect tab.texts(css(".stroke.promised")) == ["1"] and tab.texts(css(".stroke.parked")) == ["3"]
  })
}

test "a long house number is written in full, and a name shows that it's cut" {
  play(() => {
    lane = mill_lane()
    lane.cora.send(
      Server.doors.add(lane.id, "101a, 20\n1201, 80\n1203, 120\n12004, 280\nThe Forge, 290, odd")
    )
    expect lane.open_planner().texts(css(".house"))
      == ["101a", "1", "1201", "1203", "3", "5", "The…", "2", "4", "12004"]
  })
}

test "a day's hours grow to take in its requests, and no door's number is printed over another" {
  play(() => {
    storm = storm_street()
    _ = ask_for(storm.home("8"), wednesday_3, "04:30", "05:00")
    _ = ask_for(storm.home("8"), wednesday_3, "22:15", "22:45")
    storm.lane.cora.send(Server.doors.add(storm.lane.id, "9a, 370"))
    tab = storm.lane.open_planner()
    expect tab.texts(css(".chart > text")).join(" ")
      == "Monday 1 March 06 08 10 12 14 16 18 20 now Wednesday 3 March 04 06 08 10 12 14 16 18 20 22"
    expect tab.texts(css(".stroke text")) == ["8", "8"]
    expect tab.texts(css(".house")) == ["5", "7", "9", "11", "8"]
  })
}

test "a paved stretch stays on its own day, and a request is judged by its own door's stretch" {
  set_time_limit(2m)
  play(() => {
    storm = storm_street()
    for number in ["7", "9"] {
      _ = ask_for(storm.home(number), monday_1, "12:00", "13:00")
      _ = ask_for(storm.home(number), tuesday_2, "10:00", "11:00")
    }

    storm.stop(:door("7"))
    storm.lane.save_draft(a_day_later())
    tab = storm.lane.open_planner()
    expect tab.texts(css(".chart .day"))
      == ["Monday 1 March", "Tuesday 2 March", "Thursday 4 March"]
    expect tab.texts(css(".stroke text")) == ["7 ✕", "9", "7", "9 ✕"]

    // A panel has 14 hours in 260, from x = 70 or 360. The stop is at y = 320.
    paved = "107,500 144,320 191,320 154,500"
    expect corners(tab, ".paved polygon") == paved
    expect corners(tab, ".band.odd") == "397,320 453,50 499,50 444,320"

    // She drags each an hour later.
    for (x, y) in [(150.0, 400.0), (450.0, 185.0)] {
      tab.point_at(css(".chart"), x, y)
      tab.pointer_down()
      tab.point_at(css(".chart"), x + 260.0 / 14.0, y)
      tab.pointer_up()
    }

    expect tab.value("Start") == "540" and corners(tab, ".paved polygon") == paved
  })
}

test "the chart grows wider when there are more than three days of work" {
  set_time_limit(2m)
  play(() => {
    storm = storm_street(even: pass_from(5, "08:00"))
    for day in monday_1..=tuesday_2 {
      wait_until(day, "12:00")
      storm.stop(:metres(day * 120))
      storm.lane.publish(Plan { odd: pass_from(day + 1, "08:00"), even: pass_from(5, "08:00") })
    }

    tab = storm.lane.open_planner()
    expect tab.count(css(".chart .day")) == 4 and tab.count(css(".paved")) == 2
    expect tab.attribute(css(".chart"), "viewBox") == "52 0 1166 530"
    expect corners(tab, ".band.odd") == "687,320 743,50 789,50 734,320"
  })
}

// ## In a real window

// Monday and Tuesday are paved, the rest is on Wednesday, and the even side is on Thursday.
fn four_days() -> Storm {
  storm = storm_street()
  storm.stop(:door("7"))
  storm.lane.publish(Plan { ..a_day_later(), odd: pass_from(tuesday_2, "08:00", :down) })
  wait_until(tuesday_2, "09:15")
  storm.stop(:metres(480))
  storm.lane.publish(Plan { ..a_day_later(), odd: pass_from(3, "08:00", :down) })
  storm
}

fn open_at_width(storm: Storm, pixels: Int) -> BrowserTab {
  tab = storm.lane.cora.open_tab("/streets")
  tab.resize(pixels, 800)
  tab.visit("/streets/{storm.lane.id}/plan")
  wait(1s)
  tab
}

fn is_within(inner: BoundingBox, outer: BoundingBox) -> Bool {
  outer.x <= inner.x and inner.x + inner.width <= outer.x + outer.width
}

fn is_in_view(tab: BrowserTab, selector: Str) -> Bool {
  is_within(tab.bounding_box(css(selector)), tab.bounding_box(css("#chart-days")))
}

fn days_in_view(tab: BrowserTab) -> List<Text> {
  view = tab.bounding_box(css("#chart-days"))
  tab.texts(css(".chart .day"))
    .filter(day => is_within(tab.bounding_box(css(".chart .day", text: day)), view))
    .map(day => Text(day.first_chars(3)))
}

// Each label is either all in view or scrolled right out of it, and the axes' are all in view.
fn has_whole_labels(tab: BrowserTab) -> Bool {
  (view, frame) = (tab.bounding_box(css("#chart-days")), tab.bounding_box(css("#chart-frame")))
  tab.bounding_boxes(css(".chart text")).all(it => is_within(it, view) or not it.overlaps(view))
    and tab.bounding_boxes(css(".axis text")).all(it => is_within(it, frame))
    and not tab.overflows_horizontally(css("html"))
}

test "a laptop shows all four days, with every label whole" {
  set_time_limit(2m)
  play(() => {
    storm = four_days()
    storm.lane.cora.send(Server.doors.add(storm.lane.id, "The Old Forge, 500, even"))
    forge = storm.lane.door("The Old Forge").id
    _ = storm.lane.cora.send(Server.requests.ask(forge, carer_visit(thursday_4, "19:30", "20:00")))
    tab = open_at_width(storm, 1280)
    expect days_in_view(tab) == ["Mon", "Tue", "Wed", "Thu"] and has_whole_labels(tab)
    expect tab.is_visible("600 m") and not tab.is_visible(css(".more"))
  })
}

test "a narrow window opens on whole days, from the first with work left" {
  set_time_limit(3m)
  play(() => {
    storm = four_days()
    tab = open_at_width(storm, 390)
    expect days_in_view(tab) == ["Wed"] and is_in_view(tab, ".band.odd") and has_whole_labels(tab)
    expect tab.is_visible("Scroll the chart sideways for the rest.")

    // A band follows the pointer there too. Wednesday has 14 hours in 260, from x = 650.
    tab.point_at(css(".chart"), 730.0, 230.0)
    tab.pointer_down()
    tab.point_at(css(".chart"), 730.0 + 260.0 / 7.0, 230.0)
    tab.pointer_up()
    expect tab.value("Start") == "600"

    // It stays where she scrolls it, as she plans and as requests come in.
    tab.scroll_by(css("#chart-days"), -2_000.0, 0.0)
    tab.type("Start", "540")
    _ = ask_for(storm.home("9"), thursday_4, "09:30", "10:00")
    wait(3s)
    expect days_in_view(tab) == ["Mon"] and has_whole_labels(tab)

    tab.resize(600, 800)
    wait(1s)
    expect days_in_view(tab) == ["Wed", "Thu"] and has_whole_labels(tab)
  })
}

test "a laptop scrolls to the work that's left when a fifth day is added" {
  set_time_limit(3m)
  play(() => {
    storm = four_days()
    wait_until(3, "09:15")
    storm.stop(:metres(360))
    tab = open_at_width(storm, 1280)
    storm.lane.publish(Plan { ..a_day_later(), odd: pass_from(5, "08:00", :down) })
    wait(5s)
    expect days_in_view(tab) == ["Tue", "Wed", "Thu", "Fri"] and has_whole_labels(tab)
  })
}

test "facing doors each have a stroke and a label that she can read and choose" {
  set_time_limit(3m)
  play(() => {
    storm = storm_street()
    storm.lane.move_door("8", each(240, 243))
    asks: List<(Text, Text)> = [("7", "11:00"), ("8", "11:30")]
    for (number, until) in if each(false, true) { asks.reversed() } else { copy asks } {
      _ = ask_for(storm.home(number), monday_1, "10:30", until)
    }

    for pixels in [1280, 390] {
      tab = open_at_width(storm, pixels)
      expect tab.texts(css(".stroke.odd.blocked")) == ["7 ✕"]
      expect tab.texts(css(".stroke.even.clear")) == ["8"]
      for part in ["text", ".mark"] {
        seven = tab.bounding_box(css(".stroke.odd {part}"))
        expect not tab.bounding_boxes(css(".stroke.even :is(text, .mark)"))
          .any(it => it.overlaps(seven))
        for (side, title) in [
          ("odd", "7 · Mon 1 Mar, 10:30–11:00"),
          ("even", "8 · Mon 1 Mar, 10:30–11:30"),
        ] {
          tab.click(css(".stroke.{side} {part}"))
          expect tab.texts(css("dialog h2")) == ["Door {title}"]
          tab.click("Cancel")
        }
      }

      tab.close()
    }
  })
}
