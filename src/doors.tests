import test_tabs { css }
import server/scenarios
import ./main { play }
import ./scenes/mill_lane { mill_lane }

with scenarios

test "a coordinator adds, corrects and removes doors" with test_tabs {
  play(() => {
    lane = mill_lane()
    tab = lane.cora.open_tab("/streets/{lane.id}/doors")
    expect tab.texts(css("td.code"))[1] == lane.door("3").code
    tab.click("Add doors")
    tab.type(css("textarea"), "The Forge, 20, odd\n6a, 280")
    tab.click("Add")
    expect tab.texts(css("td.door")) == ["The Forge", "1", "3", "5", "6a", "4", "2"]

    tab.click("Change door 3")
    tab.click("Correct")
    tab.type("Metres along", "260")
    tab.click("Save")
    tab.click("Change door 4")
    tab.click("Remove")
    tab.click("Remove it")
    expect tab.texts(css("td.door")) == ["The Forge", "1", "5", "3", "6a", "2"]
    expect tab.texts(css("td.metres")) == ["20", "50", "250", "260", "280", "100"]
  })
}

test "a click beside a dialog doesn't throw away what was typed in it" with test_tabs {
  set_time_limit(2m)
  play(() => {
    lane = mill_lane()
    tab = lane.cora.open_tab("/streets/{lane.id}/doors")
    tab.click("Add doors")
    tab.type(css("textarea"), "7, 270\n9, 290")
    tab.point_at(css("dialog[open]"), -40.0, -40.0)
    tab.pointer_down()
    tab.pointer_up()
    expect tab.is_visible("New doors") and tab.value(css("textarea")) == "7, 270\n9, 290"
    tab.press("escape")
    expect not tab.is_visible("New doors")
  })
}

test "a list with one bad door adds none" {
  play(() => {
    lane = mill_lane()
    expect lane.cora.send(Server.doors.add(lane.id, "7, 290\n9, 301")) fails e
      and e.message == "Door 9 is beyond the street's end, which is at 300 m."
    expect lane.cora.send(Server.doors.add(lane.id, "7a, 290\n7A, 295")) fails e
      and e.message == "This street already has a door 7A."
    expect lane.cora.send(Server.doors.list(lane.id)).size == 5
  })
}
