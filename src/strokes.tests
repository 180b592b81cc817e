// Requests that are close together on Mill Lane's chart, where a minute is 1 wide from 06:00 at
// x = 70, and a metre is 1.5 high from y = 500.
import test_tabs { BoundingBox, BrowserTab, css }
import server/scenarios { wait }
import ../share/clock { clock_time }
import ../share/fixtures { wednesday_plan }
import ../share/street { Side }
import ./doors
import ./main { play }
import ./requests
import ./scenes/households { carer_visit }
import ./scenes/lane { Lane }
import ./scenes/mill_lane { mill_lane }

with scenarios, test_tabs

type Along = Int where 0 <= it <= 280
type Gap = Int where 0 <= it <= 20
type Quarters = Int where 1 <= it <= 4

// A new door just past some point, which asks for a time at about when the odd side closes there.
data Neighbour { side: Side, gap: Gap, start: Quarters, length: Quarters }

// `metres` and `from` are where its stroke belongs.
data Asked { number: Int, metres: Int, from: Int }

fn add_neighbour(lane: Lane, number: Int, along: Along, neighbour: Neighbour) -> Asked {
  (metres, from) = (along + neighbour.gap, 420 + along * 3 / 5 + neighbour.start * 15)
  lane.cora.send(Server.doors.add(lane.id, "{number}, {metres}, {neighbour.side.name}"))
  visit = carer_visit(3, clock_time(from), clock_time(from + neighbour.length * 15))
  _ = lane.cora.send(Server.requests.ask(lane.door("{number}").id, visit))
  Asked { number, metres, from }
}

data Drawn { mark: BoundingBox, label: BoundingBox, is_blocked: Bool, layer: Int }

fn drawn(tab: BrowserTab, number: Int) -> Drawn {
  stroke = ".stroke[aria-label^='Door {number},']"
  [x, y, width, height] =
    figures(tab, "{stroke} .mark", ["x", "y", "width", "height"]) else panic("four")
  [label_x, label_y] = figures(tab, "{stroke} text", ["x", "y"]) else panic("two")
  is_blocked = tab.count(css("{stroke}.blocked")) == 1
  words = if is_blocked { "{number} ✕" } else { "{number}" }
  Drawn {
    mark: BoundingBox { x, y, width, height },
    label: BoundingBox {
      x: label_x,
      y: label_y - 9.0,
      width: 8.0 * F64(words.char_count()),
      height: 16.0,
    },
    is_blocked,
    layer: tab.texts(css(".stroke text")).find(words) else panic("it has no label"),
  }
}

fn figures(tab: BrowserTab, selector: Str, names: [Str]) -> List<F64> {
  names.map(name => tab.attribute(css(selector), name)?.to_float() else panic("it isn't a number"))
}

fn Drawn.covers(self, other: Drawn) -> Bool {
  @layer > other.layer
    and [@mark, @label].any(part => part.overlaps(other.mark) or part.overlaps(other.label))
}

test "any two strokes are drawn apart, and in a crowd no clear one covers a blocked one" (
  along: Along,
  neighbours: [Neighbour; 7],
) {
  set_time_limit(5m)
  play(() => {
    lane = mill_lane()
    lane.publish(wednesday_plan())
    var asked = List<Asked>()
    for count in [2, neighbours.size] {
      for index in asked.size..count {
        asked.push(add_neighbour(lane, 10 + index, along, neighbours[index]))
      }

      tab = lane.open_planner()
      strokes = asked.map(it => drawn(tab, it.number))
      for index, stroke in strokes {
        covered = strokes.filter(other => stroke.covers(other))
        expect count > 2 or covered.is_empty()
        expect stroke.is_blocked or not covered.any(it => it.is_blocked)

        // It's at its own time, within a tenth of the street of its door, and clear of the
        // headings.
        expect stroke.mark.x == F64(asked[index].from - 290)
        expect (stroke.mark.y + 3.0 - (500.0 - 1.5 * F64(asked[index].metres))).abs() <= 45.0
        expect 29.0 <= stroke.label.y and stroke.label.y + stroke.label.height <= 511.0
      }

      tab.close()
    }
  })
}

test "four strokes fit at one spot and hold still, and a fifth goes on top only while it's blocked" {
  play(() => {
    lane = mill_lane()
    lane.publish(wednesday_plan())
    for number in 10..15 {
      _ = add_neighbour(lane, number, 100, Neighbour { side: :odd, gap: 0, start: 4, length: 2 })
    }

    tab = lane.open_planner()
    expect levels(tab) == [350.0, 360.0, 320.0, 390.0, 350.0]
    expect tab.texts(css(".stroke text")) == ["10 ✕", "11 ✕", "12 ✕", "13 ✕", "14 ✕"]
    tab.type("Start", "540")
    expect levels(tab) == [350.0, 360.0, 320.0, 390.0, 350.0]
    expect tab.texts(css(".stroke text")) == ["14", "10", "11", "12", "13"]

    // The fifth gets room once another has gone.
    lane.answer(lane.cora.send(Server.requests.on_street(lane.id))[0].id, :close, "A mistake")
    wait(3s)
    expect tab.texts(css(".stroke text")) == ["11", "12", "13", "14"]
    expect drawn(tab, 14).mark.y + 3.0 == 390.0
  })
}

fn levels(tab: BrowserTab) -> List<F64> {
  List.filled_by(5, index => drawn(tab, 10 + index).mark.y + 3.0)
}
