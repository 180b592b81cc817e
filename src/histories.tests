// Whole histories on the real server, checked only by what the households are shown.
import calls { Seen }
import server/scenarios { TestClient }
import ../share/clock { Span, clock_time }
import ../share/fixtures { march, span, wednesday_plan }
import ../share/knock { Outcome }
import ../share/plan { Direction, Pace, Pass, Start }
import ../share/request { Answer }
import ../share/street { Side }
import ./home { Home }
import ./knocks
import ./main { play }
import ./requests
import ./scenes/households { ask_for, home_of }
import ./scenes/lane { Lane }
import ./scenes/mill_lane { mill_lane, odd_side_on }

with scenarios

// These are narrow, so that requests and closures often meet.
type Day = Int where 3 <= it <= 4
type Hour = Int where 6 <= it <= 18
type Household = Int where 0 <= it <= 1

type Step =
  | ask(who: Household, day: Day, hour: Hour)
  | answer(who: Household, given: Answer)
  | publish(side: Side, day: Day, start: Start, direction: Direction, pace: Pace)

fn take_step(lane: Lane, homes: [TestClient], step: Step) {
  match step {
    :ask(who, day, hour) => {
      asked = ask_for(homes[who], day, clock_time(hour * 60), clock_time(hour * 60 + 180))
      lane.answer(asked.id, :promise)
    }
    :answer(who, given) => {
      if homes[who].send(Server.requests.mine()).first() is some(asked) {
        lane.answer(asked.id, given, "Because")
      }
    }
    :publish(side, day, start, direction, pace) => {
      var draft = lane.board().published?.plan else wednesday_plan()
      pass = Pass { day: march(day), start, direction, pace }
      if side is :odd { draft.odd = pass } else { draft.even = pass }
      lane.publish(draft)
    }
  }
}

test "nobody is promised a time when they're closed, or has their times changed without a knock" (
  steps: [Step; 10],
) {
  set_time_limit(5m)
  play(() => {
    lane = mill_lane()
    homes = [lane.resident("ann", "1"), lane.resident("bo", "4")]
    for step in steps {
      earlier = homes.map(home_of)
      take_step(lane, homes, step) catch refusal { expect refusal.kind is :invalid }
      for index, resident in homes { check_household(resident, earlier[index]) }
    }
  })
}

fn check_household(resident: TestClient, earlier: Home) {
  now = home_of(resident)
  closure = now.closure else return
  for asked in resident.send(Server.requests.mine()) {
    if asked.status is :promised { expect not asked.window.overlaps(closure) }
  }

  if earlier.closure is some(was) and was != closure {
    // Nobody knocks in these histories, so the earlier times are always the door's first.
    expect now.news?.was == (earlier.news?.was else was) and now.news?.outcome == :to_knock
  } else {
    expect now.news == earlier.news
  }
}

// Ticking a door `:to_knock` is the crew's Undo.
type NewsStep = publish(day: Day, is_early: Bool) | move_door(is_far: Bool) | tick(Outcome)

test "the earlier times are the last that a door was ticked off for, or else its first" (
  steps: [NewsStep; 12],
) {
  set_time_limit(5m)
  play(() => {
    lane = mill_lane()
    lane.publish(wednesday_plan())
    ann = lane.resident("ann", "1")

    // `ticked` is for the times that the door has now, so it can still be undone.
    var earlier = span(3, "08:30", "11:00"), ticked: Span? = none
    for step in steps {
      before = home_of(ann)
      take_news_step(lane, ann, step)
      after = home_of(ann)
      if step is :tick(outcome) and before.news is not none {
        ticked = if outcome is :to_knock { none } else { before.closure }
      }

      if after.closure != before.closure {
        (earlier, ticked) = (ticked else earlier, none)
        expect after.news?.outcome == :to_knock
      }

      if after.news is some(news) { expect news.was == earlier }
    }
  })
}

fn take_news_step(lane: Lane, ann: TestClient, step: NewsStep) {
  match step {
    :publish(day, is_early) => {
      var draft = odd_side_on(day)
      if is_early { draft.odd.start = 7 * 60 }
      if lane.board().published?.plan != draft { lane.publish(draft) }
    }
    :move_door(is_far) => lane.move_door("1", if is_far { 150 } else { 50 })
    :tick(outcome) => {
      seen = Seen.of(home_of(ann).news else return)
      if outcome is :seen_online {
        ann.send(Server.knocks.acknowledge(seen))
      } else {
        lane.cora.send(Server.knocks.record(seen, outcome))
      }
    }
  }
}

test "a plan is published once, with all its knocks, even if the server crashes or its disk fails" {
  set_time_limit(5m)
  play(() => {
    lane = mill_lane()
    lane.publish(wednesday_plan())
    lane.save_draft(odd_side_on(4))
    (same_call, publishing) = (lane.cora.with_header("idempotency-key", "rain"), lane.publishing())
    _ = simulate(() => same_call.post_call(publishing))
    same_call.send(publishing)
    expect lane.board().published?.number == 2
    expect lane.cora.send(Server.knocks.list(lane.id)).map(it => it.news.was)
      == [span(3, "08:30", "11:00"), span(3, "09:30", "12:00"), span(3, "10:30", "13:00")]
  })
}
