// Each of these plays a scene twice, changing only a secret. The outsiders then make every call,
// and the test fails if they're sent anything different.
import calls { Edit, Seen }
import server/scenarios { TestClient, anonymous }
import server/two_worlds
import ../share/plan { wednesday }
import ../share/request { Ask }
import ./main { play }
import ./mill_lane { Lane, ask_for, carer_visit, home_of, mill_lane }
import ./people { invited }
import ./plans { odd_side_on }
import ./promises
import ./requests

with scenarios

// Returns the lane, Ann and her neighbour Bo. The odd side has been moved once, to the 4th, so
// every screen has something on it.
fn busy_lane() -> (Lane, TestClient, TestClient) {
  lane = mill_lane()
  lane.publish(wednesday())
  lane.publish(odd_side_on(4))
  (ann, bo) = (lane.resident("ann", "1"), lane.resident("bo", "3"))
  _ = ask_for(bo, 5, "10:00", "11:00")
  (lane, ann, bo)
}

test "a draft changes nothing that residents or the foreman are told" {
  set_time_limit(5m)
  two_worlds.run(play, worlds => {
    ((lane, _, bo), (fred, _)) = (busy_lane(), invited("fred", :foreman))
    change = Server.plans.save_draft(lane.id, Edit.of(odd_side_on(4), odd_side_on(5)))
    _ = worlds.secretly(owner: lane.cora, outsiders: [bo, fred], () => lane.cora.post_call(change))
    _ = ask_for(bo, 5, "11:00", "12:00")
  })
}

test "a neighbour can't tell that a household has asked for anything" {
  set_time_limit(5m)
  two_worlds.run(play, worlds => {
    (_, ann, bo) = busy_lane()
    asking = Server.requests.ask(home_of(ann).door_id, carer_visit(4, "09:00", "10:00"))
    _ = worlds.secretly(owner: ann, outsiders: [bo, anonymous()], () => ann.post_call(asking))
    _ = ask_for(bo, 4, "09:00", "10:00")
  })
}

test "the foreman can't tell why a household asked" {
  set_time_limit(5m)
  two_worlds.run(play, worlds => {
    ((_, ann, _), (fred, _)) = (busy_lane(), invited("fred", :foreman))
    (door_id, nurse) = (home_of(ann).door_id, carer_visit(4, "09:00", "10:00"))
    sofa = Ask { ..nurse, purpose: :delivery, details: "A sofa" }
    _ = worlds.secretly_either(
      owner: ann,
      outsiders: [fred],
      () => ann.post_call(Server.requests.ask(door_id, nurse)),
      () => ann.post_call(Server.requests.ask(door_id, sofa)),
    )
  })
}

test "neither the foreman nor a neighbour can tell why a promise was withdrawn" {
  set_time_limit(5m)
  two_worlds.run(play, worlds => {
    ((lane, ann, bo), (fred, _)) = (busy_lane(), invited("fred", :foreman))
    id = ask_for(ann, 5, "09:00", "10:00").id
    lane.answer(id, :promise)
    seen = Seen.of(lane.request(id))
    _ = worlds.secretly_either(
      owner: ann,
      outsiders: [fred, bo],
      () => lane.cora.post_call(Server.promises.answer(seen, :withdraw, "Rain")),
      () => lane.cora.post_call(Server.promises.answer(seen, :withdraw, "Your nurse rang")),
    )
  })
}
