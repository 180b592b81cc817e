// Each of these plays a scene twice, changing only a secret. The outsiders then make every call,
// and the test fails if they're sent anything different.
import calls { Edit, Seen }
import server/scenarios { TestClient, anonymous, wait }
import server/two_worlds
import ../share/fixtures { march, wednesday_plan }
import ../share/request { Ask }
import ./account { joined }
import ./doors
import ./home
import ./main { play }
import ./people { invited }
import ./plans
import ./promises
import ./requests { FullRequest }
import ./scenes/households { ask_for, carer_visit, daily_until, home_of }
import ./scenes/lane { Lane }
import ./scenes/mill_lane { mill_lane, odd_side_on }
import ./scenes/outsiders { try_writes }
import ./withdrawals { Withdrawal }

with scenarios

// Returns the lane, Ann and her neighbour Bo. The odd side has been moved once, to the 4th, and the
// even side is being paved, so every screen has something on it.
fn busy_lane() -> (Lane, TestClient, TestClient) {
  lane = mill_lane()
  lane.publish(wednesday_plan())
  var moved = odd_side_on(4)
  (moved.even.day, moved.even.start) = (march(1), 8 * 60)
  lane.publish(moved)
  (ann, bo) = (lane.resident("ann", "1"), lane.resident("bo", "3"))
  _ = ask_for(bo, 5, "10:00", "11:00")
  (lane, ann, bo)
}

// The guess is right in just one world, so a refusal mustn't depend on whether it matches.
fn try_guess(guess: FullRequest, outsiders: [TestClient]) {
  withdrawal = Withdrawal { request_id: guess.id, reply_index: 1, reason: "Rain" }
  for outsider in outsiders {
    _ = outsider.post_call(Server.requests.cancel(Seen.of(guess)))
    _ = outsider.post_call(Server.withdrawals.acknowledge(Seen.of(withdrawal)))
  }
}

test "a draft changes nothing that residents or the foreman are told" {
  set_time_limit(5m)
  two_worlds.run(play, worlds => {
    ((lane, _, bo), (fred, _)) = (busy_lane(), invited("fred", :foreman))
    change = Server.plans.save_draft(lane.id, Edit.of(lane.board().draft, odd_side_on(5)))
    _ = worlds.secretly(owner: lane.cora, outsiders: [bo, fred], () => lane.cora.post_call(change))
    _ = ask_for(bo, 5, "11:00", "12:00")
    try_writes(lane, [bo, fred])
  })
}

test "a neighbour can't tell that a household has asked for anything" {
  set_time_limit(5m)
  two_worlds.run(play, worlds => {
    (lane, ann, bo) = busy_lane()
    asking = Server.requests.ask(home_of(ann).door_id, carer_visit(4, "09:00", "10:00"))
    hers = worlds.secretly(owner: ann, outsiders: [bo, anonymous()], () => ann.post_call(asking))
    mornings = carer_visit(3, "09:00", "10:00")
    _ = bo.post_call(Server.requests.ask_daily(home_of(bo).door_id, mornings, daily_until(4)))
    his = ask_for(bo, 4, "09:00", "10:00")
    guess = FullRequest { ..his, id: hers.text_at(""), door: lane.door("1").details }
    try_guess(guess, [bo, anonymous()])
    try_writes(lane, [bo, anonymous()])
    _ = invited("cy")  // A visitor sets a password.
  })
}

test "new occupants can't tell that the old ones asked for anything" {
  set_time_limit(5m)
  two_worlds.run(play, worlds => {
    ((lane, ann, _), cy) = (busy_lane(), joined("cy"))
    asking = Server.requests.ask(home_of(ann).door_id, carer_visit(1, "09:00", "10:00"))
    hers =
      worlds.secretly(owner: lane.cora, outsiders: [cy, anonymous()], () => ann.post_call(asking))
    wait(1h)
    lane.hand_over("1")
    cy.send(Server.home.open(lane.door("1").code))
    mornings = carer_visit(1, "09:00", "10:00")
    _ = cy.post_call(Server.requests.ask_daily(home_of(cy).door_id, mornings, daily_until(2)))
    his = ask_for(cy, 4, "09:00", "10:00")
    try_guess(FullRequest { ..his, id: hers.text_at("") }, [cy, anonymous()])
    try_writes(lane, [cy, anonymous()])
    cy.send(Server.home.open(lane.door("1").code))  // try_writes has moved him next door.
    _ = invited("di")                               // A visitor sets a password.
  })
}

test "the foreman can't tell why a household asked" {
  set_time_limit(5m)
  two_worlds.run(play, worlds => {
    ((lane, ann, _), (fred, _)) = (busy_lane(), invited("fred", :foreman))
    (door_id, nurse) = (home_of(ann).door_id, carer_visit(4, "09:00", "10:00"))
    sofa = Ask { ..nurse, purpose: :delivery, details: "A sofa" }
    _ = worlds.secretly_either(
      owner: ann,
      outsiders: [fred],
      () => ann.post_call(Server.requests.ask(door_id, nurse)),
      () => ann.post_call(Server.requests.ask(door_id, sofa)),
    )

    hers = ann.send(Server.requests.mine())[0]
    try_guess(FullRequest { ..hers, purpose: nurse.purpose, details: nurse.details }, [fred])
    try_writes(lane, [fred])
  })
}

test "neither the foreman nor a neighbour can tell why a promise was withdrawn" {
  set_time_limit(5m)
  two_worlds.run(play, worlds => {
    ((lane, ann, bo), (fred, _)) = (busy_lane(), invited("fred", :foreman))
    id = ask_for(ann, 5, "09:00", "10:00").id
    lane.answer(id, :promise)
    seen = Seen.of(lane.request(id))
    _ = worlds.secretly_either(
      owner: ann,
      outsiders: [fred, bo],
      () => lane.cora.post_call(Server.promises.answer(seen, :withdraw, "Rain")),
      () => lane.cora.post_call(Server.promises.answer(seen, :withdraw, "Your nurse rang")),
    )

    var guess = lane.request(id)
    guess.replies[1].text = "Rain"
    try_guess(guess, [fred, bo])
    try_writes(lane, [fred, bo])
  })
}

test "only coordinators can tell that she has ticked off a household" {
  set_time_limit(5m)
  two_worlds.run(play, worlds => {
    ((lane, ann, _), (fred, _)) = (busy_lane(), invited("fred", :foreman))
    id = ask_for(ann, 5, "09:00", "10:00").id
    lane.answer(id, :promise)
    lane.answer(id, :withdraw, "Rain")
    shown = lane.cora.send(Server.withdrawals.list(lane.id))[0]
    tick = Server.withdrawals.record(Seen.of(shown), true)
    _ = worlds.secretly(owner: lane.cora, outsiders: [ann, fred], () => lane.cora.post_call(tick))
    try_writes(lane, [ann, fred])
    ann.send(Server.home.open(lane.door("1").code))  // try_writes has moved her next door.
  })
}

test "neither the foreman nor a neighbour is shown anything of a door's code" {
  set_time_limit(5m)

  // two_worlds would hand Bo the code itself, which is meant to work. The foreman tries one here.
  two_worlds.run(play, except: ["POST /_calls/home/open"], worlds => {
    ((lane, _, bo), (fred, _)) = (busy_lane(), invited("fred", :foreman))
    door = lane.door("5")
    change = Server.doors.change_code(Seen.of(door))
    _ = worlds.secretly(owner: lane.cora, outsiders: [bo, fred], () => lane.cora.post_call(change))
    _ = fred.post_call(Server.home.open(door.code))
    try_writes(lane, [bo, fred])
  })
}
