import server/access_test { Customer }
import server/scenarios { TestClient, anonymous }
import server/two_worlds
import ../share/fixtures { wednesday_plan }
import ../share/request { Ask, Purpose }
import ./account { joined, signed_in }
import ./doors
import ./home
import ./main { play }
import ./people { invited }
import ./requests
import ./scenes/households { carer_visit, daily_until }
import ./scenes/lane { Lane }
import ./scenes/mill_lane { mill_lane, odd_side_on }
import ./scenes/outsiders { try_writes }
import ./streets

// This fails if a user can see or change what's another's, or use what's only for staff. It finds
// each export by itself.
test "each route keeps users apart" with scenarios {
  set_time_limit(5m)
  access_test.run(play, set_up_users, [
    :shared("/_calls/account/join"),
    :shared("/_calls/reset/*"),
    :shared_input("/_calls/home/open", "code"),  // A code works for whoever has the letter.
  ])
}

// The test above lets a `:shared` route send anything. This one plays a scene twice, changing only
// a secret, and fails if any route then sends an outsider something different.
test "only staff can tell what a member's email address is" with scenarios {
  set_time_limit(5m)
  two_worlds.run(play, worlds => {
    (lane, (bo, _)) = (mill_lane(), invited("bo"))
    admin = lane.cora
    lane.publish(wednesday_plan())
    lane.publish(odd_side_on(4))
    _ = worlds.secretly_either(
      owner: admin,
      outsiders: [bo, anonymous()],
      () => admin.post_call(Server.people.invite("Ann", "ann@example.com", :resident)),
      () => admin.post_call(Server.people.invite("Ann", "amy@example.com", :resident)),
    )

    bo.send(Server.home.open(lane.door("3").code))
    try_writes(lane, [bo, anonymous()])
  })
}

// List what a lower role may use after `except`, so that a route that's added later is refused too.
const only_for_admins = """
  /_calls/people/* except /_calls/people/list /_calls/people/invite /_calls/people/withdraw
  /_calls/people/set_disabled
  """

const not_for_the_foreman = """
  /_calls/* except /_calls/account/* /_calls/reset/* /_calls/session /_calls/sign_out
  /_calls/streets/list /_calls/streets/one /_calls/sheet/on_street /_calls/knocks/list
  /_calls/knocks/record /_calls/home/mine /_calls/home/leave /_calls/requests/mine
  /_calls/withdrawals/unseen /_calls/stops/*
  """

// This is called for each of two users, on one server. If the test can't make an export work, it
// prints a line to add here, and a release waits for that.
fn set_up_users(name: Str) -> Customer {
  (user, signed_out, admin) = (joined(name), joined("old-{name}"), signed_in("admin"))
  expect signed_out.post("/_calls/sign_out", "").status() == 204
  ((clerk, _), (leaver, leaver_id)) =
    (invited("clerk-{name}", :coordinator), invited("left-{name}", :coordinator))
  (foreman, _) = invited("foreman-{name}", :foreman)
  move_in(user, admin, name)
  Customer {
    people: [user],
    staff: [copy admin, copy clerk],  // They may see every user's data.
    staff_only: [
      "/_calls/people/*", "/_calls/streets/*", "/_calls/doors/*", "/_calls/plans/*",
      "/_calls/sheet/*", "/_calls/knocks/list", "/_calls/knocks/record", "/_calls/sample/*",
      "/_calls/promises/*", "/_calls/requests/on_street", "/_calls/withdrawals/list",
      "/_calls/withdrawals/record", "/_calls/stops/*",
    ],
    refused: [
      (signed_out, "/_calls/account/my_name"),
      (clerk, only_for_admins),
      (foreman, not_for_the_foreman),
    ],
    leavers: [(leaver, admin.new_call(Server.people.set_disabled(leaver_id, true)))],
  }
}

// Gives a resident a street, a door and answered requests, with their name in what's private.
fn move_in(resident: TestClient, cora: TestClient, name: Str) {
  lane = Lane { cora, id: cora.send(Server.streets.add("{name} Lane", 300, "UTC")) }
  cora.send(Server.doors.add(lane.id, "1, 50\n2, 100"))
  lane.publish(wednesday_plan())
  lane.publish(odd_side_on(4))
  door = lane.door("1")
  resident.send(Server.home.open(door.code))
  wanted = Ask { ..carer_visit(3, "13:00", "14:00"), details: "A nurse for {name}" }
  id = resident.send(Server.requests.ask(door.id, wanted))
  lane.answer(id, :promise)
  lane.answer(id, :withdraw, "Sorry, {name}")
  lane.answer(id, :offer_parking, "The yard, {name}")
  lane.answer(resident.send(Server.requests.ask(door.id, wanted)), :close, "Twice, {name}")
  for index, purpose in Purpose.all {
    daily = daily_until(4 + index)
    _ = resident.send(Server.requests.ask_daily(door.id, Ask { ..wanted, purpose }, daily))
  }
}
