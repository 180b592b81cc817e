// These tests break each rule on purpose. The mutations never do, so nothing else would notice if a
// rule were weakened or removed.
import ../share/fixtures { march, span, wednesday_plan }
import ../share/paving { Paved }
import ../share/plan { Cooling, Pass }
import ../share/request { Answer }
import ../share/street { Metres }

// Ann's door is closed from 08:30 to 11:00 on the 3rd. She has asked twice for 12:00 to 13:00, and
// been promised it once.
fn mill_lane() -> State {
  var db = State {}
  db.streets.insert("mill", Street { name: "Mill Lane", length: 300, zone: "UTC" })
  db.doors.insert("one", door_at(50))
  db.knocks.insert("one", Knock { was: span(2, "08:30", "11:00"), outcome: :told })
  db.codes.insert("one", Private(office, "AAAAA-AAAAA"))
  db.homes.insert("ann", "one")
  save(edit db, "visit", visit(:waiting), [])
  save(edit db, "promise", visit(:promised), [:promise])
  db.published.insert("mill", Edition { number: 1, plan: wednesday_plan(), note: "" })
  db
}

fn save(edit db: State, id: Str, asked: Request, answers: [Answer]) {
  db.requests.put(id, asked)
  db.reasons.put(id, Private(asked.door_id, answered(answers)))
}

fn answered(answers: [Answer]) -> Reasons {
  replies = answers.map(answer => Reply { answer, text: "Rain", day: march(1) })
  Reasons { purpose: :carer, details: "", replies }
}

fn visit(status: Status) -> Request {
  notice: Notice = if status is :withdrawn { :to_tell } else { :settled }
  Request { street_id: "mill", door_id: "one", window: span(3, "12:00", "13:00"), status, notice }
}

fn door_at(metres: Metres) -> Door {
  Door { street_id: "mill", number: "1", spot: Spot { side: :odd, metres } }
}

table role_of(user_id: Str) -> Role {
  "cora" => :coordinator
  "fred" => :foreman
  else   => :resident
}

// Returns whether the rules let `user_id` make this edit to `mill_lane`.
fn is_allowed(user_id: Str, make_edit: fn(edit State)) -> Bool {
  is_allowed_on(mill_lane(), user_id, make_edit)
}

fn is_allowed_on(before: State, user_id: Str, make_edit: fn(edit State)) -> Bool {
  var after = copy before
  var tx = saved_state.fake_tx(user_id, Moment.epoch(), role_of(user_id).rank())
  make_edit(edit after)
  saved_state.run_rules(before, after, edit tx)
  tx.broken_rule is none
}

test "only a coordinator can set someone else's name" {
  user = each("ann", "bo", "fred", "cora")
  expect is_allowed(user, db => db.names.put("ann", "Ann")) == (user is "ann" | "cora")
}

test "only a coordinator changes the works" {
  user = each("ann", "fred", "cora")
  street = Street { name: "Other", length: 100, zone: "UTC" }
  expect is_allowed(user, db => db.streets.put("other", street)) == (user == "cora")
  expect is_allowed(user, db => db.doors.put("other", door_at(9))) == (user == "cora")
  expect is_allowed(user, db => db.drafts.put("mill", wednesday_plan())) == (user == "cora")
  expect is_allowed(user, db => publish_with_cooling(edit db, 120)) == (user == "cora")
  expect is_allowed(user, db => db.codes.put("other", Private(office, "B"))) == (user == "cora")
}

test "nobody is put in a household by someone else" {
  user = each("ann", "bo", "fred", "cora")
  expect is_allowed(user, db => db.homes.put("bo", "one")) == (user == "bo")
  expect is_allowed(user, db => db.homes.remove("ann")) == (user is "ann" | "cora")
}

test "the crew don't join a household, or act for one that they were in" {
  user = each("bo", "fred", "cora")
  expect is_allowed(user, db => db.homes.put(user, "one")) == (user == "bo")

  var before = mill_lane()
  before.homes.put(user, "one")
  expect is_allowed_on(before, user, db => db.requests.put("promise", visit(:canceled)))
    == (user == "bo")
}

test "a new code belongs to the office, and shuts out those who used the old one" {
  (owner, is_shut_out) = (each(office, "one"), each(false, true))
  allowed = is_allowed("cora", db => {
    db.codes.put("one", Private(owner, "BBBBB-BBBBB"))
    if is_shut_out { db.homes.remove("ann") }
  })

  expect allowed == (owner == office and is_shut_out)
}

fn hand_over(edit db: State, id: Str, owner: Str) {
  _ = db.requests.update(id, asked => { asked.has_moved_out = true })
  db.reasons.put(id, Private(owner, opened(db.reasons.get(id)) else panic("no such request")))
}

test "a household moves out with all its accounts and requests, whose reasons go to the office" {
  (user, owner) = (each("ann", "cora"), each(office, "one", "other"))
  (is_shut_out, takes_all) = (each(false, true), each(false, true))
  allowed = is_allowed(user, db => {
    hand_over(edit db, "visit", owner)
    if takes_all { hand_over(edit db, "promise", owner) }
    if is_shut_out { db.homes.remove("ann") }
  })

  expect allowed == (user == "cora" and owner == office and is_shut_out and takes_all)
}

test "an earlier occupant's request isn't canceled by the new ones, or given to them" {
  var before = mill_lane()
  hand_over(edit before, "visit", office)
  canceled = Request { ..visit(:canceled), has_moved_out: true }
  expect not is_allowed_on(before, "ann", db => db.requests.put("visit", canceled))
  expect not is_allowed_on(before, "ann", db => save(edit db, "visit", visit(:canceled), []))
  expect not is_allowed_on(before, "cora", db => save(edit db, "visit", visit(:waiting), []))
}

test "a request keeps its door and its time" {
  later = Request { ..visit(:waiting), window: span(4, "12:00", "13:00") }
  expect not is_allowed(each("ann", "cora"), db => db.requests.put("visit", later))
  expect not is_allowed(each("ann", "cora"), db => db.requests.remove("visit"))
}

test "a request's time isn't changed under cover of canceling or answering it" {
  window = span(4, "12:00", "13:00")
  (canceled, promised) =
    (Request { ..visit(:canceled), window }, Request { ..visit(:promised), window })
  expect not is_allowed("ann", db => save(edit db, "visit", canceled, []))
  expect not is_allowed("cora", db => save(edit db, "visit", promised, [:promise]))
}

test "a household changes only its own requests" {
  user = each("ann", "bo", "fred")
  expect is_allowed(user, db => db.requests.put("visit", visit(:canceled))) == (user == "ann")
  expect is_allowed(user, db => save(edit db, "new", visit(:waiting), [])) == (user == "ann")
}

test "only a coordinator takes a door past 200 requests, and its household can still cancel" {
  var before = mill_lane()
  count = each(199, 200, 201)
  for index in 2..count { save(edit before, "old {index}", visit(:canceled), []) }
  user = each("ann", "cora")
  expect is_allowed_on(before, user, db => save(edit db, "new", visit(:waiting), []))
    == (count < 200 or user == "cora")
  expect is_allowed_on(before, "ann", db => db.requests.put("visit", visit(:canceled)))
}

test "only a coordinator answers a request" {
  (user, id) = (each("ann", "fred", "cora"), each("visit", "new"))
  expect is_allowed(user, db => save(edit db, id, visit(:promised), [:promise])) == (user == "cora")
  expect not is_allowed(user, db => save(edit db, id, visit(:waiting), [:promise]))
}

test "a promise ends only by its household's wish, or with a reason" {
  status: Status = each(:waiting, :parking, :withdrawn, :canceled)
  expect not is_allowed("cora", db => db.requests.put("promise", visit(status)))
  expect is_allowed("ann", db => db.requests.put("promise", visit(:canceled)))
  expect is_allowed("cora", db => save(edit db, "promise", visit(:withdrawn), [
    :promise, :withdraw,
  ]))
  expect not is_allowed("cora", db => save(edit db, "promise", visit(status), [:promise, :close]))
}

test "every withdrawal is listed, and nothing else is" {
  notice: Notice = each(:settled, :to_tell, :ticked_off)
  (withdrawn, waiting) =
    (Request { ..visit(:withdrawn), notice }, Request { ..visit(:waiting), notice })
  expect is_allowed("cora", db => save(edit db, "promise", withdrawn, [:promise, :withdraw]))
    == (notice is :to_tell)
  id = each("visit", "new")
  expect is_allowed("cora", db => save(edit db, id, waiting, [])) == (notice is :settled)
}

fn after_a_withdrawal() -> State {
  var db = mill_lane()
  save(edit db, "promise", visit(:withdrawn), [:promise, :withdraw])
  db
}

fn mark(edit db: State, notice: Notice) {
  _ = db.requests.update("promise", asked => { asked.notice = notice })
}

test "only she says that she's told a household, and only it that it has seen a withdrawal" {
  (user, has_moved) = (each("ann", "bo", "fred", "cora"), each(false, true))
  var before = after_a_withdrawal()
  if has_moved { hand_over(edit before, "promise", office) }
  expect is_allowed_on(before, user, db => mark(edit db, :ticked_off)) == (user == "cora")
  expect is_allowed_on(before, user, db => mark(edit db, :settled))
    == (user == "ann" and not has_moved)
}

test "a withdrawal doesn't leave the list in passing, but only by a new promise" {
  answer: Answer = each(:promise, :offer_parking, :close)
  notice: Notice = each(:settled, :ticked_off)
  allowed = is_allowed_on(after_a_withdrawal(), "cora", db => {
    save(edit db, "promise", Request { ..visit(answer.status), notice }, [
      :promise,
      :withdraw,
      answer,
    ])
  })

  expect allowed == (answer is :promise and notice is :settled)
  expect not is_allowed_on(after_a_withdrawal(), "cora", db => {
    db.drafts.put("mill", wednesday_plan())
    mark(edit db, notice)
  })
}

test "of the requests saved before there were households to tell, just the withdrawn ones are to tell" {
  status: Status = each(:waiting, :promised, :parking, :withdrawn, :canceled)
  saved = RequestV1 { street_id: "mill", door_id: "one", window: span(3, "12:00", "13:00"), status }
  expect Request.upgrade(saved) == visit(status)
}

test "a reason or an answer is never changed or removed" {
  expect not is_allowed("cora", db => save(edit db, "promise", visit(:promised), [:offer_parking]))
  expect not is_allowed("cora", db => save(edit db, "promise", visit(:promised), []))
  expect not is_allowed("cora", db => db.reasons.remove("promise"))
}

test "an answer doesn't rewrite what came before it" {
  var reasons = answered([:promise, :withdraw])
  rewritten = each("nothing", "purpose", "details", "answer")
  if rewritten == "purpose" { reasons.purpose = :delivery }
  if rewritten == "details" { reasons.details = "A sofa" }
  if rewritten == "answer" { reasons.replies[0].text = "If we can" }
  allowed = is_allowed("cora", db => {
    db.requests.put("promise", visit(:withdrawn))
    db.reasons.put("promise", Private("one", reasons))
  })

  expect allowed == (rewritten == "nothing")
}

test "a request and its reasons come together, and belong to one door" {
  (user, owner) = (each("ann", "cora"), each("one", "other", office))
  expect not is_allowed(user, db => db.requests.put("new", visit(:waiting)))
  expect not is_allowed(user, db => db.reasons.put("new", Private(owner, answered([]))))
  allowed = is_allowed(user, db => {
    db.requests.put("new", visit(:waiting))
    db.reasons.put("new", Private(owner, answered([])))
  })

  expect allowed == (owner == "one")
}

test "a request's status is what its last answer says" {
  status: Status = each(:promised, :parking, :withdrawn, :canceled)
  expect not is_allowed("cora", db => db.requests.put("visit", visit(status)))
  expect is_allowed("cora", db => save(edit db, "visit", visit(status), [:offer_parking]))
    == (status is :parking)
  expect is_allowed("cora", db => save(edit db, "visit", visit(status), [:close]))
    == (status is :canceled)
}

test "a canceled request isn't revived or answered" {
  var before = mill_lane()
  before.requests.put("visit", visit(:canceled))
  status: Status = each(:waiting, :promised, :canceled)
  expect not is_allowed_on(before, "cora", db => save(edit db, "visit", visit(status), [:promise]))
  expect not is_allowed_on(before, "cora", db => db.requests.put("visit", visit(:waiting)))
}

test "no change leaves the published plan breaking a promise" {
  blocked = Request { ..visit(:promised), window: span(3, "10:55", "12:00") }
  expect not is_allowed("cora", db => save(edit db, "new", blocked, [:promise]))

  expect not is_allowed("cora", db => {
    publish_with_cooling(edit db, 185)
    list_door(edit db, "one")
  })

  expect not is_allowed("cora", db => {
    db.doors.put("one", door_at(250))
    list_door(edit db, "one")
  })

  longer = Street { name: "Mill Lane", length: 400, zone: "UTC" }
  expect not is_allowed("cora", db => db.streets.put("mill", longer))
}

fn publish_with_cooling(edit db: State, cooling: Cooling) {
  var edition = Edition { number: 2, plan: wednesday_plan(), note: "" }
  edition.plan.odd.cooling = cooling
  db.published.put("mill", edition)
}

fn list_door(edit db: State, id: Str) {
  db.knocks.put(id, Knock { was: span(3, "08:30", "11:00"), outcome: :to_knock })
}

test "a door is listed to knock on if its times change, and only then" {
  (is_changed, is_listed, is_moved) = (each(false, true), each(false, true), each(false, true))
  allowed = is_allowed("cora", db => {
    if is_changed and is_moved { db.doors.put("one", door_at(100)) }
    if is_changed and not is_moved { publish_with_cooling(edit db, 180) }
    if is_listed { list_door(edit db, "one") }
  })

  expect allowed == (is_changed == is_listed)
}

test "a change keeps the earlier times of a door that's still to knock on, and of no other" {
  outcome: Outcome = each(:to_knock, :told, :card_left, :seen_online)
  (day, is_moved) = (each(1, 2, 3), each(false, true))
  var before = mill_lane()
  tick(edit before, outcome)
  allowed = is_allowed_on(before, "cora", db => {
    if is_moved { db.doors.put("one", door_at(100)) } else { publish_with_cooling(edit db, 180) }
    db.knocks.put("one", Knock { was: span(day, "08:30", "11:00"), outcome: :to_knock })
  })

  expect allowed == (day == if outcome is :to_knock { 2 } else { 3 })
}

test "the first plan lists no door" {
  var before = mill_lane()
  before.published.remove("mill")
  is_listed = each(false, true)
  allowed = is_allowed_on(before, "cora", db => {
    publish_with_cooling(edit db, 120)
    if is_listed { list_door(edit db, "one") }
  })

  expect allowed != is_listed
}

fn tick(edit db: State, outcome: Outcome) {
  _ = db.knocks.update("one", listed => { listed.outcome = outcome })
}

test "only the crew say that they've called, and only a household that it has seen its times" {
  user = each("ann", "bo", "fred", "cora")
  outcome: Outcome = each(:to_knock, :card_left)
  expect is_allowed(user, db => tick(edit db, outcome)) == (user is "fred" | "cora")
  expect is_allowed(user, db => tick(edit db, :seen_online)) == (user == "ann")
}

test "a door isn't ticked off in passing" {
  expect not is_allowed("cora", db => {
    db.drafts.put("mill", wednesday_plan())
    tick(edit db, :card_left)
  })
}

test "a door that has been told isn't put back to knock on in passing" {
  expect not is_allowed("cora", db => {
    db.doors.put("one", Door { ..door_at(50), number: "1a" })
    tick(edit db, :to_knock)
  })
}

test "a door leaves the list only if it's removed" {
  var before = mill_lane()
  before.doors.insert("two", door_at(60))
  list_door(edit before, "two")
  expect not is_allowed_on(before, each("ann", "fred", "cora"), db => db.knocks.remove("two"))
  expect is_allowed_on(before, "cora", db => {
    db.knocks.remove("two")
    db.doors.remove("two")
  })
}

test "a request's street and door exist" {
  expect not is_allowed("cora", db => db.doors.remove("one"))
  expect not is_allowed("cora", db => db.streets.remove("mill"))
  stray = Request { ..visit(:waiting), door_id: "nowhere" }
  expect not is_allowed("cora", db => save(edit db, "new", stray, []))
}

// Either would hide a promise from the plan that closes its driveway.
test "a request is on its door's street, and a door never changes streets" {
  street_id = each("mill", "other")
  other = Street { name: "Other", length: 100, zone: "UTC" }
  is_asked = is_allowed("cora", db => {
    db.streets.put("other", other)
    save(edit db, "new", Request { ..visit(:waiting), street_id }, [])
  })

  is_moved = is_allowed("cora", db => {
    db.streets.put("other", other)
    db.doors.put("one", Door { ..door_at(50), street_id })
  })

  expect is_asked == (street_id == "mill") and is_moved == (street_id == "mill")
}

test "a door is on its street" {
  expect is_allowed("cora", db => db.doors.put("last", door_at(300)))
  expect not is_allowed("cora", db => db.doors.put("last", door_at(301)))
  expect not is_allowed("cora", db => db.doors.put("last", Door { ..door_at(9), street_id: "no" }))
}

test "a street isn't shortened past one of its doors" {
  length: Length = each(49, 50)
  var before = mill_lane()
  before.published.remove("mill")
  shorter = Street { name: "Mill Lane", length, zone: "UTC" }
  expect is_allowed_on(before, "cora", db => db.streets.put("mill", shorter)) == (length == 50)
}

test "a published plan pauses on its street, ends by midnight, and is never taken down" {
  var edition = Edition { number: 2, plan: wednesday_plan(), note: "" }
  (pause_at, pause) = (each(299, 300, 301), each(30, 31))
  edition.plan.even = Pass { ..edition.plan.even, start: 18 * 60, pause_at, pause }
  expect is_allowed("cora", db => db.published.put("mill", edition))
    == (pause_at <= 300 and pause == 30)
  expect not is_allowed("cora", db => db.published.remove("mill"))
}

fn stop_at(edit db: State, metres: Metres) { db.stops.put("mill", Stops { odd: metres }) }

test "only the crew record or undo a stop, on a published street, and not in passing" {
  user = each("ann", "fred", "cora")
  var stopped = mill_lane()
  stop_at(edit stopped, 50)
  expect is_allowed(user, db => stop_at(edit db, 50)) == (user != "ann")
  expect is_allowed_on(stopped, user, db => db.stops.remove("mill")) == (user != "ann")
  expect not is_allowed(user, db => db.stops.put("other", Stops { odd: 50 }))
  expect not is_allowed(user, db => {
    stop_at(edit db, 50)
    tick(edit db, :to_knock)
  })
}

// The odd side stopped at 40 metres, short of Ann's door, and a plan doesn't change her times.
test "a plan takes in the stops before it as they were, and no later plan drops them" {
  var before = mill_lane()
  stop_at(edit before, 40)
  var edition = Edition { number: 2, plan: wednesday_plan(), note: "" }
  edition.plan.odd.start = 8 * 60 + 24
  (stop, cooling, is_cleared) = (each(39, 40), each(120, 90), each(false, true))
  edition.paving.odd.push(Paved { pass: Pass { ..wednesday_plan().odd, cooling }, stop })
  allowed = is_allowed_on(before, "cora", db => {
    db.published.put("mill", edition)
    if is_cleared { db.stops.remove("mill") }
  })

  expect allowed == (stop == 40 and cooling == 120 and is_cleared)

  before.stops.remove("mill")
  before.published.put("mill", edition)
  forgetful = Edition { number: 3, plan: wednesday_plan(), note: "" }
  expect not is_allowed_on(before, "cora", db => db.published.put("mill", forgetful))
}

test "no plan changes a paved door's times, or lists it" {
  var before = mill_lane()
  stop_at(edit before, 50)
  is_moved = each(false, true)
  allowed = is_allowed_on(before, "cora", db => {
    paving = db.paving_on("mill")
    db.published.put("mill", Edition { number: 2, plan: wednesday_plan(), note: "", paving })
    db.stops.remove("mill")
    if is_moved {
      db.doors.put("one", door_at(40))
      list_door(edit db, "one")
    }
  })

  expect allowed != is_moved
}
