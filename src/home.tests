import calls { Seen }
import test_tabs { css, open_tab }
import server/scenarios { TestClient, anonymous }
import ../share/fixtures { wednesday_plan }
import ./account { join_by_form, joined, signed_in }
import ./doors
import ./main { play }
import ./people { invited }
import ./roles { Role }
import ./scenes/mill_lane { mill_lane, odd_side_on }

with scenarios

test "a resident joins, and opens their address with the code on their letter" with test_tabs {
  play(() => {
    lane = mill_lane()
    letters = lane.cora.open_tab("/streets/{lane.id}/letters")
    expect letters.texts(css(".letter h2"))[1] == "3 Mill Lane"

    tab = open_tab("/", browser: "phone")
    join_by_form(tab, "ann")
    tab.type("Door code", "AAAAA-AAAAA")
    tab.click("Find my driveway")
    expect tab.is_visible("That code doesn't match a door. Check it against your letter.")
    tab.type("Door code", letters.texts(css(".letter .code"))[1].lower_ascii())
    tab.click("Find my driveway")
    expect tab.texts(css("h1")) == ["3 Mill Lane"]

    tab.click("This isn't my address")
    tab.click("Leave it")
    expect tab.is_visible("Find my driveway")
  })
}

test "a new code shuts out everyone who used the old one, and nobody else" {
  play(() => {
    lane = mill_lane()
    (ann, bo, door) = (lane.resident("ann", "1"), lane.resident("bo", "3"), lane.door("1"))
    expect door.people == ["ann"]
    lane.cora.send(Server.doors.change_code(Seen.of(door)))
    expect ann.send(Server.home.mine()) is none
    expect ann.send(Server.home.open(door.code)) fails e and e.kind is :invalid
    expect bo.send(Server.home.mine())?.address == "3 Mill Lane"
    ann.send(Server.home.open(lane.door("1").code))
  })
}

test "a door that's removed takes its code and its household with it" {
  play(() => {
    lane = mill_lane()
    (ann, door) = (lane.resident("ann", "1"), lane.door("1"))
    lane.cora.send(Server.doors.remove(Seen.of(door)))
    expect ann.send(Server.home.mine()) is none
    expect joined("bo").send(Server.home.open(door.code)) fails e and e.kind is :invalid
  })
}

test "the foreman can't get a code, or use one that he's seen on a letter" {
  play(() => {
    (lane, (fred, _)) = (mill_lane(), invited("fred", :foreman))
    expect fred.send(Server.doors.list(lane.id)) fails e and e.kind is :forbidden
    expect fred.send(Server.home.open(lane.door("1").code)) fails e and e.kind is :forbidden
  })
}

// Otherwise a coordinator would think that someone at that door will read her answer.
test "a resident who joins the crew leaves their household, and needs the code to return" {
  play(() => {
    (lane, (ann, ann_id)) = (mill_lane(), invited("ann"))
    ann.send(Server.home.open(lane.door("1").code))
    lane.cora.send(Server.people.set_role(ann_id, :resident))
    expect lane.door("1").people == ["ann"]
    lane.cora.send(Server.people.set_role(ann_id, each(:foreman, :coordinator)))
    expect lane.door("1").people.is_empty() and lane.board().signed_up.is_empty()
    lane.cora.send(Server.people.set_role(ann_id, :resident))
    expect ann.send(Server.home.mine()) is none
  })
}

type AccountStep = enter_code | leave | change_code | give_role(Role) | set_disabled(Bool)

fn try_signing_in(name: Str) -> TestClient? {
  anonymous().send(Server.account.sign_in("{name}@example.com", "a-password")) catch _ {
    return none
  }

  signed_in(name)
}

test "a door counts as signed up just when someone can sign in and read its news" (
  steps: [(Bool, AccountStep); 6],
) {
  set_time_limit(5m)
  play(() => {
    (lane, names) = (mill_lane(), ["ann", "al"])
    ids = names.map(name => invited(name).1)
    signed_in("ann").send(Server.home.open(lane.door("1").code))
    for (is_ann, step) in steps {
      (who, door) = (if is_ann { 0 } else { 1 }, lane.door("1"))
      person = try_signing_in(names[who]) else anonymous()
      match step {
        :enter_code => _ = person.post_call(Server.home.open(door.code))
        :leave => _ = person.post_call(Server.home.leave())
        :change_code => lane.cora.send(Server.doors.change_code(Seen.of(door)))
        :give_role(role) => lane.cora.send(Server.people.set_role(ids[who], role))
        :set_disabled(is_off) => lane.cora.send(Server.people.set_disabled(ids[who], is_off))
      }

      can_read = names.any(name => {
        try_signing_in(name) is some(reader) and reader.send(Server.home.mine())?.door_id == door.id
      })

      expect lane.board().signed_up.has(door.details) == can_read
    }
  })
}

test "a letter has the published times, for a household that never signs in" with test_tabs {
  play(() => {
    lane = mill_lane()
    lane.publish(wednesday_plan())
    lane.save_draft(odd_side_on(5))
    letters = lane.cora.open_tab("/streets/{lane.id}/letters")
    expect letters.texts(css(".letter .lead"))[1] == "Wednesday 3 March, 09:30–12:00"
  })
}
