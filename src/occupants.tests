// What happens to a door's requests when new people move in.
import calls { Seen }
import tasks
import test_tabs { css }
import server/scenarios { wait }
import ../share/fixtures { monday_8, span, tuesday_9 }
import ../share/request { Answer, Ask }
import ./doors
import ./home
import ./knocks
import ./main { play }
import ./people { invited }
import ./requests { FullRequest }
import ./scenes/elm_road { elm_road, odd_side_from }
import ./scenes/households { ask_for, carer_visit, home_of }

with scenarios

test "new occupants can't read or cancel the old household's requests" {
  play(() => {
    lane = elm_road()
    (ann, old_code) = (lane.resident("ann", "5"), lane.door("5").code)
    id = ask_for(ann, monday_8, "14:00", "15:00").id
    lane.answer(id, :close, "You're moving out.")
    hers = lane.request(id)
    lane.hand_over("5")
    expect ann.send(Server.home.mine()) is none
    expect ann.send(Server.home.open(old_code)) fails e and e.kind is :invalid

    bo = lane.resident("bo", "5")
    expect home_of(bo).closure == span(monday_8, "09:00", "11:30")
    for resident in [ann, bo] {
      expect resident.send(Server.requests.mine()).is_empty()
      for seen in [hers, lane.request(id)] {
        expect resident.send(Server.requests.cancel(Seen.of(seen))) fails e and e.kind is :not_found
      }
    }
  })
}

test "it's refused, naming the earliest, until each request is canceled, closed or over" {
  play(() => {
    lane = elm_road()
    (ann, door) = (lane.resident("ann", "5"), lane.door("5"))
    _ = ask_for(lane.resident("bo", "7"), 2, "07:00", "08:00")
    last = ask_for(ann, tuesday_9, "07:00", "08:00")
    id = ask_for(ann, monday_8, "14:00", "15:00").id
    lane.answer(id, :promise)
    lane.answer(ask_for(ann, 1, "09:30", "10:00").id, :promise)
    expect lane.hand_over("5") fails e and e.message.contains("Mon 1 Mar, 09:30–10:00")
    wait(1h)
    for answer in [Answer.withdraw, :offer_parking, :close] {
      expect lane.hand_over("5") fails e and e.message.contains("Mon 8 Mar, 14:00–15:00")
      lane.answer(id, answer, "Because")
    }

    expect lane.hand_over("5") fails e and e.message.contains("Tue 9 Mar, 07:00–08:00")
    expect lane.door("5") == door
    ann.send(Server.home.open(door.code))
    ann.send(Server.requests.cancel(Seen.of(last)))
    lane.hand_over("5")
    expect lane.cora.send(Server.requests.on_street(lane.id)).map(it => it.has_moved_out)
      == [true, false, true, true]
  })
}

test "a new code keeps a household's 200 requests, and new occupants start with none" {
  set_time_limit(2m)
  play(() => {
    lane = elm_road()
    ann = lane.resident("ann", "5")
    first = ask_for(ann, monday_8, "14:00", "15:00")
    asking = Server.requests.ask(lane.door("5").id, carer_visit(monday_8, "14:00", "15:00"))
    ann.send(Server.requests.cancel(Seen.of(first)))
    for _ in 2..=200 {
      ann.send(Server.requests.cancel(Seen.of(FullRequest { ..first, id: ann.send(asking) })))
    }

    lane.cora.send(Server.doors.change_code(Seen.of(lane.door("5"))))
    al = lane.resident("al", "5")
    expect al.send(Server.requests.mine()).size == 200
    expect al.send(asking) fails e and e.message.contains("has made 200 requests")
    for other in [al, invited("fred", :foreman).0] {
      expect other.send(Server.doors.new_occupants(Seen.of(lane.door("5")))) fails e
        and e.kind is :forbidden
    }

    lane.hand_over("5")
    bo = lane.resident("bo", "5")
    expect bo.send(Server.requests.mine()).is_empty()
    his = bo.send(asking)
    lane.cora.send(Server.doors.change_code(Seen.of(lane.door("5"))))
    expect lane.resident("bea", "5").send(Server.requests.mine()).map(it => it.id) == [his]
  })
}

test "the door's news is unchanged, but the crew don't say that the new people asked for anything" {
  play(() => {
    lane = elm_road()
    ann = lane.resident("ann", "5")
    _ = ask_for(ann, 1, "09:30", "10:00")
    lane.publish(odd_side_from(1, "08:00"))
    listed = lane.cora.send(Server.knocks.list(lane.id))[0]
    expect listed.clashes == [span(1, "09:30", "10:00")]
    lane.cora.send(Server.knocks.record(Seen.of(listed.news), each(:to_knock, :told)))
    news = home_of(ann).news
    wait(1h)
    lane.hand_over("5")
    expect home_of(lane.resident("bo", "5")).news == news
    expect lane.cora.send(Server.knocks.list(lane.id))[0].clashes.is_empty()
  })
}

test "a second press from an old screen doesn't shut the new occupants out" {
  play(() => {
    lane = elm_road()
    handing_over = Server.doors.new_occupants(Seen.of(lane.door("5")))
    lane.cora.send(handing_over)
    expect lane.cora.send(handing_over) fails e and e.code == "changed_elsewhere"
  })
}

test "if the old household asks just as she hands its door over, only one succeeds" {
  set_time_limit(2m)
  play(() => {
    lane = elm_road()
    (ann, door) = (lane.resident("ann", "5"), lane.door("5"))
    simulate(only: [], () => {
      replies = tasks.map_index(2, i => {
        if i == 0 {
          return lane.cora.post_call(Server.doors.new_occupants(Seen.of(door)))
        }

        ann.post_call(Server.requests.ask(door.id, carer_visit(monday_8, "14:00", "15:00")))
      })

      expect replies.map(reply => reply.status()) is [200, 404] | [400, 200]
    })
  })
}

test "she hands a door over, and still reads what the old household asked" with test_tabs {
  play(() => {
    lane = elm_road()
    (ann, door) = (lane.resident("ann", "5"), lane.door("5"))
    wanted = Ask { ..carer_visit(monday_8, "14:00", "15:00"), details: "Dialysis nurse" }
    id = ann.send(Server.requests.ask(door.id, wanted))
    lane.answer(id, :promise)

    cora = lane.cora.open_tab("/streets/{lane.id}/doors")
    for label in ["Change door 5", "Change its code"] { cora.click(label) }
    expect cora.has_text(css("dialog[open]"), "The door's requests stay readable")
    for label in ["Cancel", "Change door 5", "New occupants", "Hand it over"] { cora.click(label) }
    expect cora.screen().contains("Door 5 still has a request for Mon 8 Mar, 14:00–15:00.")
    expect lane.door("5") == door

    lane.answer(id, :withdraw, "You're moving out.")
    lane.answer(id, :close, "Good luck.")
    for label in ["Change door 5", "New occupants", "Hand it over"] { cora.click(label) }
    expect ann.open_tab("/").is_visible("Which door is yours?")
    newcomer = lane.resident("bo", "5")
    bo = newcomer.open_tab("/")
    expect bo.is_visible("Monday 8 March") and bo.is_visible("09:00–11:30")
    expect bo.count(css(".request")) == 0

    _ = ask_for(newcomer, tuesday_9, "14:00", "15:00")
    cora.click("Plan")
    expect cora.texts(css("td.wrap"))
      == ["Earlier occupants A carer's visit. Dialysis nurse", "A carer's visit. Insulin"]
    cora.click("Open door 5, Mon 8 Mar, 14:00–15:00")
    expect cora.texts(css("dialog .badge")) == ["Earlier occupants"]
    expect cora.is_visible("You're moving out.")
    expect cora.is_visible("They've moved out, so no resident will see your answer.")
  })
}
