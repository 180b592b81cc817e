import tasks
import server/scenarios { wait }
import ../share/fixtures { span, wednesday_plan }
import ./main { play }
import ./people { invited }
import ./scenes/households { ask_for, home_of }
import ./scenes/mill_lane { mill_lane, odd_side_on }

with scenarios

test "a plan that breaks a promise is published only once that's withdrawn, with a reason" {
  play(() => {
    lane = mill_lane()
    lane.publish(wednesday_plan())
    ann = lane.resident("ann", "1")
    id = ask_for(ann, 4, "09:00", "09:30").id
    lane.answer(id, :promise)

    expect lane.publish(odd_side_on(4)) fails e
      and e.message.contains("break your promise to door 1 for Thu 4 Mar, 09:00–09:30")
    expect home_of(ann).closure == span(3, "08:30", "11:00")
    expect lane.answer(id, :withdraw, " ") fails e and e.message.contains("Write something")
    for dodge in [Answer.close, :offer_parking] {
      expect lane.answer(id, dodge, "Sorry") fails e and e.message.contains("doesn't apply")
    }

    lane.answer(id, :withdraw, "Rain has cost us a day.")
    lane.publish(odd_side_on(4))
    lane.answer(id, :offer_parking, "The church")
    expect home_of(ann).closure == span(4, "08:30", "11:00")
    expect ann.send(Server.requests.mine())[0].replies.map(it => Text(it.text))
      == ["", "Rain has cost us a day.", "The church"]
  })
}

test "a time that the published plan blocks can't be promised, whatever the draft says" {
  play(() => {
    lane = mill_lane()
    lane.publish(wednesday_plan())
    lane.save_draft(odd_side_on(4))
    ann = lane.resident("ann", "1")
    expect lane.answer(ask_for(ann, 3, "10:59", "11:30").id, :promise) fails e
      and e.message.starts_with("The published plan closes that driveway then.")
    lane.answer(ask_for(ann, 3, "11:00", "11:30").id, :promise)
  })
}

test "a promise binds even the first plan, until its household cancels" {
  play(() => {
    lane = mill_lane()
    ann = lane.resident("ann", "1")
    id = ask_for(ann, 3, "09:00", "09:30").id
    lane.answer(id, :promise)
    expect lane.publish(wednesday_plan()) fails e and e.message.contains("break your promise")
    ann.send(Server.requests.cancel(Seen.of(lane.request(id))))
    lane.publish(wednesday_plan())
  })
}

test "a door can't be corrected into a broken promise" {
  play(() => {
    lane = mill_lane()
    lane.publish(wednesday_plan())
    lane.answer(ask_for(lane.resident("ann", "1"), 3, "12:00", "12:30").id, :promise)
    expect lane.move_door("1", 260) fails e and e.message.contains("break your promise")
  })
}

test "only a coordinator answers, and not from a screen that's out of date" {
  play(() => {
    lane = mill_lane()
    ann = lane.resident("ann", "1")
    seen = Seen.of(ask_for(ann, 3, "09:00", "09:30"))
    promising = Server.promises.answer(seen, :promise, "")
    for other in [copy ann, invited("fred", :foreman).0] {
      expect other.send(promising) fails e and e.kind is :forbidden
    }

    ann.send(Server.requests.cancel(seen))
    expect lane.cora.send(promising) fails e and e.code == "changed_elsewhere"
  })
}

test "if one coordinator promises a time as another publishes over it, just one succeeds" {
  set_time_limit(2m)
  play(() => {
    (lane, (dee, _)) = (mill_lane(), invited("dee", :coordinator))
    lane.save_draft(wednesday_plan())
    asked = ask_for(lane.resident("ann", "1"), 3, "09:00", "09:30")
    racers = [
      (copy lane.cora, lane.publishing()),
      (dee, Server.promises.answer(Seen.of(asked), :promise, "")),
    ]

    simulate(only: [], () => {
      replies = tasks.map_index(2, i => racers[i].0.post_call(racers[i].1))
      expect replies.map(reply => reply.status()).sorted() == [200, 400]
    })

    expect (lane.board().published is none) == (lane.request(asked.id).status is :promised)
  })
}

test "a time that has passed can't be promised" {
  play(() => {
    lane = mill_lane()
    id = ask_for(lane.resident("ann", "1"), 1, "09:30", "10:00").id
    wait(1h)
    expect lane.answer(id, :promise) fails e and e.message.contains("has already passed")
    lane.answer(id, :close, "Sorry, we saw this too late.")
  })
}
