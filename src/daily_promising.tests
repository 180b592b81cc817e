// Promising a carer's other days along with one. The scenes start on Monday 1 March at 10:15.
import calls { ExportCall, Seen }
import tasks
import server/scenarios { TestClient, checkpoint, kill, start, wait }
import ../share/clock { march, span }
import ../share/request { Reply }
import ./daily_asking { cancel_day, days_with, mornings, request_on }
import ./main { play }
import ./mill_lane { ask_for }
import ./promises { PromisedDays }
import ./requests { FullRequest }
import ./storm_street { Storm, a_day_later, storm_street, wait_until }
import ./withdrawals

with scenarios

const words = "Ring the foreman"

// Door 9 has asked for 09:30–10:00 on each day from Tuesday 2 to Monday 8.
fn a_week_of_mornings() -> (Storm, TestClient) {
  storm = storm_street()
  _ = storm.home("9").send(mornings(storm, "9", 2, 8))
  (copy storm, storm.home("9"))
}

// The call that promises these days, from a screen that's up to date now.
fn promising(resident: TestClient, day: Int, other_days: [Int]) -> ExportCall<PromisedDays> {
  others = other_days.map(it => request_on(it, resident))
  Server.promises.promise_days(Seen.of(request_on(day, resident)), Seen.of(others), words)
}

fn told(promised: [Int], left: [Int]) -> PromisedDays {
  PromisedDays { promised: promised.map(march), left: left.map(march) }
}

// Returns how many mails each of these accounts gets because of a step.
fn mails_to(names: [Str], step: fn()) -> List<Int> {
  wait(1m)
  since = checkpoint()
  step()
  wait(1m)
  names.map(name => Int(since.outgoing_calls("MAIL {name}@example.com").size))
}

test "each day gets her words as its own answer, and each account gets one email" {
  play(() => {
    (storm, nine) = a_week_of_mornings()
    _ = storm.lane.resident("al", "9")
    mails = mails_to(["door9", "al", "door11"], () => {
      expect storm.lane.cora.send(promising(nine, 2, [3, 4])) == told([2, 3, 4], [])
    })

    expect mails == [1, 1, 0] and days_with(:waiting, nine) == [5, 6, 7, 8]
    for day in 2..=4 {
      asked = request_on(day, nine)
      expect asked.status is :promised
        and asked.replies == [Reply { answer: :promise, text: words, day: march(1) }]
    }
  })
}

test "withdrawing one day leaves the others promised, also after a restart" {
  play(() => {
    (storm, nine) = a_week_of_mornings()
    lane = storm.lane
    _ = lane.cora.send(promising(nine, 2, [3, 4, 6, 7, 8]))
    lane.answer(request_on(4, nine).id, :withdraw, "The paver is late")
    kill()
    start([])
    expect lane.cora.send(Server.withdrawals.list(lane.id)).map(it => it.window)
      == [span(4, "09:30", "10:00")]
    expect days_with(:promised, nine) == [2, 3, 6, 7, 8]
  })
}

test "if a day has changed since her screen showed it, nothing is promised or emailed" {
  play(() => {
    (storm, nine) = a_week_of_mornings()
    stale = promising(nine, 2, [3, 4, 5, 6, 7, 8])
    day = each(2, 3, 8)
    if each(true, false) {
      cancel_day(day, nine)
    } else {
      storm.lane.answer(request_on(day, nine).id, :offer_parking, "The yard")
    }

    mails = mails_to(["door9"], () => {
      expect storm.lane.cora.send(stale) fails e and e.code == "changed_elsewhere"
    })

    expect mails == [0] and days_with(:waiting, nine).size == 6
  })
}

test "a day that's asked for after her screen was drawn is left waiting" {
  play(() => {
    (storm, nine) = a_week_of_mornings()
    call = promising(nine, 2, [3, 4, 5, 6, 7, 8])
    _ = nine.send(mornings(storm, "9", 2, 9))
    expect storm.lane.cora.send(call).promised.size == 7 and days_with(:waiting, nine) == [9]
  })
}

test "a day that's blocked or over by the time she presses is left waiting" {
  play(() => {
    storm = storm_street()
    (lane, five) = (storm.lane, storm.home("5"))
    _ = five.send(mornings(storm, "5", 2, 5))
    (from_tuesday, from_thursday) = (promising(five, 2, [3, 4, 5]), promising(five, 4, [2, 3, 5]))
    if each(true, false) {
      lane.publish(a_day_later())  // Door 5 is closed on Tuesday, from 09:00 to 11:30.
    } else {
      wait_until(2, "10:00")
    }

    expect lane.cora.send(from_tuesday) fails e and e.kind is :invalid
    expect lane.cora.send(from_thursday) == told([4, 3, 5], [2])
    expect days_with(:waiting, five) == [2] and request_on(2, five).replies.is_empty()
  })
}

test "only a coordinator promises days, and only one household's waiting ones at those hours" {
  play(() => {
    (storm, nine) = a_week_of_mornings()
    lane = storm.lane
    for outsider in [copy nine, copy storm.fred] {
      expect outsider.send(promising(nine, 2, [3])) fails e and e.kind is :forbidden
    }

    lane.answer(request_on(5, nine).id, :offer_parking, "The yard")
    for stray in [
      ask_for(storm.home("11"), 4, "09:30", "10:00"),
      ask_for(nine, 4, "09:30", "10:30"),
      ask_for(nine, 4, "09:00", "10:00"),
      ask_for(nine, 2, "09:30", "10:00"),
      request_on(2, nine),
      request_on(3, nine),
      request_on(5, nine),
    ] {
      others: List<FullRequest> = [request_on(3, nine), stray]
      call = Server.promises.promise_days(Seen.of(request_on(2, nine)), Seen.of(others), words)
      expect lane.cora.send(call) fails e and e.message.starts_with("Only this household's")
    }

    expect days_with(:promised, nine).is_empty()
  })
}

test "if a household cancels a day as she promises it, just one of them succeeds" {
  set_time_limit(2m)
  play(() => {
    (storm, nine) = a_week_of_mornings()
    call = promising(nine, 2, [3, 4])
    canceling = Server.requests.cancel(Seen.of(request_on(4, nine)))
    simulate(only: [], () => {
      replies = tasks.map_index(2, i => {
        if i == 0 { storm.lane.cora.post_call(call) } else { nine.post_call(canceling) }
      })

      expect replies.map(reply => reply.status()).sorted() == [200, 400]
    })

    outcome = (days_with(:promised, nine), days_with(:canceled, nine))
    expect outcome == ([2, 3, 4], []) or outcome == ([], [4])
  })
}
