import ./clock { minute_of }
import ./fixtures { at, march, span, wednesday_plan }
import ./paving { Stops }

fn need_at(metres: Metres, from: Str, until: Str, is_promised: Bool = false) -> Need {
  Need { spot: Spot { side: :odd, metres }, window: span(3, from, until), is_promised }
}

fn odd_side_for(needs: [Need], day: Int = 1, time: Str = "09:00") -> Pass {
  now = LocalTime { day: march(day), minute: minute_of(at(time)) }
  published = Schedule { length: 300, plan: wednesday_plan() }
  suggested = suggest(published, published, :odd, needs, now)
  expect suggested.plan.even == wednesday_plan().even and suggested.flaw() is none
  suggested.plan.odd
}

test "a plan is left alone if nothing is blocked, or nothing can be done" {
  expect odd_side_for([]) == wednesday_plan().odd
  expect odd_side_for([need_at(50, "15:00", "16:00")]) == wednesday_plan().odd
  expect odd_side_for([need_at(50, "05:00", "23:00")]) == wednesday_plan().odd
}

test "the smallest change that clears a request is chosen" {
  expect odd_side_for([need_at(50, "08:00", "09:00")])
    == Pass { ..wednesday_plan().odd, start: 510 }
}

test "a pause clears a request where a later start would break a promise" {
  needs = [need_at(50, "11:00", "15:00", is_promised: true), need_at(250, "07:00", "11:00")]
  expect odd_side_for(needs) == Pass { ..wednesday_plan().odd, pause_at: 245, pause: 30 }
}

test "one promise isn't traded for two others" {
  early = need_at(0, "05:00", "08:30", is_promised: true)
  kept = need_at(0, "10:30", "23:00", is_promised: true)
  expect odd_side_for([early, early, kept]) == wednesday_plan().odd
}

test "once the crew has begun, it can pause only where it hasn't yet been" {
  // It reaches 245 metres at 10:27.
  needs = [need_at(50, "11:00", "15:00", is_promised: true), need_at(250, "07:00", "11:00")]
  expect odd_side_for(needs, day: 3, time: "10:27")
    == Pass { ..wednesday_plan().odd, pause_at: 245, pause: 30 }
  expect odd_side_for(needs, day: 3, time: "10:28") == wednesday_plan().odd
}

test "a side is under way from the minute of its start" {
  needs = [need_at(50, "08:00", "09:00")]
  expect odd_side_for(needs, day: 3, time: "07:59") == Pass { ..wednesday_plan().odd, start: 510 }
  expect odd_side_for(needs, day: 3, time: "08:00")
    == Pass { ..wednesday_plan().odd, pause_at: 45, pause: 30 }
  expect odd_side_for(needs, day: 3, time: "08:30") == wednesday_plan().odd
}

// The odd side stopped at 100 metres, at 09:00, and it's now 08:00 on the day before.
fn rest_for(rest: Pass, needs: [Need], stop: Metres = 100) -> Pass {
  published = Schedule { length: 300, plan: wednesday_plan() }
  var draft = published.replanned(Stops { odd: stop }, wednesday_plan())
  (draft.plan.odd, draft.plan.even.day) = (rest, march(5))
  suggest(draft, published, :odd, needs, LocalTime { day: march(2), minute: 8 * 60 }).plan.odd
}

test "after a stop it fits just the rest, which can't start before the stop" {
  rest = Pass { day: march(3), start: 9 * 60 + 30 }
  expect rest_for(rest, [need_at(50, "08:00", "09:00")]) == rest
  expect rest_for(rest, [need_at(200, "10:00", "11:00")]) == Pass { ..rest, start: 10 * 60 }
  expect rest_for(rest, [need_at(200, "10:00", "11:00")], stop: 300) == rest

  // Only a start at 09:00 or before would clear this.
  expect rest_for(rest, [need_at(200, "12:30", "23:00")]) == rest
}

test "a pause isn't shed by moving it onto paved road" {
  rest = Pass { day: march(3), start: 9 * 60 + 5, pause_at: 150, pause: 120 }
  needs = [need_at(102, "12:00", "23:00", is_promised: true), need_at(200, "12:40", "23:00")]
  expect rest_for(rest, needs) == rest
}
