// A coordinator's answers: promising access, offering parking, and taking a promise back.
import calls { Seen }
import time { Date }
import unicode
import server/backend { Staff, Tx, User }
import server/private_rows { Private }
import ../share/clock { LocalTime }
import ../share/request { Answer, Remark, Reply }
import ./access
import ./news_mail
import ./requests { FullRequest }
import ./state { Notice, Reasons, Request, State }

export mutation answer(
  staff: Staff,
  edit db: State,
  edit tx: Tx,
  seen: Seen<FullRequest>,
  given: Answer,
  text: Remark,
) {
  // The rules can't see a call, so only this says that the household gets her own words.
  claim if succeeds {
    state.inside(db.reasons.row(seen.value.id))?.replies.last() is some(last)
      and last.answer == given
      and last.text == text
  }

  (user, id) = (User.of_staff(staff), seen.value.id)
  seen.check_unchanged(requests.in_full(db, user, id))
  (saved, reasons) = access.request(db, user, id)
  now = db.street(saved.street_id).local_time(tx.now)
  check_answer(saved, given, text, now)
  if db.breaks(answered(saved, given)) {
    fail calls.invalid(
      "The published plan closes that driveway then. Publish one that leaves it clear, or offer parking."
    )
  }

  save_reply(edit db, id, saved, reasons, Reply { answer: given, text, day: now.day })
  if not saved.has_moved_out { news_mail.tell_household(db, edit tx, saved.door_id) }
}

// `left` has the days that couldn't be promised, and are still waiting.
pub data PromisedDays { promised: List<Date>, left: List<Date> }

// Promises a request, and with it the `others` that her screen listed. One of those is left waiting
// if the published plan closes the driveway then, or if its time has passed since.
export mutation promise_days(
  staff: Staff,
  edit db: State,
  edit tx: Tx,
  seen: Seen<FullRequest>,
  others: Seen<List<FullRequest>>,
  text: Remark,
) -> PromisedDays {
  // Every request that she was shown is still just as she saw it.
  claim if succeeds {
    requests.is_as_saved(old db, seen.value)
      and every other in others.value { requests.is_as_saved(old db, other) }
  }

  // No other is touched, and all that can happen to one of those is a promise in her own words.
  claim if succeeds {
    every id: Text {
      state.is_untouched(old db, db, id)
        or (was_shown(id, seen.value, others.value) and is_promised_with(old db, db, id, text))
    }
  }

  user = User.of_staff(staff)
  others.check_unchanged(others.value.map(it => requests.in_full(db, user, it.id)))
  answer(staff, edit db, edit tx, seen, :promise, text)  // This sends the one email.

  (first, _) = access.request(db, user, seen.value.id)
  now = db.street(first.street_id).local_time(tx.now)
  var days = PromisedDays { promised: [first.window.day], left: [] }
  for other in others.value {
    // So far, only requests that she was shown have changed, and each by a promise.
    invariant every id: Text {
      state.is_untouched(old db, db, id)
        or (was_shown(id, seen.value, others.value) and is_promised_with(old db, db, id, text))
    }

    (saved, reasons) = access.request(db, user, other.id)
    check_other_day(first, saved)
    if saved.window.is_over(now) or db.breaks(answered(saved, :promise)) {
      days.left.push(saved.window.day)
    } else {
      save_reply(edit db, other.id, saved, reasons, Reply { answer: :promise, text, day: now.day })
      days.promised.push(saved.window.day)
    }
  }

  days
}

spec fn was_shown(id: Str, opened: FullRequest, others: [FullRequest]) -> Bool {
  id == opened.id or any other in others { other.id == id }
}

spec fn is_promised_with(before: State, after: State, id: Str, text: Str) -> Bool {
  before.requests.row(id) is some(was)
    and was.status is not :promised | :canceled
    and after.requests.row(id) == Request { ..was, status: :promised, notice: :settled }
    and not after.breaks(Request { ..was, status: :promised, notice: :settled })
    and after.reasons.row(id)?.owner == before.reasons.row(id)?.owner
    and state.inside(before.reasons.row(id)) is some(earlier)
    and state.inside(after.reasons.row(id)) is some(later)
    and later.purpose == earlier.purpose
    and later.details == earlier.details
    and later.replies.size == earlier.replies.size + 1
    and later.replies.starts_with(earlier.replies)
    and later.replies.last() is some(last)
    and last.answer is :promise
    and last.text == text
}

fn check_other_day(first: Request, other: Request) {
  is_same_household = other.door_id == first.door_id and other.has_moved_out == first.has_moved_out
  if not (is_same_household and first.window.recurs_as(other.window) and other.status is :waiting) {
    fail calls.invalid("Only this household's other waiting days, at these hours, can go with it.")
  }
}

fn answered(saved: Request, given: Answer) -> Request {
  notice: Notice = match given {
    :withdraw => :to_tell
    :promise => :settled
    :offer_parking | :close => saved.notice
  }

  Request { ..saved, status: given.status, notice }
}

fn save_reply(edit db: State, id: Str, saved: Request, take reasons: Reasons, reply: Reply) {
  claim db.requests.differs_only_at((old db).requests, id)
  claim db.reasons.differs_only_at((old db).reasons, id)
  claim db.requests.row(id) == answered(saved, reply.answer)
  claim db.reasons.row(id)?.owner == (old db).reasons.row(id)?.owner
  claim state.inside(db.reasons.row(id)) is some(later)
    and later.purpose == (old reasons).purpose
    and later.details == (old reasons).details
    and later.replies.size == (old reasons).replies.size + 1
    and later.replies.starts_with((old reasons).replies)
    and later.replies.last() == reply

  owner = db.reasons.get(id)?.owner else panic("they've just been read")
  reasons.replies.push(reply)
  db.requests.put(id, answered(saved, reply.answer))
  db.reasons.put(id, Private(owner, reasons))
}

fn check_answer(saved: Request, given: Answer, text: Str, now: LocalTime) {
  claim if succeeds { saved.status.allows(given) }

  if not saved.status.allows(given) {
    fail calls.invalid("“{given.title}” doesn't apply to a request that's “{saved.status.title}”.")
  }

  if given is not :promise and (text.is_blank() or unicode.trim(text).is_empty()) {
    fail calls.invalid("Write something for the resident to read.", field: "text")
  }

  if given is :promise | :offer_parking and saved.window.is_over(now) {
    fail calls.invalid("That time has already passed, so all you can do is close the request.")
  }
}

// Refuses a change that has broken a promise among these requests, so none of it is saved.
pub fn check_kept(db: State, affected: [Request]) {
  broken = affected.first_where(it => db.breaks(it)) else return
  (number, when) = (db.door(broken.door_id).number, broken.window.day_and_hours())
  fail calls.invalid(
    "That would break your promise to door {number} for {when}. Withdraw it first, with a reason."
  )
}
