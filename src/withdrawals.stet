// The households to tell, because a promise to them has been withdrawn.
import calls { Seen }
import server/backend { Staff, User }
import ../share/clock { Span }
import ./access
import ./requests
import ./state { Notice, Request, State }

// `reply_index` is its place among the request's answers, which tells it from an earlier one.
pub data Withdrawal { request_id: Text, reply_index: Int, reason: Text }

pub data ListedWithdrawal {
  withdrawal: Withdrawal,
  door_number: Text,
  window: Span,
  has_moved_out: Bool,
  is_told: Bool,
}

spec fn is_latest(db: State, shown: Withdrawal) -> Bool {
  replies = state.inside(db.reasons.row(shown.request_id))?.replies else return false
  replies.get(shown.reply_index) is some(reply)
    and reply.answer is :withdraw
    and reply.text == shown.reason
    and every later in shown.reply_index + 1..replies.size {
      replies[later].answer is not :withdraw
    }
}

spec fn is_as_saved(db: State, shown: ListedWithdrawal) -> Bool {
  is_latest(db, shown.withdrawal)
    and db.requests.row(shown.withdrawal.request_id) is some(saved)
    and db.doors.row(saved.door_id)?.number == shown.door_number
    and saved.window == shown.window
    and saved.has_moved_out == shown.has_moved_out
    and saved.notice == (if shown.is_told { :ticked_off } else { :to_tell })
}

fn unsettled(db: State, user: User, request_id: Str) -> Withdrawal {
  claim if succeeds { result.request_id == request_id and is_latest(db, result) }

  (saved, reasons) = access.request(db, user, request_id)
  if saved.notice is :settled {
    fail calls.not_found("That withdrawal has already been dealt with.")
  }

  reply_index = reasons.replies.find_last_where(it => it.answer is :withdraw)
    else panic("only a withdrawal unsettles a request")
  Withdrawal { request_id, reply_index, reason: reasons.replies[reply_index].text }
}

fn listed(db: State, staff: Staff, id: Str) -> ListedWithdrawal {
  claim if succeeds {
    result.withdrawal.request_id == id and is_as_saved(db, result)
  }

  (saved, _) = access.request(db, User.of_staff(staff), id)
  ListedWithdrawal {
    withdrawal: unsettled(db, User.of_staff(staff), id),
    door_number: db.door(saved.door_id).number,
    window: saved.window,
    has_moved_out: saved.has_moved_out,
    is_told: saved.notice is :ticked_off,
  }
}

// This has the ones that she has told as well, so that she can undo that.
export query list(staff: Staff, db: State, street_id: Text) -> List<ListedWithdrawal> {
  claim if succeeds {
    every shown in result {
      is_as_saved(db, shown)
        and db.requests.row(shown.withdrawal.request_id)?.street_id == street_id
    }
  }

  claim if succeeds {
    every id: Text {
      if db.requests.row(id) is some(saved)
          and saved.street_id == street_id
          and saved.notice is not :settled {
        any shown in result { shown.withdrawal.request_id == id }
      }
    }
  }

  db.requests
    .all_with_key(it => it.unsettled, street_id)
    .keys()
    .map(id => listed(db, staff, id))
    .sorted_by(it => (it.window.day, it.window.from))
}

// For a coordinator who has told a household, or is taking that back.
export mutation record(staff: Staff, edit db: State, seen: Seen<ListedWithdrawal>, is_told: Bool) {
  claim if succeeds {
    marks_just(old db, db, seen.value.withdrawal, if is_told { :ticked_off } else { :to_tell })
  }

  id = seen.value.withdrawal.request_id
  (saved, _) = access.request(db, User.of_staff(staff), id)
  seen.check_unchanged(listed(db, staff, id))
  db.requests.put(id, Request { ..saved, notice: if is_told { :ticked_off } else { :to_tell } })
}

// Her ticks make no difference to this, since they're only for coordinators to see.
export query unseen(user: User, db: State) -> List<Withdrawal> {
  claim if succeeds {
    every shown in result {
      requests.is_own(db, user, shown.request_id) and is_latest(db, shown)
    }
  }

  door_id = access.home(db, user) else return []
  db.requests
    .all_with_key(it => it.household, door_id)
    .to_list()
    .filter(((_, saved)) => saved.notice is not :settled)
    .map(((id, _)) => unsettled(db, user, id))
}

// For a resident who has read the reason here, and so saves her a call.
export mutation acknowledge(user: User, edit db: State, seen: Seen<Withdrawal>) {
  claim if succeeds { marks_just(old db, db, seen.value, :settled) }

  id = seen.value.request_id
  saved = access.own_request(db, user, id)
  seen.check_unchanged(unsettled(db, user, id))
  db.requests.put(id, Request { ..saved, notice: :settled })
}

// Whether one request was marked and no other, by someone who had its latest withdrawal before
// them.
spec fn marks_just(before: State, after: State, seen: Withdrawal, notice: Notice) -> Bool {
  is_latest(before, seen)
    and before.requests.row(seen.request_id) is some(saved)
    and after.requests.row(seen.request_id) == Request { ..saved, notice }
    and after.requests.differs_only_at(before.requests, seen.request_id)
}
