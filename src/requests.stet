// Asking for access. A coordinator may ask for a household too, as when someone phones her.
import calls { Seen }
import time { Date }
import server/backend { Staff, Tx, User }
import server/private_rows { Private }
import server/store
import ../share/clock { LocalTime, Span, minute_of }
import ../share/request { Ask, Daily, Purpose, Reply, Status, max_days }
import ../share/street { DoorDetails }
import ./access
import ./roles { Role }
import ./state { Reasons, Request, RequestIndexes, State }

const max_upcoming = 20

// That's enough to ask for a full list ten times over, as rain moves the work.
const max_in_all = 200

// A request with its reasons, as its household and the coordinators see it.
pub data FullRequest {
  key id: Text,
  door: DoorDetails,
  window: Span,
  status: Status,
  purpose: Purpose,
  details: Text,
  replies: List<Reply>,
  has_moved_out: Bool,
}

// Whether this is a saved request, with its reasons and all of its answers as they were written.
pub spec fn is_as_saved(db: State, shown: FullRequest) -> Bool {
  db.requests.row(shown.id) is some(saved)
    and state.inside(db.reasons.row(shown.id)) is some(reasons)
    and shown.window == saved.window
    and shown.status == saved.status
    and shown.has_moved_out == saved.has_moved_out
    and shown.purpose == reasons.purpose
    and shown.details == reasons.details
    and shown.replies == reasons.replies
}

pub spec fn is_own(db: State, user: User, id: Str) -> Bool {
  user.role <= Role.resident.rank()
    and db.requests.row(id) is some(saved)
    and db.homes.row(user.id) == saved.door_id
    and not saved.has_moved_out
}

pub fn in_full(db: State, user: User, id: Str) -> FullRequest {
  claim if succeeds { result.id == id and is_as_saved(db, result) }
  claim if db.is_valid() and is_own(db, user, id) { succeeds }

  (saved, reasons) = access.request(db, user, id)
  FullRequest {
    id,
    door: db.door(saved.door_id).details(),
    window: saved.window,
    status: saved.status,
    purpose: reasons.purpose,
    details: reasons.details,
    replies: reasons.replies,
    has_moved_out: saved.has_moved_out,
  }
}

fn earliest_first(db: State, user: User, ids: [Text]) -> List<FullRequest> {
  claim if db.is_valid() and every id in ids { is_own(db, user, id) } { succeeds }
  claim if succeeds {
    every shown in result { ids.has(shown.id) and is_as_saved(db, shown) }
  }

  claim if succeeds {
    every id in ids {
      any shown in result { shown.id == id }
    }
  }

  ids.map(id => in_full(db, user, id)).sorted_by(it => (it.window.day, it.window.from))
}

export query mine(user: User, db: State) -> List<FullRequest> {
  // A household can always read all of its requests and their answers, and nobody else's.
  claim if db.is_valid() { succeeds }
  claim if succeeds {
    every shown in result { is_own(db, user, shown.id) and is_as_saved(db, shown) }
  }

  claim if succeeds {
    every id: Text {
      if is_own(db, user, id) {
        any shown in result { shown.id == id }
      }
    }
  }

  door_id = access.home(db, user) else return []
  earliest_first(db, user, db.requests.all_with_key(it => it.household, door_id).keys())
}

export query on_street(staff: Staff, db: State, street_id: Text) -> List<FullRequest> {
  ids = db.requests.all_with_key(it => it.street, street_id).keys()
  earliest_first(db, User.of_staff(staff), ids)
}

export mutation ask(user: User, edit db: State, edit tx: Tx, door_id: Text, wanted: Ask) -> Text {
  claim if succeeds {
    state.is_explained(db.requests.row(result), db.reasons.row(result))
  }

  // The rules can't see a call, so only this says that what's saved is what was asked for.
  claim if succeeds {
    db.requests.row(result) is some(saved)
      and saved.door_id == door_id
      and saved.window.day == wanted.day
      and saved.window.from == wanted.from.hour * 60 + wanted.from.minute
      and saved.window.until == wanted.until.hour * 60 + wanted.until.minute
  }

  street_id = access.door(db, user, door_id).street_id
  now = db.street(street_id).local_time(tx.now)
  window = window_of(wanted, now)
  asked = Request { street_id, door_id, window, status: :waiting }
  id = save(edit db.requests, edit db.reasons, edit tx, asked, wanted)
  check_room(db, user, door_id, now, 1)
  id
}

// Returns how many requests it added.
export mutation ask_daily(
  user: User,
  edit db: State,
  edit tx: Tx,
  door_id: Text,
  wanted: Ask,
  daily: Daily,
) -> Int {
  // Afterward the household has each of the days.
  claim if succeeds {
    every day: Date {
      if is_chosen(day, wanted.day, daily) {
        any id: Text { is_asking(db.requests.row(id), door_id, wanted, day) }
      }
    }
  }

  // All that changes is that requests are added, as they were sent, and for those days.
  claim if succeeds {
    every id: Text {
      state.is_untouched(old db, db, id)
        or (is_added(old db, db, id, door_id, wanted)
          and db.requests.row(id) is some(added)
          and is_chosen(added.window.day, wanted.day, daily))
    }
  }

  // None of those repeats another request, whether that's old or new.
  claim if succeeds {
    every id: Text {
      if (old db).requests.row(id) is none and db.requests.row(id) is some(added) {
        every other: Text {
          other == id or not is_asking(db.requests.row(other), door_id, wanted, added.window.day)
        }
      }
    }
  }

  street_id = access.door(db, user, door_id).street_id
  now = db.street(street_id).local_time(tx.now)
  earlier = db.household_requests(door_id)
  windows = new_windows(earlier, wanted, daily, now)
  ids = save_each(edit db.requests, edit db.reasons, edit tx, street_id, door_id, windows, wanted)
  check_room(db, user, door_id, now, ids.size)
  prove every day: Date {
    has_asked(earlier, wanted, day)
      == any id: Text { is_asking((old db).requests.row(id), door_id, wanted, day) }
  }

  // Each day that wasn't skipped now has its request.
  prove every i, window in windows {
    is_asking(db.requests.row(ids[i]), door_id, wanted, window.day)
  }

  ids.size
}

spec fn is_chosen(day: Date, first: Date, daily: Daily) -> Bool {
  first <= day <= daily.last_day and not (daily.is_weekdays_only and day.weekday() is 6 | 7)
}

// Whether this is a household's request for those hours on that day, and isn't canceled or closed.
spec fn is_asking(row: Request?, door_id: Str, wanted: Ask, day: Date) -> Bool {
  row is some(asked)
    and asked.door_id == door_id
    and not asked.has_moved_out
    and asked.status is not :canceled
    and is_for(asked.window, wanted, day)
}

spec fn is_for(window: Span, wanted: Ask, day: Date) -> Bool {
  window.day == day
    and window.from == wanted.from.hour * 60 + wanted.from.minute
    and window.until == wanted.until.hour * 60 + wanted.until.minute
}

spec fn is_added(before: State, after: State, id: Str, door_id: Str, wanted: Ask) -> Bool {
  before.requests.row(id) is none
    and before.reasons.row(id) is none
    and after.requests.row(id) is some(added)
    and is_asking(added, door_id, wanted, added.window.day)
    and added.status is :waiting
    and added.notice is :settled
    and after.doors.row(door_id)?.street_id == added.street_id
    and has_reasons(after.reasons.row(id), door_id, wanted)
}

fn new_windows(earlier: [Request], wanted: Ask, daily: Daily, now: LocalTime) -> List<Span> {
  claim if succeeds {
    every window in result {
      is_chosen(window.day, wanted.day, daily)
        and is_for(window, wanted, window.day)
        and not has_asked(earlier, wanted, window.day)
    }
  }

  claim if succeeds {
    every day: Date {
      if is_chosen(day, wanted.day, daily) and not has_asked(earlier, wanted, day) {
        any window in result { window.day == day }
      }
    }
  }

  claim if succeeds {
    every i in 0..result.size {
      every j in 0..i { result[j].day != result[i].day }
    }
  }

  days = days_in(wanted.day, daily).filter(day => not has_asked(earlier, wanted, day))
  last = days.last()
    else fail calls.invalid("This address has already asked for those hours on each of those days.")

  check_within_a_year(last, now, "last_day")
  days.map(day => window_of(Ask { ..wanted, day }, now))
}

fn days_in(first: Date, daily: Daily) -> List<Date> {
  claim if succeeds {
    every day: Date { result.has(day) == is_chosen(day, first, daily) }
  }

  claim if succeeds {
    every i in 0..result.size {
      every j in 0..i { result[j] < result[i] }
    }
  }

  if daily.last_day < first {
    fail calls.invalid("The last day can't be before the first.", field: "last_day")
  }

  if time.days_between(first, daily.last_day) >= max_days {
    fail calls.invalid("Ask for up to {max_days} days at a time.", field: "last_day")
  }

  days = first.through(daily.last_day).filter(it => not daily.is_weekdays_only or it.weekday() <= 5)
  if days.is_empty() {
    fail calls.invalid("None of those days is a weekday.", field: "last_day")
  }

  days
}

fn has_asked(earlier: [Request], wanted: Ask, day: Date) -> Bool {
  earlier.any(it => {
    it.status is not :canceled
      and it.window.day == day
      and it.window.from == minute_of(wanted.from)
      and it.window.until == minute_of(wanted.until)
  })
}

type RequestTable = store.Table<Text, Request, store.InMemory, RequestIndexes>
type ReasonsTable = store.Table<Text, Private<Reasons>>

// Returns the new requests' ids. It's given just the two tables, since privacy.stet's proofs can't
// follow the others through a loop.
fn save_each(
  edit requests: RequestTable,
  edit reasons: ReasonsTable,
  edit tx: Tx,
  street_id: Str,
  door_id: Str,
  windows: [Span],
  wanted: Ask,
) -> List<Text> {
  claim result.size == windows.size
  claim every i, id in result {
    (old requests).row(id) is none
      and (old reasons).row(id) is none
      and requests.row(id) == Request { street_id, door_id, window: windows[i], status: :waiting }
      and has_reasons(reasons.row(id), door_id, wanted)
  }

  claim every id: Text {
    result.has(id)
      or (identical(requests.row(id), (old requests).row(id))
        and identical(reasons.row(id), (old reasons).row(id)))
  }

  var ids = List<Text>()
  for done, window in windows {
    invariant ids.size == done
    invariant every id: Text {
      ids.has(id)
        or (identical(requests.row(id), (old requests).row(id))
          and identical(reasons.row(id), (old reasons).row(id)))
    }

    invariant every i, id in ids {
      (old requests).row(id) is none
        and (old reasons).row(id) is none
        and requests.row(id) == Request { street_id, door_id, window: windows[i], status: :waiting }
        and has_reasons(reasons.row(id), door_id, wanted)
    }

    asked = Request { street_id, door_id, window, status: :waiting }
    ids.push(save(edit requests, edit reasons, edit tx, asked, wanted))
  }

  ids
}

spec fn has_reasons(row: Private<Reasons>?, door_id: Str, wanted: Ask) -> Bool {
  row?.owner == door_id
    and state.inside(row) == Reasons { purpose: wanted.purpose, details: wanted.details }
}

fn save(
  edit requests: RequestTable,
  edit reasons: ReasonsTable,
  edit tx: Tx,
  asked: Request,
  wanted: Ask,
) -> Text {
  id = tx.new_id()
  requests.insert(id, asked)
  reasons.insert(id, Private(asked.door_id, Reasons {
    purpose: wanted.purpose,
    details: wanted.details,
  }))

  id
}

// Refuses a change whose `new_count` requests are too many, so none of it is saved.
fn check_room(db: State, user: User, door_id: Str, now: LocalTime, new_count: Int) {
  made_count = db.requests.count_by(it => it.household, door_id)

  // A coordinator can go on, so whoever finds a stray letter can't leave its household unheard.
  if made_count > max_in_all and not access.is_coordinator(user.role) {
    fail calls.invalid(
      if made_count - new_count >= max_in_all {
        "This address has made {max_in_all} requests. The coordinator can take down any more."
      } else {
        "That would take this address past {max_in_all} requests. The coordinator can take them down."
      }
    )
  }

  total = db.household_requests(door_id).count(it => it.is_upcoming(now))
  if total > max_upcoming {
    advice = if new_count == 1 {
      "Cancel one first."
    } else {
      "These would make {total}, so ask for fewer days, or cancel some first."
    }

    fail calls.invalid("A household can have {max_upcoming} requests at once. {advice}")
  }
}

fn window_of(wanted: Ask, now: LocalTime) -> Span {
  claim if succeeds { clock.is_read_rightly(result.day, now.day) }
  claim if succeeds { is_for(result, wanted, wanted.day) }

  (from, until) = (minute_of(wanted.from), minute_of(wanted.until))
  if until <= from {
    fail calls.invalid("The end has to be after the start.", field: "until")
  }

  window = Span { day: wanted.day, from, until }
  if window.is_over(now) {
    fail calls.invalid("That time has already passed.", field: "day")
  }

  check_within_a_year(wanted.day, now, "day")
  window
}

fn check_within_a_year(day: Date, now: LocalTime, field: Str) {
  if clock.is_a_year_away(day, now.day) {
    fail calls.invalid("That's a year or more away.", field: field)
  }
}

export mutation cancel(user: User, edit db: State, seen: Seen<FullRequest>) {
  id = seen.value.id
  saved = access.own_request(db, user, id)
  seen.check_unchanged(in_full(db, user, id))
  db.requests.put(id, Request { ..saved, status: :canceled, notice: :settled })
}
