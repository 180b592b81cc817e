// Asking for the same hours on each of several days.
part of requests

// Returns how many requests it added.
export mutation ask_daily(
  user: User,
  edit db: State,
  edit tx: Tx,
  door_id: Text,
  wanted: Ask,
  daily: Daily,
) -> Int {
  // Afterward the household has each of the days.
  claim if succeeds {
    every day: Date {
      if is_chosen(day, wanted.day, daily) {
        any id: Text { is_asking(db.requests.row(id), door_id, wanted, day) }
      }
    }
  }

  // All that changes is that requests are added, as they were sent, and for those days.
  claim if succeeds {
    every id: Text {
      state.is_untouched(old db, db, id)
        or (is_added(old db, db, id, door_id, wanted)
          and db.requests.row(id) is some(added)
          and is_chosen(added.window.day, wanted.day, daily))
    }
  }

  // None of those repeats another request, whether that's old or new.
  claim if succeeds {
    every id: Text {
      if (old db).requests.row(id) is none and db.requests.row(id) is some(added) {
        every other: Text {
          other == id or not is_asking(db.requests.row(other), door_id, wanted, added.window.day)
        }
      }
    }
  }

  street_id = access.door(db, user, door_id).street_id
  now = db.street(street_id).local_time(tx.now)
  earlier = db.household_requests(door_id)
  windows = new_windows(earlier, wanted, daily, now)
  check_room(db, user, door_id, now, windows.size)
  ids = save_each(edit db.requests, edit db.reasons, edit tx, street_id, door_id, windows, wanted)
  prove every day: Date {
    has_asked(earlier, wanted, day)
      == any id: Text { is_asking((old db).requests.row(id), door_id, wanted, day) }
  }

  // Each day that wasn't skipped now has its request.
  prove every i, window in windows {
    is_asking(db.requests.row(ids[i]), door_id, wanted, window.day)
  }

  ids.size
}

spec fn is_chosen(day: Date, first: Date, daily: Daily) -> Bool {
  first <= day <= daily.last_day and not (daily.is_weekdays_only and day.weekday() is 6 | 7)
}

// Whether this is a household's request for those hours on that day, and isn't canceled or closed.
spec fn is_asking(row: Request?, door_id: Str, wanted: Ask, day: Date) -> Bool {
  row is some(asked)
    and asked.door_id == door_id
    and not asked.has_moved_out
    and asked.status is not :canceled
    and is_for(asked.window, wanted, day)
}

spec fn is_added(before: State, after: State, id: Str, door_id: Str, wanted: Ask) -> Bool {
  before.requests.row(id) is none
    and before.reasons.row(id) is none
    and after.requests.row(id) is some(added)
    and is_asking(added, door_id, wanted, added.window.day)
    and added.status is :waiting
    and added.notice is :settled
    and after.doors.row(door_id)?.street_id == added.street_id
    and has_reasons(after.reasons.row(id), door_id, wanted)
}

fn new_windows(earlier: [Request], wanted: Ask, daily: Daily, now: LocalTime) -> List<Span> {
  claim if succeeds {
    every window in result {
      is_chosen(window.day, wanted.day, daily)
        and is_for(window, wanted, window.day)
        and not has_asked(earlier, wanted, window.day)
    }
  }

  claim if succeeds {
    every day: Date {
      if is_chosen(day, wanted.day, daily) and not has_asked(earlier, wanted, day) {
        any window in result { window.day == day }
      }
    }
  }

  claim if succeeds {
    every i in 0..result.size {
      every j in 0..i { result[j].day != result[i].day }
    }
  }

  days = days_in(wanted.day, daily).filter(day => not has_asked(earlier, wanted, day))
  last = days.last()
    else fail calls.invalid("This address has already asked for those hours on each of those days.")

  check_within_a_year(last, now, "last_day")
  days.map(day => window_of(Ask { ..wanted, day }, now))
}

fn days_in(first: Date, daily: Daily) -> List<Date> {
  claim if succeeds {
    every day: Date { result.has(day) == is_chosen(day, first, daily) }
  }

  claim if succeeds {
    every i in 0..result.size {
      every j in 0..i { result[j] < result[i] }
    }
  }

  if daily.last_day < first {
    fail calls.invalid("The last day can't be before the first.", field: "last_day")
  }

  if time.days_between(first, daily.last_day) >= max_days {
    fail calls.invalid("Ask for up to {max_days} days at a time.", field: "last_day")
  }

  days = first.through(daily.last_day).filter(it => not daily.is_weekdays_only or it.weekday() <= 5)
  if days.is_empty() {
    fail calls.invalid("None of those days is a weekday.", field: "last_day")
  }

  days
}

fn has_asked(earlier: [Request], wanted: Ask, day: Date) -> Bool {
  earlier.any(it => {
    it.status is not :canceled
      and it.window.day == day
      and it.window.from == minute_of(wanted.from)
      and it.window.until == minute_of(wanted.until)
  })
}
