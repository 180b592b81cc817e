// The only ways to change the `readonly` tables. What these check is in a call's arguments, where
// the rules can't see it.
part of state

// ## Households

// This takes a code and not a door's id, so no caller can skip the code.
pub fn State.join_household(edit self, user_id: Str, code: Str) {
  (door_id, _) = @codes.find(it => it.lookup, door_codes.lookup_key(code)) else fail calls.invalid(
    "That code doesn't match a door. Check it against your letter.",
    field: "code",
  )

  @homes.put(user_id, door_id)
}

// This unlinks one account. A whole household moves out by doors.new_occupants.
pub fn State.leave_household(edit self, user_id: Str) { @homes.remove(user_id) }

pub spec fn State.is_code_of(self, door_id: Str, typed: Str) -> Bool {
  inside(@codes.row(door_id)) is some(code)
    and door_codes.lookup_key(code) == door_codes.lookup_key(typed)
}

// ## Doors to knock on

// A door that's still to knock on was never told what it `was`, so it keeps its earlier times.
pub fn State.list_door(edit self, door_id: Str, was: Span) {
  if @knocks.get(door_id)?.outcome == :to_knock { return }
  @knocks.put(door_id, Knock { was, outcome: :to_knock })
}

pub fn State.unlist_door(edit self, door_id: Str) { @knocks.remove(door_id) }

// Telling someone yesterday's news mustn't take them off today's list.
pub fn State.tick_off(edit self, door_id: Str, seen: Seen<News>, outcome: Outcome) {
  claim succeeds == (seen.value.door_id == door_id and (old self).is_latest_news(seen.value))
  claim if succeeds { ticks_just(old self, self, seen.value, outcome) }

  news = @news_for(door_id) else fail calls.not_found("That door's times haven't changed.")
  seen.check_unchanged(news)
  @knocks.put(door_id, Knock { was: news.was, outcome })
}

// Whether one door was ticked off and no other, by someone who had its published times before them.
pub spec fn ticks_just(before: State, after: State, seen: News, outcome: Outcome) -> Bool {
  before.is_latest_news(seen)
    and after.knocks.row(seen.door_id) == Knock { was: seen.was, outcome }
    and after.knocks.differs_only_at(before.knocks, seen.door_id)
}

spec fn State.is_latest_news(self, news: News) -> Bool {
  @knocks.row(news.door_id) == Knock { was: news.was, outcome: news.outcome }
    and @closure_at(news.door_id) == news.now
}
