// The doors to knock on, because their published times have changed.
import calls { Seen }
import server/backend { Tx, User }
import ../share/clock { Span }
import ../share/knock { News, Outcome }
import ../share/street { DoorDetails }
import ./access
import ./news_mail
import ./state { Door, Knock, State }

// `clashes` has the times that the household asked for, and that its new closure blocks.
pub data ListedKnock { door: DoorDetails, news: News, clashes: List<Span> }

// Lets a household know if its closure is no longer what it `was`. Its first needs no knock, since
// nobody there has been told anything else.
pub fn note_change(edit db: State, edit tx: Tx, door_id: Str, was: Span?) {
  claim db.knocks.differs_only_at((old db).knocks, door_id)
  claim if was is some(earlier)
      and db.closure_at(door_id) != earlier
      and (old db).knocks.row(door_id)?.outcome != :to_knock {
    db.knocks.row(door_id) == Knock { was: earlier, outcome: :to_knock }
  } else {
    identical(db.knocks.row(door_id), (old db).knocks.row(door_id))
  }

  if db.closure_at(door_id) == was { return }
  news_mail.tell_household(db, edit tx, door_id)
  if was is some(earlier) { db.list_door(door_id, earlier) }
}

export query list(user: User, db: State, street_id: Text) -> List<ListedKnock> {
  // The crew are shown each door that's on the list, with its published times, and no other.
  claim if succeeds {
    every shown in result {
      db.news_for(shown.news.door_id) == shown.news
        and db.doors.row(shown.news.door_id)
          == Door { street_id, number: shown.door.number, spot: shown.door.spot }
    }
  }

  claim if succeeds {
    every id: Text {
      if db.doors.row(id)?.street_id == street_id and db.news_for(id) is some(news) {
        any shown in result { shown.news == news }
      }
    }
  }

  access.check_crew(user)
  db.doors_along(street_id).filter_map(((id, door)) => {
    news = try db.news_for(id)
    wanted = db.household_requests(id).filter(it => it.status is not :canceled).map(it => it.window)
    ListedKnock { door: door.details(), news, clashes: wanted.filter(it => it.overlaps(news.now)) }
  })
}

// For the crew, as they go from door to door.
export mutation record(user: User, edit db: State, seen: Seen<News>, outcome: Outcome) {
  claim if succeeds { state.ticks_just(old db, db, seen.value, outcome) }

  access.check_crew(user)
  if outcome is :seen_online { fail calls.invalid("Only the household can say that.") }
  db.tick_off(seen.value.door_id, seen, outcome)
}

// For a resident who has read the news here, and so saves the crew a call.
export mutation acknowledge(user: User, edit db: State, seen: Seen<News>) {
  claim if succeeds { state.ticks_just(old db, db, seen.value, :seen_online) }

  door_id = access.home(db, user) else fail calls.not_found("That isn't your address.")
  db.tick_off(door_id, seen, :seen_online)
}
