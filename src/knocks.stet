// The doors to knock on, because their published times have changed.
import calls { Seen }
import server/backend { Tx, User }
import ../share/clock { Span }
import ../share/knock { News, Outcome }
import ../share/street { DoorDetails }
import ./access
import ./news_mail
import ./state { Knock, State }

// `clashes` has the times that the household asked for, and that its new closure blocks.
pub data ListedKnock { door: DoorDetails, news: News, clashes: List<Span> }

// Lets a household know if its closure is no longer what it `was`. Its first needs no knock, since
// nobody there has been told anything else.
pub fn note_change(edit db: State, edit tx: Tx, door_id: Str, was: Span?) {
  if db.closure_at(door_id) == was { return }
  news_mail.tell_household(db, edit tx, door_id)
  if was is some(told) {
    db.knocks.put(door_id, Knock { was: told, outcome: :to_knock })
  }
}

pub fn news_for(db: State, door_id: Str) -> News? {
  claim if db.is_valid() and result is some(news) { db.is_true_closure(news.door_id, news.now) }

  saved = try db.knocks.get(door_id)
  News { door_id, was: saved.was, now: try db.closure_at(door_id), outcome: saved.outcome }
}

export query list(user: User, db: State, street_id: Text) -> List<ListedKnock> {
  access.check_crew(user)
  db.doors_along(street_id).filter_map(((id, door)) => {
    news = try news_for(db, id)
    wanted = db.requests_from(id).filter(it => it.status is not :canceled).map(it => it.window)
    ListedKnock { door: door.details(), news, clashes: wanted.filter(it => it.overlaps(news.now)) }
  })
}

// For the crew, as they go from door to door.
export mutation record(user: User, edit db: State, seen: Seen<News>, outcome: Outcome) {
  access.check_crew(user)
  if outcome is :seen_online { fail calls.invalid("Only the household can say that.") }
  set_outcome(edit db, seen.value.door_id, seen, outcome)
}

// For a resident who has read the news here, and so saves the crew a call.
export mutation acknowledge(user: User, edit db: State, seen: Seen<News>) {
  door_id = access.home(db, user) else fail calls.not_found("That isn't your address.")
  set_outcome(edit db, door_id, seen, :seen_online)
}

// Telling someone yesterday's news mustn't take them off today's list.
fn set_outcome(edit db: State, door_id: Str, seen: Seen<News>, outcome: Outcome) {
  news = news_for(db, door_id) else fail calls.not_found("That door's times haven't changed.")
  seen.check_unchanged(news)
  db.knocks.put(door_id, Knock { was: news.was, outcome })
}
