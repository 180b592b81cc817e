// How many requests a household may have.
part of requests

const max_upcoming = 20

// That's enough to ask for a full list ten times over, as rain moves the work.
const max_in_all = 200

// Refuses to go on unless a household has room for `new_count` more upcoming requests.
fn check_room(db: State, user: User, door_id: Str, now: LocalTime, new_count: Int) {
  made_count = db.requests.count_by(it => it.household, door_id)

  // A coordinator can go on, so whoever finds a stray letter can't leave its household unheard.
  if made_count + new_count > max_in_all and not access.is_coordinator(user.role) {
    fail calls.invalid(
      if made_count >= max_in_all {
        "This address has made {max_in_all} requests. The coordinator can take down any more."
      } else {
        "That would take this address past {max_in_all} requests. The coordinator can take them down."
      }
    )
  }

  total = db.household_requests(door_id).count(it => it.is_upcoming(now)) + new_count
  if total > max_upcoming {
    advice = if new_count == 1 {
      "Cancel one first."
    } else {
      "These would make {total}, so ask for fewer days, or cancel some first."
    }

    fail calls.invalid("A household can have {max_upcoming} requests at once. {advice}")
  }
}
