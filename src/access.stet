// Who may do what. An export that's only for coordinators takes `Staff`. The others get their rows
// from these functions, and don't test the user themselves.
import calls
import server/backend { User }
import server/members { Member }
import server/private_rows { Private }
import ./roles { Role }
import ./state { Door, Reasons, Request, State }

pub fn is_coordinator(rank: Int) -> Bool { rank >= Role.coordinator.rank() }

// The crew is everyone who works for the contractor.
pub fn is_crew(rank: Int) -> Bool { rank >= Role.foreman.rank() }

pub fn check_crew(user: User) {
  if not is_crew(user.role) { fail calls.forbidden("That's only for the paving crew.") }
}

// The crew deliver the letters, so their accounts can't use the codes.
pub fn check_resident(user: User) {
  if is_crew(user.role) {
    fail calls.forbidden("A crew account can't join a household.")
  }
}

// Returns the id of the user's door. Someone who has since joined the crew has none.
pub fn home(db: State, user: User) -> Text? {
  if is_crew(user.role) { none } else { db.homes.get(user.id) }
}

// Whether someone who has used a door's code can still sign in and read its news.
pub fn can_read_news(member: Member) -> Bool { not member.disabled and not is_crew(member.role) }

// A coordinator may speak for any household, and a resident for their own.
fn speaks_for(db: State, user: User, door_id: Str) -> Bool {
  is_coordinator(user.role) or home(db, user) == door_id
}

// This is the only way to look inside a private row, whose owner is a door or the office.
pub fn unseal<T>(db: State, user: User, stored: Private<T>) -> read T? {
  from stored

  claim (result is not none)
    == (user.role >= Role.coordinator.rank()
      or (user.role <= Role.resident.rank() and db.homes.row(user.id) == stored.owner))
  claim if user.role == Role.foreman.rank() { result is none }

  if not speaks_for(db, user, stored.owner) { return none }
  stored.read(private_rows.read_as(stored.owner))
}

// Returns a door that the user may ask for. Anyone else can't tell that it exists.
pub fn door(db: State, user: User, id: Str) -> Door {
  if not speaks_for(db, user, id) { fail calls.not_found("That isn't your address.") }
  db.door(id)
}

const no_such_request = "That isn't one of your household's requests."

// Returns a request that the user may read.
pub fn request(db: State, user: User, id: Str) -> (Request, Reasons) {
  claim if succeeds {
    identical(db.requests.row(id), some(result.0))
      and identical(state.inside(db.reasons.row(id)), some(result.1))
  }

  saved = db.requests.get(id) else fail calls.not_found(no_such_request)
  stored = db.reasons.get(id) else fail calls.not_found(no_such_request)
  (saved, unseal(db, user, stored) else fail calls.not_found(no_such_request))
}

// Returns a request of the user's own household. A coordinator has none.
pub fn own_request(db: State, user: User, id: Str) -> Request {
  if db.requests.get(id) is some(saved)
      and home(db, user) == saved.door_id
      and not saved.has_moved_out {
    return saved
  }

  fail calls.not_found(no_such_request)
}
