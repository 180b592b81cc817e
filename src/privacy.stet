// Proves that a reply to a resident or the foreman doesn't depend on what they may not know. Each
// proof makes one call twice, with a secret changed in between. Nothing runs this code.
import calls { CallError, Edit, Seen }
import error
import server/backend { Now, Staff, Tx, User }
import server/private_rows { Private }
import ../share/knock { News, Outcome }
import ../share/plan { Plan }
import ../share/request { Ask, Daily }
import ../share/stopping { Reach, Standing }
import ../share/street { Side }
import ./account
import ./home { Home }
import ./knocks { ListedKnock }
import ./plans
import ./requests { FullRequest }
import ./roles { Role }
import ./sheet { Sheet }
import ./state { Reasons, Request, State }
import ./stops
import ./streets { ListedStreet }
import ./withdrawals { Withdrawal }

// ## The calls
// These are all the exports that take the State and don't take `Staff`. Add a case for a new one.

pub type Query =
  | my_name
  | my_home(now: Now)
  | my_requests
  | my_withdrawals
  | all_streets
  | street(id: Text)
  | sheet(street_id: Text)
  | knocks(street_id: Text)

pub type Mutation =
  | open(code: Text)
  | leave
  | ask(door_id: Text, wanted: Ask)
  | ask_daily(door_id: Text, wanted: Ask, daily: Daily)
  | cancel(seen: Seen<FullRequest>)
  | record(seen: Seen<News>, outcome: Outcome)
  | acknowledge(seen: Seen<News>)
  | see_withdrawal(seen: Seen<Withdrawal>)
  | stop(now: Now, street_id: Text, seen: Seen<Standing>, side: Side, reach: Reach)
  | undo_stop(street_id: Text, seen: Seen<Standing>, side: Side)

type Shown =
  | name(Text)
  | home(Home?)
  | requests(List<FullRequest>)
  | withdrawals(List<Withdrawal>)
  | streets(List<ListedStreet>)
  | street(ListedStreet)
  | sheet(Sheet)
  | knocks(List<ListedKnock>)

fn show(db: State, user: User, call: Query) -> Shown {
  match call {
    :my_name => :name(account.my_name(user, db))
    :my_home(now) => :home(home.mine(user, db, now))
    :my_requests => :requests(requests.mine(user, db))
    :my_withdrawals => :withdrawals(withdrawals.unseen(user, db))
    :all_streets => :streets(streets.list(user, db))
    :street(id) => :street(streets.one(user, db, id))
    :sheet(street_id) => :sheet(sheet.on_street(user, db, street_id))
    :knocks(street_id) => :knocks(knocks.list(user, db, street_id))
  }
}

// Only asking returns anything.
type Made = done | request(id: Text) | days(count: Int)

fn make(edit db: State, edit tx: Tx, user: User, call: Mutation) -> Made {
  match call {
    :open(code) => home.open(user, edit db, code)
    :leave => home.leave(user, edit db)
    :ask(door_id, wanted) => return :request(requests.ask(user, edit db, edit tx, door_id, wanted))
    :ask_daily(door_id, wanted, daily) => {
      return :days(requests.ask_daily(user, edit db, edit tx, door_id, wanted, daily))
    }
    :cancel(seen) => requests.cancel(user, edit db, seen)
    :record(seen, outcome) => knocks.record(user, edit db, seen, outcome)
    :acknowledge(seen) => knocks.acknowledge(user, edit db, seen)
    :see_withdrawal(seen) => withdrawals.acknowledge(user, edit db, seen)
    :stop(now, id, seen, side, reach) => stops.record(user, edit db, now, id, seen, side, reach)
    :undo_stop(id, seen, side) => stops.undo(user, edit db, id, seen, side)
  }

  :done
}

// A refusal could give a secret away too.
type Sent<T> = replied(T) | refused(CallError) | failed(error.Error)

fn sent<T>(call: fn() -> T fails CallError | error.Error) -> Sent<T> {
  :replied(call() catch failure {
    match failure {
      CallError(refusal) => return :refused(refusal)
      error.Error(fault) => return :failed(fault)
    }
  })
}

fn reply(edit db: State, tx: Tx, user: User, call: Mutation) -> Sent<Made> {
  var own_tx = copy tx

  // allow(lost-edit): Both calls start from the same transaction, and neither is saved.
  sent(() => make(edit db, edit own_tx, user, call))
}

// ## Drafts, codes, and the reasons that the foreman may not know
// These swap a whole table for any `other`.

pub type Secret = drafts | codes | reasons

fn swap(edit db: State, secret: Secret, other: State) {
  match secret {
    :drafts => db.drafts = copy other.drafts
    :codes => db.codes = copy other.codes
    :reasons => db.reasons = copy other.reasons
  }
}

pub fn queries_keep_secrets(
  edit db: State,
  user: User,
  call: Query,
  secret: Secret,
  other: State,
) -> ProofOnly<Bool> fails nothing {
  claim result

  if secret is :reasons and user.role != Role.foreman.rank() { return proof_only(true) }
  first = sent(() => show(db, user, call))
  swap(edit db, secret, other)
  second = sent(() => show(db, user, call))
  proof_only(identical(first, second))
}

// The rest of the tables have to agree afterward, or a mutation could copy a secret to where a
// query would show it.
pub fn mutations_keep_secrets(
  edit db: State,
  tx: Tx,
  user: User,
  call: Mutation,
  secret: Secret,
  other: State,
) -> ProofOnly<Bool> fails nothing {
  claim result

  if secret is :reasons and user.role != Role.foreman.rank() { return proof_only(true) }

  // A resident who tries a code is meant to learn whether it's right.
  if secret is :codes and call is :open(_) and user.role <= Role.resident.rank() {
    return proof_only(true)
  }

  var changed = copy db

  // allow(lost-edit): The copy is only compared.
  swap(edit changed, secret, other)
  (first, second) = (reply(edit db, tx, user, call), reply(edit changed, tx, user, call))
  prove identical(first, second) by { cases call }
  prove first is :refused(_) or differ_only_in(secret, db, changed) by { cases call }
  proof_only(
    identical(first, second) and (first is :refused(_) or differ_only_in(secret, db, changed))
  )
}

pub fn saving_a_draft_changes_nothing_else(
  edit db: State,
  staff: Staff,
  street_id: Text,
  change: Edit<Plan>,
) -> ProofOnly<Bool> fails nothing {
  claim result

  _ = sent(() => plans.save_draft(staff, edit db, street_id, change))
  proof_only(differ_only_in(:drafts, old db, db))
}

spec fn differ_only_in(secret: Secret, one: State, other: State) -> Bool {
  // A new table won't compile until it's listed here.
  State {
    names,
    homes,
    streets: roads,
    drafts,
    published,
    stops: stopped,
    doors,
    codes,
    knocks: listed,
    requests: asked,
    reasons,
  } = one

  every id: Text {
    names.row(id) == other.names.row(id)
      and homes.row(id) == other.homes.row(id)
      and roads.row(id) == other.streets.row(id)
      and published.row(id) == other.published.row(id)
      and stopped.row(id) == other.stops.row(id)
      and doors.row(id) == other.doors.row(id)
      and listed.row(id) == other.knocks.row(id)
      and asked.row(id) == other.requests.row(id)
      and (secret is :drafts or drafts.row(id) == other.drafts.row(id))
      and (secret is :codes or codes.row(id) == other.codes.row(id))
      and (secret is :reasons or reasons.row(id) == other.reasons.row(id))
  }
}

// ## A neighbour's request, or an earlier occupant's
// These leave out requests.mine, withdrawals.unseen and both ways of asking, since a proof can't
// compare two walks of a table that has changed. The first two claim which rows they show, and
// secrets.tests tries them all.

pub data Hidden { id: Text, asked: Request, reasons: Reasons }

// This doesn't ask access.stet, or a mistake there would change the proofs along with the code.
fn Hidden.is_hidden_from(self, db: State, user: User) -> Bool {
  user.role == Role.resident.rank()
    and (db.homes.get(user.id) != @asked.door_id or @asked.has_moved_out)
    and not db.requests.has(@id)
}

fn Hidden.add_to(self, edit db: State) {
  db.requests.put(@id, @asked)
  owner = if @asked.has_moved_out { state.office } else { @asked.door_id }
  db.reasons.put(@id, Private(owner, @reasons))
}

pub fn queries_hide_a_neighbour(
  edit db: State,
  user: User,
  call: Query,
  theirs: Hidden,
) -> ProofOnly<Bool> fails nothing {
  claim result

  if call is :my_requests | :my_withdrawals or not theirs.is_hidden_from(db, user) {
    return proof_only(true)
  }

  first = sent(() => show(db, user, call))
  theirs.add_to(edit db)
  second = sent(() => show(db, user, call))
  proof_only(identical(first, second))
}

pub fn mutations_hide_a_neighbour(
  edit db: State,
  tx: Tx,
  user: User,
  call: Mutation,
  theirs: Hidden,
) -> ProofOnly<Bool> fails nothing {
  claim result

  if call is :ask(_, _) | :ask_daily(_, _, _) or not theirs.is_hidden_from(db, user) {
    return proof_only(true)
  }

  var without = copy db
  theirs.add_to(edit db)

  // allow(lost-edit): Only the replies are compared.
  (first, second) = (reply(edit db, tx, user, call), reply(edit without, tx, user, call))
  proof_only(identical(first, second))
}
