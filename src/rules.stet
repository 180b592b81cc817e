// The rules that every change has to follow. NOTES.md has them in a user's words.
part of state

pub State is saved_state.Stored {
  keeps_members = true
  keeps_jobs = true
  staff_role = Role.coordinator.rank()  // The lowest rank for an export that takes `Staff`.

  // This runs after every change, whichever mutation, job or sign-up made it. If a rule is broken,
  // nothing is saved.
  fn rules(before: State, after: State, edit tx: saved_state.Tx) {
    State { names, homes, streets, drafts, published, doors, codes, knocks, requests, reasons } =
      after
    is_coordinator = tx.role >= Role.coordinator.rank()

    only_own_name = names.all_changes(before.names, (member_id, _, _) => member_id == tx.user_id)
    tx.guard_rule("only a coordinator can set someone else's name", only_own_name or is_coordinator)

    only_own_home = homes.all_changes(before.homes, (member_id, _, home) => {
      member_id == tx.user_id or (is_coordinator and home is none)
    })

    tx.guard_rule("nobody is put in a household by someone else", only_own_home)

    same_works = streets.all_changes(before.streets, (_, _, _) => false)
      and drafts.all_changes(before.drafts, (_, _, _) => false)
      and published.all_changes(before.published, (_, _, _) => false)
      and doors.all_changes(before.doors, (_, _, _) => false)
      and codes.all_changes(before.codes, (_, _, _) => false)
    tx.guard_rule("only a coordinator changes the works", same_works or is_coordinator)

    is_as_asked = requests.all_changes(before.requests, (_, was, now) => {
      earlier = was else return true
      now is some(later) and later == Request { ..earlier, status: later.status }
    })

    tx.guard_rule("a request keeps its door and its time", is_as_asked)

    home = before.homes.get(tx.user_id)
    only_own_requests = requests.all_changes(
      before.requests,
      (_, _, now) => now is some(it) and home == it.door_id,
    ) and reasons.all_changes(before.reasons, (_, _, now) => now is some(it) and home == it.owner)

    tx.guard_rule("a household changes only its own requests", only_own_requests or is_coordinator)

    answers_nothing = requests.all_changes(before.requests, (_, was, now) => {
      now?.status == :canceled or (was is none and now?.status == :waiting)
    })

    tx.guard_rule("only a coordinator answers a request", answers_nothing or is_coordinator)

    ends_openly = requests.all_changes(before.requests, (id, was, now) => {
      if was?.status != :promised { return true }
      match now?.status {
        some(:promised) => true
        some(:canceled) => now is some(it) and home == it.door_id
        some(:withdrawn) => {
          stored = reasons.get(id) else return false
          told = stored.read(private_rows.read_as(stored.owner)) else return false
          told.replies.last()?.answer == :withdraw
        }
        else => false
      }
    })

    tx.guard_rule("a promise ends only by its household's wish, or with a reason", ends_openly)

    only_adds_replies = reasons.all_changes(before.reasons, (_, was, now) => {
      stored = was else return true
      reader = private_rows.read_as(stored.owner)
      earlier = stored.read(reader) else return false
      later = (now else return false).read(reader) else return false
      later.replies.size >= earlier.replies.size
        and later.replies[..earlier.replies.size] == earlier.replies
    })

    tx.guard_rule("an answer is never changed or removed", only_adds_replies)

    lists_every_change = published.all_changes(before.published, (street_id, _, _) => {
      doors
        .all_with_key(it => it.street, street_id)
        .keys()
        .all(id => is_listed_if_changed(before, after, id))
    }) and doors.all_changes(before.doors, (id, _, _) => is_listed_if_changed(before, after, id))

    tx.guard_rule("a door whose times change is listed to knock on", lists_every_change)

    lists_only_changes = knocks.all_changes(before.knocks, (id, was, now) => {
      now is none or was?.was == now?.was or before.closure_at(id) != after.closure_at(id)
    })

    tx.guard_rule("no other door is listed", lists_only_changes)

    only_own_knock = knocks.all_changes(before.knocks, (id, _, _) => home == id)
    tx.guard_rule(
      "a resident ticks off only their own door",
      only_own_knock or tx.role >= Role.foreman.rank(),
    )
  }

  // A promise could be broken from three directions: by making it, by publishing, or by moving its
  // door. A start also tests these on the rows that it finds.
  fn invariants(before: State, after: State, edit checks: saved_state.Checks) {
    promises_fit = after.requests.all_changes(
      before.requests,
      (_, _, now) => not (now is some(it) and after.breaks(it)),
    )
    checks.guard_rule("nothing is promised that the published plan blocks", promises_fit)

    plans_fit = after.published.all_changes(before.published, (street_id, _, _) => {
      after.requests_on(street_id).all(it => not after.breaks(it))
    })

    checks.guard_rule("no plan is published that breaks a promise", plans_fit)

    doors_fit = after.doors.all_changes(before.doors, (door_id, _, _) => {
      after.requests_from(door_id).all(it => not after.breaks(it))
    })

    checks.guard_rule("no door is moved so that its promise is broken", doors_fit)

    same_lengths = after.streets.all_changes(before.streets, (id, was, now) => {
      was is none or was?.length == now?.length or not after.published.has(id)
    })

    checks.guard_rule("a street with a published plan keeps its length", same_lengths)
  }
}

fn is_listed_if_changed(before: State, after: State, door_id: Str) -> Bool {
  was = before.closure_at(door_id) else return true
  now = after.closure_at(door_id) else return true
  was == now or after.knocks.get(door_id) == Knock { was, outcome: :to_knock }
}
