// The rules that every change has to follow. NOTES.md has them in a user's words.
part of state

pub State is saved_state.Stored {
  keeps_members = true
  keeps_jobs = true
  staff_role = Role.coordinator.rank()  // The lowest rank for an export that takes `Staff`.

  // This runs after every change, whichever mutation, job or sign-up made it. If a rule is broken,
  // nothing is saved.
  fn rules(before: State, after: State, edit tx: saved_state.Tx) {
    (is_crew, is_coordinator) = (tx.role >= Role.foreman.rank(), tx.role >= Role.coordinator.rank())
    home = if is_crew { none } else { before.homes.get(tx.user_id) }

    own_name = after.names.all_changes(before.names, (id, _, _) => id == tx.user_id)
    tx.guard_rule("only a coordinator can set someone else's name", own_name or is_coordinator)

    own_home = after.homes.all_changes(before.homes, (id, _, now) => {
      if now is none {
        id == tx.user_id or is_coordinator
      } else {
        id == tx.user_id and not is_crew
      }
    })

    kept_homes = tx.keeps_rule("only a resident joins a household, and by their own act", own_home)
    proved require kept_homes

    kept_locks = tx.keeps_rule(
      "a new code shuts out those who used the old one",
      old_codes_lapse(before, after),
    )
    proved require kept_locks

    kept_moves = tx.keeps_rule(
      "a household moves out for good, with all its accounts and requests",
      households_move_out_whole(before, after),
    )
    proved require kept_moves

    kept_works = tx.keeps_rule(
      "only a coordinator changes the works",
      is_coordinator or leaves_works_alone(before, after),
    )
    proved require kept_works

    kept_stops = tx.keeps_rule(
      "only the crew record or undo a stop, and that changes nobody's times",
      stops_stand_apart(before, after, is_crew),
    )
    proved require kept_stops

    kept_paving =
      tx.keeps_rule("a plan makes the stops before it permanent", paving_stays(before, after))
    proved require kept_paving

    kept_paved_doors = tx.keeps_rule(
      "no plan changes a paved door's times, or lists it",
      paved_doors_are_left_alone(before, after),
    )
    proved require kept_paved_doors

    kept_requests = tx.keeps_rule(
      "anyone else can only ask, cancel and see a withdrawal, for their own household",
      is_coordinator or only_asks_or_cancels(before, after, home),
    )
    proved require kept_requests

    kept_room = tx.keeps_rule(
      "only a coordinator takes a household past 200 requests",
      is_coordinator or requests_stay_few(before, after),
    )
    proved require kept_room

    kept_as_asked =
      tx.keeps_rule("a request keeps its door and its time", requests_stay_as_asked(before, after))
    proved require kept_as_asked

    kept_promises = tx.keeps_rule(
      "a promise ends by its household's wish, or with a reason",
      promises_end_openly(before, after, home),
    )
    proved require kept_promises

    kept_withdrawals = tx.keeps_rule(
      "a withdrawal is listed until its household has heard, or it's promised again",
      withdrawals_stay_listed(before, after, home, is_coordinator),
    )
    proved require kept_withdrawals

    kept_reasons = tx.keeps_rule(
      "a reason or an answer is never changed or removed",
      reasons_stay(before, after),
    )
    proved require kept_reasons

    kept_steps = tx.keeps_rule(
      "a request's status changes by one answer that applies, or by its household canceling",
      requests_move_by_answers(before, after, home),
    )
    proved require kept_steps

    kept_every_knock = tx.keeps_rule(
      "a door whose times change is listed, with those that it was last told",
      changed_doors_are_listed(before, after),
    )
    proved require kept_every_knock

    kept_no_other_knock =
      tx.keeps_rule("no other door is listed", listed_doors_have_changed(before, after))
    proved require kept_no_other_knock

    kept_list =
      tx.keeps_rule("a door leaves the list only if it's removed", listed_doors_stay(before, after))
    proved require kept_list

    kept_ticks = tx.keeps_rule(
      "the crew record their own calls, and a household what it has seen",
      ticks_are_first_hand(before, after, home, is_crew),
    )
    proved require kept_ticks
  }

  // A promise could be broken by making it, by publishing, by moving its door or by stretching its
  // street. A start also tests these on the rows that it finds.
  fn invariants(before: State, after: State, edit checks: saved_state.Checks) {
    kept_promising =
      checks.keeps_rule("nothing is promised that's blocked", new_promises_fit(before, after))
    proved require kept_promising

    kept_publishing =
      checks.keeps_rule("no plan is published that breaks a promise", new_plans_fit(before, after))
    proved require kept_publishing

    kept_moving =
      checks.keeps_rule("no door is moved so as to break a promise", moved_doors_fit(before, after))
    proved require kept_moving

    kept_lengths = checks.keeps_rule(
      "a published street keeps its length",
      published_lengths_stay(before, after),
    )
    proved require kept_lengths

    kept_places =
      checks.keeps_rule("a request is on its door's street", requests_have_places(before, after))
    proved require kept_places

    kept_streets = checks.keeps_rule(
      "a street isn't removed, and a door stays on its street",
      streets_stay(before, after),
    )
    proved require kept_streets

    kept_doors = checks.keeps_rule("a door is on its street", doors_are_in_place(before, after))
    proved require kept_doors

    kept_codes = checks.keeps_rule(
      "a code belongs to the office",
      after.codes.all_new_values(before.codes, code => code.owner, owner => owner == office),
    )
    proved require kept_codes

    kept_plans = checks.keeps_rule(
      "a published plan fits its street, and is never taken down",
      plans_are_in_place(before, after),
    )
    proved require kept_plans

    kept_matches = checks.keeps_rule(
      "a request's reasons belong to its door, and agree with its status",
      requests_match_reasons(before, after),
    )
    proved require kept_matches

    // A start has no rows `before`, so that's when every plan and request is looked at.
    checks.guard_rule("the saved plans fit", before.published.size() > 0 or all_plans_fit(after))
    checks.guard_rule(
      "the saved promises are kept",
      before.requests.size() > 0 or all_requests_fit(after),
    )

    checks.guard_rule(
      "the saved requests match their reasons",
      before.requests.size() > 0 or all_requests_match(after),
    )

    // Those leave no other way.
    proved require if before.keeps_promises() and checks.have_passed() { after.keeps_promises() }
    proved require if before.is_laid_out() and checks.have_passed() { after.is_laid_out() }
    proved require if before.explains_requests() and checks.have_passed() {
      after.explains_requests()
    }
  }
}
