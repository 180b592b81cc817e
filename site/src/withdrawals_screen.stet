// The households that a coordinator has to tell of a withdrawn promise.
import calls
import ../../src/withdrawals { ListedWithdrawal }
import ./request_parts { earlier_occupants }
import ./street_layout { StreetLayout }

view WithdrawalsScreen(id: Text) at "/streets/{id}/tell" in StreetLayout {
  live listed = await Server.withdrawals.list(id)
  live left = @listed.count(it => not it.is_told)

  <header class="checklist">
    <hgroup>
      <h2>
        if @left == 0 { "No households to tell" } else { "Households to tell: {@left} left" }
      </h2>
      <p>
        "A withdrawn promise is listed until you've told them, they've seen it or canceled, or you promise it again."
      </p>
    </hgroup>
  </header>
  <ul class="ruled checklist">
    for entry in @listed key entry.withdrawal.request_id { <WithdrawalRow entry={entry}/> }
  </ul>
}

// A row that's ticked off keeps its place, so a second click can't land on the next household.
view WithdrawalRow(entry: ListedWithdrawal) {
  live decision = calls.deciding_on(entry)
  live verb = if entry.is_told { "Undo" } else { "Told" }

  <li class.done={entry.is_told}>
    <h3>{entry.door_number}</h3>
    <div>
      <p><strong>{entry.window.day_and_hours()}</strong></p>
      <p>
        if entry.has_moved_out { <span class="badge">{earlier_occupants}</span>" " }
        {entry.withdrawal.reason}
      </p>
    </div>
    <div class="row end">
      if entry.is_told { <span class="eyebrow">"Told"</span> }
      <button
        class.ghost={entry.is_told}
        aria-label="{@verb} door {entry.door_number}, {entry.window.day_and_hours()}"
        on.click={await Server.withdrawals.record(@decision.seen, not entry.is_told)}
      >
        {@verb}
      </button>
    </div>
  </li>
}
