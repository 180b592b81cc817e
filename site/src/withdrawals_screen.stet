// The households that a coordinator has to tell of a withdrawn promise.
import calls
import ../../src/withdrawals { ListedWithdrawal }
import ./request_parts { earlier_occupants }
import ./street_layout { StreetLayout }

view WithdrawalsScreen(id: Text) at "/streets/{id}/tell" in StreetLayout {
  live listed = await Server.withdrawals.list(id)
  live left = @listed.count(it => not it.is_told)

  <header class="knocks">
    <hgroup>
      <h2>
        if @left == 0 { "No households to tell" } else { "Households to tell: {@left} left" }
      </h2>
      <p>
        "A withdrawn promise is listed until you've told them, they've seen it or canceled, or you promise it again."
      </p>
    </hgroup>
  </header>
  <ul class="ruled knocks">
    for call in @listed key call.withdrawal.request_id { <WithdrawalRow call={call}/> }
  </ul>
}

// A row that's ticked off keeps its place, so a second click can't land on the next household.
view WithdrawalRow(call: ListedWithdrawal) {
  live decision = calls.deciding_on(call)
  live verb = if call.is_told { "Undo" } else { "Told" }

  <li class="knock" class.done={call.is_told}>
    <h3>{call.door_number}</h3>
    <div>
      <p><strong>{call.window.day_and_hours()}</strong></p>
      <p>
        if call.has_moved_out { <span class="badge">{earlier_occupants}</span>" " }
        {call.withdrawal.reason}
      </p>
    </div>
    <div class="row end">
      if call.is_told { <span class="eyebrow">"Told"</span> }
      <button
        class.ghost={call.is_told}
        aria-label="{@verb} door {call.door_number}, {call.window.day_and_hours()}"
        on.click={await Server.withdrawals.record(@decision.seen, not call.is_told)}
      >
        {@verb}
      </button>
    </div>
  </li>
}
