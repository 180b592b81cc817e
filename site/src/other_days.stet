// A door's other days at the same hours, which a coordinator can promise along with a request.
import time { Date }
import widgets/toasts
import ../../share/clock { LocalTime, short_day }
import ../../share/schedule { Schedule }
import ../../src/promises { PromisedDays }
import ../../src/requests { FullRequest }
import ./outlook { fit }
import ./request_parts { Reason }

pub fn among(all: [FullRequest], asked: FullRequest, now: LocalTime) -> List<FullRequest> {
  all.filter(it => {
    it.door == asked.door
      and it.has_moved_out == asked.has_moved_out
      and asked.window.recurs_as(it.window)
      and it.status is :waiting
      and not it.window.is_over(now)
  })
}

pub view OtherDays(
  asked: FullRequest,
  others: [FullRequest],
  trial: Schedule,
  published: Schedule?,
  edit is_chosen: Bool,
) {
  <div class="other-days">
    <p class="muted">"Also waiting for {asked.window.hours()}"</p>
    <ul>
      for other in others {
        <li>
          {short_day(other.window.day)}
          if published is some(schedule) and fit(other, schedule) is not :clear {
            <span class="blocked">" · Blocked as published, so it can't be promised"</span>
          } else if fit(other, trial) is not :clear {
            <span class="blocked">" · Blocked in this draft"</span>
          }
          if other.purpose != asked.purpose or other.details != asked.details {
            <Reason asked={other}/>
          }
        </li>
      }
    </ul>
    <label>
      <input type="checkbox" checked={edit @is_chosen}/>
      "Promise the other days too"
    </label>
  </div>
}

pub fn announce(days: PromisedDays) {
  toasts.show("Promised {in_words(days.promised)}.", kind: :success, duration: 15s)
  if days.left.is_empty() { return }
  toasts.show(
    "Not promised: {in_words(days.left)}. The driveway is closed then, or the time has passed.",
    kind: :warning,
    duration: 0s,  // It stays until she dismisses it.
  )
}

fn in_words(days: [Date]) -> Text { Set.of(days).into_list().sorted().map(short_day).join(", ") }
