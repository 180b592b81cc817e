// A street's requests, with how each fares under the plan that's being tried.
import fields
import extra/data_table { DataTable, column }
import ../../share/clock { short_day }
import ../../share/schedule { Schedule }
import ../../src/requests { FullRequest }
import ./outlook
import ./request_parts { Reason, StatusWord, earlier_occupants }

// What the table searches, sorts and filters by. Each text has the words that its cell shows.
// `when` is only for sorting, since the table would write it in the browser's time zone.
data RequestRow {
  id: Text,
  door: Text,
  when: Moment,
  day: Text,
  hours: Text,
  why: Text,
  fit: Text,
  status: Text,
}

RequestRow is fields.Fields

fn row_for(asked: FullRequest, trial: Schedule) -> RequestRow {
  whose = if asked.has_moved_out { " {earlier_occupants}" } else { "" }
  RequestRow {
    id: asked.id,
    door: asked.door.number,
    when: asked.window.day.start_of_day() + 1m * asked.window.from,
    day: short_day(asked.window.day),
    hours: asked.window.hours(),
    why: "{asked.purpose.title}. {asked.details}{whose}",
    fit: if asked.status is :canceled { "–" } else { outlook.fit(asked, trial).title },
    status: asked.status.title,
  }
}

pub view RequestTable(all: [FullRequest], trial: Schedule, on.open: Text) {
  live columns = [
    column("door", "Door", cell_class: "door"),
    column("when", "When", searchable: false, also_shows: ["day", "hours"]),
    column("why", "Why", cell_class: "wrap"),
    column("fit", "In this draft", filter: true, cell_class: "fit"),
    column("status", "Answer", filter: true),
    data_table.actions_column("Open", width: 96),
  ]
  live rows = all.map(asked => row_for(asked, trial))
  live table = data_table.table(@rows, row => row.id, @columns)

  <DataTable table={@table} label="Requests" empty="Nobody has asked for access yet.">
    view cell(row, field) {
      asked = all.first_where(it => it.id == row.id) else return
      match field {
        "when" => <span><span class="muted">{row.day}</span>" {row.hours}"</span>
        "why" => <Reason asked={asked}/>
        "fit" => <span class={outlook.fit(asked, trial).name}>{row.fit}</span>
        "status" => <StatusWord status={asked.status}/>
        "actions" => <OpenButton asked={asked} on.open={on.open(asked.id)}/>
        else => "{row.door}"
      }
    }
  </DataTable>
}

view OpenButton(asked: FullRequest, on.open) {
  verb = if asked.status is :waiting | :withdrawn { "Answer" } else { "Open" }

  <button
    class="small"
    class.ghost={verb == "Open"}
    aria-label="{verb} door {asked.door.number}, {asked.window.day_and_hours()}"
    on.click={on.open()}
  >
    {verb}
  </button>
}
