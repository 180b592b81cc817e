// The sheet that the foreman works from.
import fields
import extra/data_table { column }
import ../../share/clock { clock_time, length_of_time, long_day }
import ../../share/request { Status }
import ../../share/street { max_doors }
import ../../share/stretch { Stretch }
import ../../src/sheet { Run, Line }
import ./street_layout { StreetLayout }

data LineRow { number: Text, closed: Text }
LineRow is fields.Fields

view SheetScreen(id: Text) at "/streets/{id}/sheet" in StreetLayout {
  live runs = await Server.sheet.runs(id)

  if @runs.is_empty() {
    <p class="empty">"The sheet will be here once a plan has been published."</p>
  } else {
    <div class="runs">
      for one in @runs key one.work.side { <RunTable one={one}/> }
    </div>
    <footer><button on.click={Window.print()}>"Print"</button></footer>
  }
}

view RunTable(one: Run) {
  live columns = [
    column("number", "Door", sortable: false, cell_class: "door"),
    column("closed", "Closed", sortable: false, cell_class: "closed"),
    column("visits", "Access", cell_class: "wrap", has_data: false),
  ]
  live rows = one.lines.map(line => LineRow { number: line.number, closed: line.closure.hours() })
  live table =
    data_table.table(@rows, row => row.number, @columns, data_table.Query { page_size: max_doors })

  <section class="run stack">
    <hgroup>
      <h2 class="swatch {one.work.side.name}">
        "{one.work.side.title}, {long_day(one.work.pass.day)}"
      </h2>
      <p>{orders(one.work)}</p>
    </hgroup>
    <data_table.Table
      table={@table}
      label={one.work.side.title}
      empty="This side has no doors."
      cards={false}
    >
      view cell(row, field) {
        if field != "visits" {
          {@table.cell_text(row, field)}
        } else if one.lines.first_where(it => it.number == row.number) is some(line) {
          <Visits line={line}/>
        }
      }
    </data_table.Table>
  </section>
}

fn orders(work: Stretch) -> Text {
  pass = work.pass
  end = if pass.direction is :up { "low" } else { "high" }
  var text = "Start at {clock_time(pass.start)} from the {end} numbers, at {pass.pace} m an hour."
  if pass.pause > 0 {
    from = clock_time(work.arrival(pass.pause_at))
    text.add(" Pause for {length_of_time(pass.pause)} at {pass.pause_at} m, from {from}.")
  }

  "{text} Allow {length_of_time(pass.cooling)} to cool."
}

table instruction(status: Status) -> Str {
  :promised => "Keep open"
  :parking  => "Parking elsewhere"
  else      => "Asked, not promised"
}

view Visits(line: Line) {
  for index, visit in line.visits key index {
    window = visit.window
    <p class="visit" class.is-promised={visit.status is :promised}>
      "{instruction(visit.status)} "
      <span>
        if window.day == line.closure.day { "{window.hours()}" } else { "{window.day_and_hours()}" }
      </span>
    </p>
  }
}
