// The sheet that the foreman works from.
import fields
import extra/data_table { column }
import ../../share/clock { clock_time, length_of_time, long_day }
import ../../share/request { Status }
import ../../share/street { Length, Side, max_doors }
import ../../share/stretch { Stretch }
import ../../src/sheet { Run, Line }
import ../../src/streets
import ./stop_controls { StopControls }
import ./street_layout { StreetLayout }

data LineRow { number: Text, closed: Text }
LineRow is fields.Fields

view SheetScreen(id: Text) at "/streets/{id}/sheet" in StreetLayout {
  live about = await Server.streets.one(id)
  live sheet = await Server.sheet.on_street(id)

  if @sheet.runs.is_empty() {
    <p class="empty">"The sheet will be here once a plan has been published."</p>
  } else {
    <div class="row stops screen-only">
      for side in Side.all {
        <StopControls street_id={id} sheet={@sheet} side={side}/>
      }
    </div>
    <div class="runs">
      for index, one in @sheet.runs key index {
        is_held_up =
          one.work.stop is none and @sheet.standing.stops.along(one.work.side) is not none
        <RunTable one={one} is_held_up={is_held_up} length={@about.details.length}/>
      }
    </div>
    <footer><button on.click={Window.print()}>"Print"</button></footer>
  }
}

view RunTable(one: Run, is_held_up: Bool, length: Length) {
  live columns = [
    column("number", "Door", sortable: false, cell_class: "door"),
    column("closed", "Closed", sortable: false, cell_class: "closed"),
    column("visits", "Access", cell_class: "wrap", has_data: false),
  ]
  live rows = one.lines.map(line => LineRow { number: line.number, closed: line.closure.hours() })
  live table =
    data_table.table(@rows, row => row.number, @columns, data_table.Query { page_size: max_doors })
  live is_whole_side = (one.work.end() - one.work.near_end()).abs() == length

  <section class="run stack">
    <hgroup>
      <h2 class="swatch {one.work.side.name}">
        "{one.work.side.title}, {long_day(one.work.pass.day)}"
        if one.work.stop is not none { " " <span class="badge success">"Paved"</span> }
      </h2>
      <p>
        if not @is_whole_side { "From {one.work.extent()}. " }
        if is_held_up {
          "This needs a new plan, and keeps these times until it has one."
        } else {
          {orders(one.work)}
        }
      </p>
    </hgroup>
    <data_table.Table
      table={@table}
      label={one.work.side.title}
      empty={if @is_whole_side { "This side has no doors." } else { "This stretch has no doors." }}
      cards={false}
    >
      view cell(row, field) {
        if field != "visits" {
          {@table.cell_text(row, field)}
        } else if one.lines.first_where(it => it.number == row.number) is some(line) {
          <Visits line={line}/>
        }
      }
    </data_table.Table>
  </section>
}

fn orders(work: Stretch) -> Text {
  pass = work.pass
  end = if pass.direction is :up { "low" } else { "high" }
  var text = "Start at {clock_time(pass.start)} from the {end} numbers, at {pass.pace} m an hour."
  if pass.pause > 0 and (work.stop is none or work.has_pause()) {
    from = clock_time(work.arrival(pass.pause_at))
    text.add(" Pause for {length_of_time(pass.pause)} at {pass.pause_at} m, from {from}.")
  }

  "{text} Allow {length_of_time(pass.cooling)} to cool."
}

table instruction(status: Status) -> Str {
  :promised => "Keep open"
  :parking  => "Parking elsewhere"
  else      => "Asked, not promised"
}

view Visits(line: Line) {
  for index, visit in line.visits key index {
    window = visit.window
    <p class="visit" class.is-promised={visit.status is :promised}>
      "{instruction(visit.status)} "
      <span>
        if window.day == line.closure.day { "{window.hours()}" } else { "{window.day_and_hours()}" }
      </span>
    </p>
  }
}
