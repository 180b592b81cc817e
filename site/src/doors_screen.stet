// Where a coordinator lists a street's doors.
import calls
import fields
import icons { Icon }
import extra/data_table { DataTable, column }
import widgets/dialog
import widgets/menus
import ../../src/doors { ListedDoor }
import ./door_forms { AddDoors, CorrectDoor }
import ./street_layout { StreetLayout }

data DoorRow { id: Text, number: Text, side: Text, metres: Int, code: Text, people: Text }
DoorRow is fields.Fields

fn row_for(door: ListedDoor) -> DoorRow {
  spot = door.details.spot
  DoorRow {
    id: door.id,
    number: door.details.number,
    side: spot.side.title,
    metres: spot.metres,
    code: door.code,
    people: door.people.join(", "),
  }
}

view DoorsScreen(id: Text) at "/streets/{id}/doors" in StreetLayout {
  live listed = await Server.doors.list(id)
  live columns = [
    column("number", "Door", cell_class: "door"),
    column("side", "Side"),
    column("metres", "Metres along", cell_class: "metres"),
    column("code", "Code", sortable: false, cell_class: "code"),
    column("people", "Signed up"),
    data_table.actions_column("Change"),
  ]
  live table = data_table.table(@listed.map(row_for), row => row.id, @columns)
  var is_adding = false
  var correcting: Text? = none

  <DataTable table={@table} label="Doors" empty="Add this street's doors to begin.">
    view buttons() {
      <button class="primary" on.click={@is_adding = true}>"Add doors"</button>
    }
    view cell(row, field) {
      if field != "actions" {
        {@table.cell_text(row, field)}
      } else if @listed.first_where(it => it.id == row.id) is some(door) {
        <DoorMenu door={door} on.correct={@correcting = door.id}/>
      }
    }
  </DataTable>
  if @is_adding { <AddDoors street_id={id} on.close={@is_adding = false}/> }
  if @listed.first_where(it => it.id == @correcting) is some(door) {
    <CorrectDoor door={door} on.close={@correcting = none}/>
  }
}

view DoorMenu(door: ListedDoor, on.correct) {
  live decision = calls.deciding_on(door)
  live number = door.details.number

  action change_code() {
    skip if running

    detail = "Everyone who used the old one will be shut out until they enter the new one. The door's requests stay readable to whoever does, so if people have moved, use New occupants."
    if await dialog.confirm("Change door {@number}'s code?", detail: detail, accept: "Change it") {
      await Server.doors.change_code(@decision.seen)
    }
  }

  action hand_over() {
    skip if running

    detail = "It will get a new code, and everyone who used the old one will be shut out. Only coordinators will be able to read its requests so far. This can't be undone."
    if await dialog.confirm(
      "New occupants at door {@number}?",
      detail: detail,
      accept: "Hand it over",
      is_destructive: true,
    ) {
      await Server.doors.new_occupants(@decision.seen)
    }
  }

  action remove() {
    skip if running

    if await dialog.confirm("Remove door {@number}?", accept: "Remove it", is_destructive: true) {
      await Server.doors.remove(@decision.seen)
    }
  }

  <menus.Menu aria-label="Change door {@number}" class="ghost icon small">
    view label() { <Icon name={icons.ellipsis}/> }
    <menus.MenuItem on.click={on.correct()}>"Correct"</menus.MenuItem>
    <menus.MenuItem on.click={change_code()}>"Change its code"</menus.MenuItem>
    <menus.MenuItem on.click={hand_over()}>"New occupants"</menus.MenuItem>
    <menus.MenuItem on.click={remove()}>"Remove"</menus.MenuItem>
  </menus.Menu>
}
