// A coordinator's list of the doors along a street.
import calls { Edit, Seen }
import unicode
import server/backend { Staff, Tx }
import ../share/street { DoorDetails }
import ./state { Door, State }
import ./survey

const max_doors = 400

pub data ListedDoor { key id: Text, details: DoorDetails }

fn listed(id: Str, door: Door) -> ListedDoor { ListedDoor { id, details: details_of(door) } }

fn details_of(door: Door) -> DoorDetails { DoorDetails { number: door.number, spot: door.spot } }

export query list(_: Staff, db: State, street_id: Text) -> List<ListedDoor> {
  db.doors_along(street_id).map(((id, door)) => listed(id, door))
}

export mutation add(_: Staff, edit db: State, edit tx: Tx, street_id: Text, lines: Text) {
  for details in survey.read_doors(lines) { _ = add_door(edit db, edit tx, street_id, details) }
}

pub fn add_door(edit db: State, edit tx: Tx, street_id: Str, details: DoorDetails) -> Text {
  if db.doors.count_by(it => it.street, street_id) >= max_doors {
    fail calls.invalid("A street can have up to {max_doors} doors.")
  }

  (id, door) = (tx.new_id(), Door { street_id, number: details.number, spot: details.spot })
  check_fits(db, id, door)
  db.doors.insert(id, door)
  id
}

fn check_fits(db: State, id: Str, door: Door) {
  length = db.street(door.street_id).length
  if door.spot.metres > length {
    fail calls.invalid("Door {door.number} is beyond the street's end, which is at {length} m.")
  }

  name = unicode.name_key(door.number)
  for row in db.doors.all_with_key(it => it.street, door.street_id) {
    if row.key() != id and unicode.name_key(row.value().number) == name {
      fail calls.invalid("This street already has a door {door.number}.")
    }
  }
}

export mutation correct(
  _: Staff,
  edit db: State,
  id: Text,
  change: Edit<DoorDetails>,
) -> DoorDetails {
  saved = db.door(id)
  details = change.over(details_of(saved))
  door = Door { ..saved, number: details.number, spot: details.spot }
  check_fits(db, id, door)
  db.doors.put(id, door)
  details
}

export mutation remove(_: Staff, edit db: State, seen: Seen<ListedDoor>) {
  id = seen.value.id
  door = db.doors.get(id) else return
  seen.check_unchanged(listed(id, door))
  db.doors.remove(id)
}
