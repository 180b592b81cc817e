// The streets that are being resurfaced.
import calls
import tzdata
import server/backend { Staff, Tx, User }
import ../share/street { Length, StreetName }
import ./access
import ./state { State, Street }

pub data ListedStreet { key id: Text, name: Text, length: Length, door_count: Int }

fn listed(db: State, id: Str, street: Street) -> ListedStreet {
  ListedStreet {
    id,
    name: street.name,
    length: street.length,
    door_count: db.doors.count_by(it => it.street, id),
  }
}

export query list(user: User, db: State) -> List<ListedStreet> {
  access.check_crew(user)
  db.streets.all().reversed().map(row => listed(db, row.key(), row.value()))
}

export query one(user: User, db: State, id: Text) -> ListedStreet {
  access.check_crew(user)
  listed(db, id, db.street(id))
}

export mutation add(
  _: Staff,
  edit db: State,
  edit tx: Tx,
  name: StreetName,
  length: Length,
  zone: Text,
) -> Text {
  if tzdata.load(zone) is none {
    fail calls.invalid("Enter a time zone such as Europe/London.", field: "zone")
  }

  id = tx.new_id()
  db.streets.insert(id, Street { name, length, zone })
  id
}
