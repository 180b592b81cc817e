// The streets that are being resurfaced.
import calls
import tzdata
import server/backend { Staff, Tx, User }
import ../share/plan { Plan, first_draft }
import ../share/street { Length, StreetName }
import ./access
import ./state { State, Street }

pub data ListedStreet {
  key id: Text,
  name: Text,
  length: Length,
  door_count: Int,
  knock_count: Int,
  published: Plan?,
}

fn listed(db: State, id: Str, street: Street) -> ListedStreet {
  door_ids = db.doors.all_with_key(it => it.street, id).keys()
  ListedStreet {
    id,
    name: street.name,
    length: street.length,
    door_count: door_ids.size,
    knock_count: door_ids.count(door_id => db.knocks.get(door_id)?.outcome == :to_knock),
    published: db.published.get(id)?.plan,
  }
}

export query list(user: User, db: State) -> List<ListedStreet> {
  access.check_crew(user)
  db.streets.all().reversed().map(row => listed(db, row.key(), row.value()))
}

export query one(user: User, db: State, id: Text) -> ListedStreet {
  access.check_crew(user)
  listed(db, id, db.street(id))
}

export mutation add(
  _: Staff,
  edit db: State,
  edit tx: Tx,
  name: StreetName,
  length: Length,
  zone: Text,
) -> Text {
  if tzdata.load(zone) is none {
    fail calls.invalid("Enter a time zone such as Europe/London.", field: "zone")
  }

  (id, street) = (tx.new_id(), Street { name, length, zone })
  db.streets.insert(id, street)
  db.drafts.insert(id, first_draft(street.local_time(tx.now).day, length))
  id
}
