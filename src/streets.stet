// The streets that are being resurfaced.
import calls { Edit }
import tzdata
import server/backend { Staff, Tx, User }
import ../share/plan { first_draft }
import ../share/schedule { Schedule }
import ../share/street { Length, StreetName }
import ./access
import ./state { State, Street }

pub data StreetDetails { name: StreetName, length: Length, zone: Text, is_finished: Bool }

pub data ListedStreet {
  key id: Text,
  details: StreetDetails,
  door_count: Int,
  waiting_count: Int,
  knock_count: Int,
  published: Schedule?,
}

fn details_of(street: Street) -> StreetDetails {
  Street { name, length, zone, is_finished } = street
  StreetDetails { name, length, zone, is_finished }
}

fn listed(db: State, id: Str, street: Street) -> ListedStreet {
  door_ids = db.doors.all_with_key(it => it.street, id).keys()
  ListedStreet {
    id,
    details: details_of(street),
    door_count: door_ids.size,
    waiting_count: db.requests_on(id).count(it => it.status is :waiting),
    knock_count: door_ids.count(door_id => db.knocks.get(door_id)?.outcome == :to_knock),
    published: db.published.get(id).map(it => it.schedule(street.length)),
  }
}

export query list(user: User, db: State) -> List<ListedStreet> {
  access.check_crew(user)
  db.streets.all().reversed().map(row => listed(db, row.key(), row.value()))
}

export query one(user: User, db: State, id: Text) -> ListedStreet {
  access.check_crew(user)
  listed(db, id, db.street(id))
}

export mutation add(
  _: Staff,
  edit db: State,
  edit tx: Tx,
  name: StreetName,
  length: Length,
  zone: Text,
) -> Text {
  check_zone(zone)
  (id, street) = (tx.new_id(), Street { name, length, zone })
  db.streets.insert(id, street)
  db.drafts.insert(id, first_draft(street.local_time(tx.now).day, length))
  id
}

export mutation update(
  _: Staff,
  edit db: State,
  id: Text,
  change: Edit<StreetDetails>,
) -> StreetDetails {
  saved = db.street(id)
  details = change.over(details_of(saved))
  StreetDetails { name, length, zone, is_finished } = details
  check_zone(zone)
  if length != saved.length { check_new_length(db, id, length) }
  db.streets.put(id, Street { name, length, zone, is_finished })
  details
}

fn check_zone(zone: Str) {
  if tzdata.load(zone) is none {
    fail calls.invalid("Enter a time zone such as Europe/London.", field: "zone")
  }
}

fn check_new_length(db: State, id: Str, length: Length) {
  if db.published.has(id) {
    fail calls.invalid("The published times depend on this, so it can't change.", field: "length")
  }

  if db.doors_along(id).any(((_, door)) => door.spot.metres > length) {
    fail calls.invalid("Some of its doors are further along than that.", field: "length")
  }
}
