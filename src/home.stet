// A resident's own address.
import calls
import server/backend { User }
import ../share/street { address }
import ./access
import ./door_codes
import ./state { State }

pub data Home { door_id: Text, address: Text }

// This is none until they've entered their door's code.
export query mine(user: User, db: State) -> Home? {
  door_id = try access.home(db, user)
  door = db.door(door_id)
  Home { door_id, address: address(door.number, db.street(door.street_id).name) }
}

export mutation open(user: User, edit db: State, code: Text) {
  access.check_resident(user)
  (door_id, _) = db.codes.find(it => it.lookup, door_codes.lookup_key(code))
    else fail calls.invalid(
      "That code doesn't match a door. Check it against your letter.",
      field: "code",
    )

  db.homes.put(user.id, door_id)
}

export mutation leave(user: User, edit db: State) { db.homes.remove(user.id) }
