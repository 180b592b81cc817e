// The street that most scenes are played on.
import server/scenarios { TestClient }
import ./account { joined, signed_in }
import ./doors { ListedDoor }
import ./home
import ./streets

// Cora is its coordinator.
pub data Lane { cora: TestClient, id: Text }

pub fn mill_lane(zone: Str = "UTC") -> Lane {
  cora = signed_in("admin")
  id = cora.send(Server.streets.add("Mill Lane", 300, zone))
  cora.send(Server.doors.add(id, "1, 50\n3, 150\n5, 250\n2, 100\n4, 200"))
  Lane { cora, id }
}

pub fn Lane.door(self, number: Str) -> ListedDoor {
  all = @cora.send(Server.doors.list(@id))
  all.first_where(door => door.details.number == number) else panic("no such door")
}

pub fn Lane.resident(self, name: Str, number: Str) -> TestClient {
  resident = joined(name)
  resident.send(Server.home.open(@door(number).code))
  resident
}
