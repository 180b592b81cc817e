// The street that most scenes are played on. It starts with no plan.
import ../../share/fixtures { march, wednesday }
import ../../share/plan { Plan }
import ../account { signed_in }
import ../doors
import ../streets
import ./lane { Lane }

pub fn mill_lane(zone: Str = "UTC") -> Lane {
  cora = signed_in("admin")
  id = cora.send(Server.streets.add("Mill Lane", 300, zone))
  cora.send(Server.doors.add(id, "1, 50\n3, 150\n5, 250\n2, 100\n4, 200"))
  Lane { cora, id }
}

pub fn odd_side_on(day: Int) -> Plan {
  var moved = wednesday()
  moved.odd.day = march(day)
  moved
}
