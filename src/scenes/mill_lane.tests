// The street that most scenes are played on. It starts with no plan.
import ../../share/fixtures { march, wednesday_plan }
import ../../share/plan { Plan }
import ./lane { Lane, new_lane }

pub fn mill_lane(zone: Str = "UTC") -> Lane {
  new_lane("Mill Lane", 300, "1, 50\n3, 150\n5, 250\n2, 100\n4, 200", zone: zone)
}

// Wednesday's plan, with just the odd side moved to this day.
pub fn odd_side_on(day: Int) -> Plan {
  var moved = wednesday_plan()
  moved.odd.day = march(day)
  moved
}
