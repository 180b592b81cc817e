// A second street for scenes, whose work is in the week after they start.
import ../../share/clock { minute_of }
import ../../share/fixtures { at, friday_12, march, monday_8 }
import ../../share/plan { Pass, Plan }
import ./lane { Lane, new_lane }

pub fn unplanned_elm_road() -> Lane { new_lane("Elm Road", 600, "5, 120\n7, 240\n8, 240") }

// On Monday 8, door 5 is closed from 09:00 to 11:30, and door 7 from 10:00 to 12:30.
pub fn elm_road() -> Lane {
  lane = unplanned_elm_road()
  lane.publish(odd_side_from(monday_8, "08:00"))
  lane
}

pub fn odd_side_from(day: Int, start: Str) -> Plan {
  Plan {
    odd: Pass { day: march(day), start: minute_of(at(start)), pace: 120 },
    even: Pass { day: march(friday_12), start: 8 * 60, pace: 120 },
  }
}
