// What a coordinator chooses for each side of a street.
import json { Json }
import time { Date }
import ./street { Length, Metres, Side }

pub const earliest_start = 5 * 60
pub const latest_start = 18 * 60

pub type Start = Int where earliest_start <= it <= latest_start, "Start between 05:00 and 18:00."
pub type Pace = Int where 40 <= it <= 400, "Choose from 40 to 400 metres an hour."
pub type PauseLength = Int where 0 <= it <= 240, "Pause for up to four hours."
pub type Cooling = Int where 30 <= it <= 360, "Allow from half an hour to six hours for cooling."

// Going `up` is from the low numbers to the high ones.
pub type Direction = up | down

// The crew's one trip along a side. A driveway that's exactly at `pause_at` is paved before the
// pause. All the times are in minutes.
pub data Pass {
  day: Date,
  start: Start,
  direction: Direction = :up,
  pace: Pace = 100,
  pause_at: Metres = 0,
  pause: PauseLength = 0,
  cooling: Cooling = 120,
}

pub data Plan { odd: Pass, even: Pass }
pub Plan is Json

pub fn Plan.pass(self, side: Side) -> Pass {
  match side {
    :odd => @odd
    :even => @even
  }
}

// Something to start from, with a side on each of the first two days of next week.
pub fn first_draft(today: Date, length: Length) -> Plan {
  monday = today.monday().plus_days(7) else today
  odd = Pass {
    day: monday,
    start: 8 * 60,
    pace: (length / 60 * 10).clamp(100, 400),
    pause_at: length / 10 * 5,
  }

  Plan { odd, even: Pass { ..odd, day: monday.plus_days(1) else monday } }
}
