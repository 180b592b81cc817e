// A street for scenes about stops, whose odd side is being paved as they start.
import calls { ExportCall }
import server/scenarios { TestClient, wait }
import ../../share/clock { Span, minute_of }
import ../../share/fixtures { at, march, monday_1, thursday_4, tuesday_2, wednesday_3 }
import ../../share/plan { Direction, Pass, Plan }
import ../../share/stopping { Reach }
import ../people { invited }
import ../requests
import ./households { carer_visit, daily_until, home_of }
import ./lane { Lane, new_lane }

pub const numbers: [Str] = ["5", "7", "9", "11", "8"]

// Fred is the foreman. The households are in the order of `numbers`.
pub data Storm { lane: Lane, fred: TestClient, homes: List<TestClient> }

pub fn pass_from(day: Int, start: Str, direction: Direction = :up) -> Pass {
  Pass { day: march(day), start: minute_of(at(start)), direction, pace: 120 }
}

// It's Monday 1 at 10:15. The odd doors close at 09:00, 10:00, 11:00 and 12:00, for 2 h 30 min.
pub fn storm_street(even: Pass = pass_from(wednesday_3, "08:00")) -> Storm {
  lane = new_lane("Storm Street", 600, "5, 120\n7, 240\n9, 360\n11, 480\n8, 240")
  homes = numbers.map(number => lane.resident("door{number}", number))
  (fred, _) = invited("fred", :foreman)
  lane.publish(Plan { odd: pass_from(monday_1, "08:00"), even })
  wait_until(monday_1, "10:15")
  Storm { lane, fred, homes }
}

pub fn wait_until(day: Int, time: Str) {
  wait(march(day).start_of_day() + 1m * minute_of(at(time)) - Clock.now())
}

// The draft that a Rain day from Monday to Tuesday gives.
pub fn a_day_later() -> Plan {
  Plan { odd: pass_from(tuesday_2, "08:00"), even: pass_from(thursday_4, "08:00") }
}

pub fn Storm.home(self, number: Str) -> TestClient {
  @homes[numbers.find(number) else panic("no such door")]
}

pub fn Storm.stop(self, reach: Reach) { @fred.send(@lane.stopping(:odd, reach)) }

// What each household is told.
pub fn Storm.closures(self) -> List<Span> { @homes.filter_map(it => home_of(it).closure) }

// The call that asks for 09:30–10:00 on these days of March.
pub fn mornings(
  storm: Storm,
  number: Str,
  first: Int,
  last: Int,
  is_weekdays_only: Bool = false,
) -> ExportCall<Int> {
  (wanted, daily) = (carer_visit(first, "09:30", "10:00"), daily_until(last, is_weekdays_only))
  Server.requests.ask_daily(storm.lane.door(number).id, wanted, daily)
}
