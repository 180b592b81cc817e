// What a household sees and asks for in a scene. A day is given by its number in March.
import calls { Seen }
import server/scenarios { TestClient }
import ../../share/fixtures { at, march }
import ../../share/request { Ask, Daily, Status }
import ../home { Home }
import ../requests { FullRequest }

pub fn home_of(resident: TestClient) -> Home {
  resident.send(Server.home.mine()) else panic("they have no door")
}

pub fn carer_visit(day: Int, from: Str, until: Str) -> Ask {
  Ask { day: march(day), from: at(from), until: at(until), purpose: :carer, details: "Insulin" }
}

pub fn ask_for(resident: TestClient, day: Int, from: Str, until: Str) -> FullRequest {
  id = resident.send(Server.requests.ask(home_of(resident).door_id, carer_visit(day, from, until)))
  resident.send(Server.requests.mine()).first_where(it => it.id == id) else panic("it isn't listed")
}

pub fn daily_until(day: Int, is_weekdays_only: Bool = false) -> Daily {
  Daily { last_day: march(day), is_weekdays_only }
}

pub fn days_with(status: Status, resident: TestClient) -> List<Int> {
  all = resident.send(Server.requests.mine())
  all.filter(it => it.status == status).map(it => Int(it.window.day.day))
}

// A household's earliest request on that day.
pub fn request_on(day: Int, resident: TestClient) -> FullRequest {
  all = resident.send(Server.requests.mine())
  all.first_where(it => it.window.day == march(day)) else panic("they haven't asked for that day")
}

pub fn cancel_day(day: Int, resident: TestClient) {
  resident.send(Server.requests.cancel(Seen.of(request_on(day, resident))))
}
