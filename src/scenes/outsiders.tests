// What people who mustn't learn a secret try, in the scenes that two_worlds plays twice.
import calls { Seen }
import server/scenarios { TestClient }
import ../doors
import ../home
import ../knocks
import ../requests
import ./households { carer_visit, daily_until }
import ./lane { Lane }

// two_worlds can't make up the arguments of these, so each outsider tries them in the scene.
pub fn try_writes(lane: Lane, outsiders: [TestClient]) {
  for outsider in outsiders {
    for listed in lane.cora.send(Server.knocks.list(lane.id))[..2] {
      (door_id, seen) = (listed.news.door_id, Seen.of(listed.news))
      _ = outsider.post_call(Server.knocks.acknowledge(seen))
      _ = outsider.post_call(Server.knocks.record(seen, :told))
      _ = outsider.post_call(Server.requests.ask(door_id, carer_visit(5, "09:00", "10:00")))
      _ = outsider.post_call(
        Server.requests.ask_daily(door_id, carer_visit(4, "09:00", "10:00"), daily_until(6))
      )
    }

    door = lane.door("3")
    _ = outsider.post_call(Server.doors.change_code(Seen.of(door)))
    _ = outsider.post_call(Server.doors.new_occupants(Seen.of(door)))
    _ = outsider.post_call(Server.home.open(door.code))
    _ = outsider.post_call(lane.stopping(:even, :metres(250)))
    _ = outsider.post_call(lane.undoing(:even))
  }
}
