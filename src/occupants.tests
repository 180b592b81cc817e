// What happens to a door's requests when new people move in.
import calls { Seen }
import server/scenarios
import ../share/clock { span }
import ./elm_road { elm_road, monday }
import ./home
import ./main { play }
import ./mill_lane { ask_for, home_of }
import ./requests

with scenarios

test "new occupants can't read or cancel the old household's requests" {
  play(() => {
    lane = elm_road()
    (ann, old_code) = (lane.resident("ann", "5"), lane.door("5").code)
    id = ask_for(ann, monday, "14:00", "15:00").id
    lane.answer(id, :close, "You're moving out.")
    hers = lane.request(id)
    lane.hand_over("5")
    expect ann.send(Server.home.mine()) is none
    expect ann.send(Server.home.open(old_code)) fails e and e.kind is :invalid

    bo = lane.resident("bo", "5")
    expect home_of(bo).closure == span(monday, "09:00", "11:30")
    for resident in [ann, bo] {
      expect resident.send(Server.requests.mine()).is_empty()
      for seen in [hers, lane.request(id)] {
        expect resident.send(Server.requests.cancel(Seen.of(seen))) fails e and e.kind is :not_found
      }
    }
  })
}
