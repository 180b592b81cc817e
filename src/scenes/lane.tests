// Any street in a scene, and what its coordinator does there.
import calls { Edit, ExportCall, Seen }
import test_tabs { BrowserTab }
import server/scenarios { TestClient }
import ../../share/plan { Plan }
import ../../share/request { Answer }
import ../../share/stopping { Reach, Standing }
import ../../share/street { DoorDetails, Length, Metres, Side }
import ../account { joined, signed_in }
import ../doors { ListedDoor }
import ../home
import ../knocks
import ../plans { Board, Proposal }
import ../promises
import ../requests { FullRequest }
import ../stops
import ../streets

// Cora is its coordinator.
pub data Lane { cora: TestClient, id: Text }

// `doors` is what she'd type under Add doors.
pub fn new_lane(name: Str, length: Length, doors: Str, zone: Str = "UTC") -> Lane {
  cora = signed_in("admin")
  id = cora.send(Server.streets.add(name, length, zone))
  cora.send(Server.doors.add(id, doors))
  Lane { cora, id }
}

pub fn Lane.door(self, number: Str) -> ListedDoor {
  all = @cora.send(Server.doors.list(@id))
  all.first_where(door => door.details.number == number) else panic("no such door")
}

pub fn Lane.resident(self, name: Str, number: Str) -> TestClient {
  resident = joined(name)
  resident.send(Server.home.open(@door(number).code))
  resident
}

pub fn Lane.move_door(self, number: Str, metres: Metres) {
  @correct_door(number, details => { details.spot.metres = metres })
}

pub fn Lane.rename_door(self, number: Str, new_number: Str) {
  @correct_door(number, details => { details.number = new_number })
}

fn Lane.correct_door(self, number: Str, change: fn(edit DoorDetails)) {
  door = @door(number)
  var corrected = copy door.details
  change(edit corrected)
  _ = @cora.send(Server.doors.correct(door.id, Edit.of(door.details, corrected)))
}

pub fn Lane.hand_over(self, number: Str) {
  @cora.send(Server.doors.new_occupants(Seen.of(@door(number))))
}

pub fn Lane.open_planner(self) -> BrowserTab { @cora.open_tab("/streets/{@id}/plan") }
pub fn Lane.board(self) -> Board { @cora.send(Server.plans.board(@id)) }

pub fn Lane.save_draft(self, draft: Plan) {
  _ = @cora.send(Server.plans.save_draft(@id, Edit.of(@board().draft, draft)))
}

// The call that publishes the draft as it is now.
pub fn Lane.publishing(self) -> ExportCall<()> {
  board = @board()
  proposal = Proposal { draft: board.draft, replaces: board.published?.number, stops: board.stops }
  Server.plans.publish(@id, Seen.of(proposal), "")
}

pub fn Lane.publish(self, draft: Plan) {
  @save_draft(draft)
  @cora.send(@publishing())
}

fn Lane.standing(self) -> Seen<Standing> {
  board = @board()
  Seen.of(Standing { edition: board.published?.number, stops: board.stops })
}

// The calls that record and undo a stop, from a screen that's up to date now.
pub fn Lane.stopping(self, side: Side, reach: Reach) -> ExportCall<()> {
  Server.stops.record(@id, @standing(), side, reach)
}

pub fn Lane.undoing(self, side: Side) -> ExportCall<()> {
  Server.stops.undo(@id, @standing(), side)
}

pub fn Lane.request(self, id: Str) -> FullRequest {
  all = @cora.send(Server.requests.on_street(@id))
  all.first_where(it => it.id == id) else panic("no such request")
}

pub fn Lane.answer(self, id: Str, answer: Answer, text: Str = "") {
  @cora.send(Server.promises.answer(Seen.of(@request(id)), answer, text))
}

pub fn to_knock(lane: Lane) -> List<Text> {
  all = lane.cora.send(Server.knocks.list(lane.id))
  all.filter(it => it.news.outcome is :to_knock).map(it => Text(it.door.number))
}
