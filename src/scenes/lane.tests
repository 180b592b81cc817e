// Any street in a scene, and what its coordinator does there.
import calls { Edit, ExportCall, Seen }
import test_tabs { BrowserTab }
import server/scenarios { TestClient }
import ../../share/plan { Plan }
import ../../share/request { Answer }
import ../../share/stopping { Reach, Standing }
import ../../share/street { Side }
import ../account { joined }
import ../doors { ListedDoor }
import ../home
import ../knocks
import ../plans { Board, Proposal }
import ../promises
import ../requests { FullRequest }
import ../stops

// Cora is its coordinator.
pub data Lane { cora: TestClient, id: Text }

pub fn Lane.door(self, number: Str) -> ListedDoor {
  all = @cora.send(Server.doors.list(@id))
  all.first_where(door => door.details.number == number) else panic("no such door")
}

pub fn Lane.resident(self, name: Str, number: Str) -> TestClient {
  resident = joined(name)
  resident.send(Server.home.open(@door(number).code))
  resident
}

pub fn Lane.hand_over(self, number: Str) {
  @cora.send(Server.doors.new_occupants(Seen.of(@door(number))))
}

pub fn Lane.open_planner(self) -> BrowserTab { @cora.open_tab("/streets/{@id}/plan") }
pub fn Lane.board(self) -> Board { @cora.send(Server.plans.board(@id)) }

pub fn Lane.save_draft(self, draft: Plan) {
  _ = @cora.send(Server.plans.save_draft(@id, Edit.of(@board().draft, draft)))
}

// The call that publishes the draft as it is now.
pub fn Lane.publishing(self) -> ExportCall<()> {
  board = @board()
  proposal = Proposal { draft: board.draft, replaces: board.published?.number, stops: board.stops }
  Server.plans.publish(@id, Seen.of(proposal), "")
}

pub fn Lane.publish(self, draft: Plan) {
  @save_draft(draft)
  @cora.send(@publishing())
}

fn Lane.standing(self) -> Seen<Standing> {
  board = @board()
  Seen.of(Standing { edition: board.published?.number, stops: board.stops })
}

// The calls that record and undo a stop, from a screen that's up to date now.
pub fn Lane.stopping(self, side: Side, reach: Reach) -> ExportCall<()> {
  Server.stops.record(@id, @standing(), side, reach)
}

pub fn Lane.undoing(self, side: Side) -> ExportCall<()> {
  Server.stops.undo(@id, @standing(), side)
}

pub fn Lane.request(self, id: Str) -> FullRequest {
  all = @cora.send(Server.requests.on_street(@id))
  all.first_where(it => it.id == id) else panic("no such request")
}

pub fn Lane.answer(self, id: Str, answer: Answer, text: Str = "") {
  @cora.send(Server.promises.answer(Seen.of(@request(id)), answer, text))
}

pub fn to_knock(lane: Lane) -> List<Text> {
  all = lane.cora.send(Server.knocks.list(lane.id))
  all.filter(it => it.news.outcome is :to_knock).map(it => Text(it.door.number))
}
