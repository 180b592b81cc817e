// The real server against a plain model of NOTES.md. The model says which calls are accepted, so
// this would notice a server that kept its rules by refusing too much.
import calls { CallError, ExportCall, Seen }
import server/scenarios { TestClient, kill, start }
import ../share/clock { Span, clock_time }
import ../share/fixtures { march }
import ../share/knock { Outcome }
import ../share/plan { Direction, Pace, Pass, Plan }
import ../share/request { Answer, Status }
import ../share/street { Metres, Side }
import ./home
import ./knocks
import ./main { play }
import ./requests
import ./scenes/households { ask_for, home_of }
import ./scenes/lane { Lane }
import ./scenes/mill_lane { mill_lane }
import ./sheet
import ./withdrawals { ListedWithdrawal }

with scenarios

// These are narrow, so that requests and closures often meet, and every plan can be carried out.
type Hour = Int where 7 <= it <= 12
type Place = Metres where it <= 300

// There's one household on each side. An answer or a cancellation is for its latest request.
type Action =
  | ask(hour: Hour)
  | ask_and_promise(hour: Hour)
  | promise_and_withdraw
  | answer(given: Answer)
  | cancel
  | publish(hour: Hour, direction: Direction, pace: Pace, pause_at: Place)
  | move_door(to: Place)
  | tell(is_online: Bool)
  | tick_or_undo_withdrawal
  | see_withdrawal
  | new_occupants
  | crash

data Asked { id: Text, window: Span, status: Status = :waiting, answers: List<Answer> = [] }

data Household {
  pass: Pass,
  metres: Place,
  asked: List<Asked> = [],
  earlier_count: Int = 0,              // The first so many requests are earlier occupants'.
  withdrawn: Map<Text, Bool> = Map(),  // By request, whether she has told them.
  news: (Span, Outcome)? = none,
}

fn Household.own(self) -> List<Asked> { @asked[@earlier_count..] }
fn Household.owns(self, id: Str) -> Bool { @own().any(it => it.id == id) }

// Steps through the day until the crew has passed the door, and then until its asphalt is cool.
fn Household.closure(self) -> Span {
  (distance, is_after_pause) = match @pass.direction {
    :up => (Int(@metres), @metres > @pass.pause_at)
    :down => (300 - @metres, @metres < @pass.pause_at)
  }

  sets_off = @pass.start + if is_after_pause { @pass.pause } else { 0 }
  var from = 0, until = 0
  while (from + 5 - sets_off) * @pass.pace <= distance * 60 { from += 5 }
  while (until - 30 - @pass.cooling - sets_off) * @pass.pace < distance * 60 { until += 5 }
  Span { day: @pass.day, from, until }
}

// Returns the household as it is after a change, or none if that would break a promise.
fn Household.changed_to(self, take next: Household) -> Household? {
  closed = next.closure()
  for it in next.asked {
    is_clear = it.window.until <= closed.from or closed.until <= it.window.from
    if it.status is :promised and not is_clear { return none }
  }

  if closed != @closure() and @news?.1 != :to_knock { next.news = (@closure(), :to_knock) }
  next
}

table status_after(status: Status, given: Answer) -> Status? {
  :promised                          | :withdraw      => :withdrawn
  :waiting or :parking or :withdrawn | :promise       => :promised
  :waiting or :parking or :withdrawn | :offer_parking => :parking
  :waiting or :parking or :withdrawn | :close         => :canceled
  _                                  | _              => none
}

// A household in the model, and on the server.
data Twin { model: Household, side: Side, number: Text, resident: TestClient }

// `next` is none if the call makes no sense.
fn Twin.attempt(edit self, next: Household?, call: fn() fails CallError) {
  expected = if next is some(it) { @model.changed_to(it) } else { none }
  call() catch refusal {
    expect expected is none and refusal.kind is :invalid
    return
  }

  expect expected is not none
  @model = expected else return
}

// Makes a call that takes a withdrawal off the list, unless the request is an earlier occupant's.
fn Twin.settle(edit self, next: Household, id: Str, call: ExportCall<()>) {
  expect @resident.post_call(call).status() == if @model.owns(id) { 200 } else { 404 }
  if not @model.owns(id) { return }
  @model = next
  _ = @model.withdrawn.swap_remove(id)
}

fn Twin.withdrawals(self, lane: Lane) -> List<ListedWithdrawal> {
  lane.cora.send(Server.withdrawals.list(lane.id)).filter(it => it.door_number == @number)
}

fn Twin.act(edit self, lane: Lane, action: Action) {
  var next = copy @model
  match action {
    :ask(hour) => {
      window = Span { day: next.pass.day, from: hour * 60, until: hour * 60 + 60 }
      id = ask_for(@resident, window.day.day, clock_time(window.from), clock_time(window.until)).id
      @model.asked.push(Asked { id, window })
    }
    :ask_and_promise(hour) => {
      @act(lane, :ask(hour))
      @act(lane, :answer(:promise))
    }
    :promise_and_withdraw => {
      if @model.asked.is_empty() { @act(lane, :ask(7)) }
      @act(lane, :answer(:promise))
      @act(lane, :answer(:withdraw))
    }
    :answer(given) => {
      var latest = next.asked.pop() else return
      (id, status) = (copy latest.id, status_after(latest.status, given))
      latest.answers.push(given)
      if given is :withdraw { next.withdrawn[id] = false }
      if given is :promise { _ = next.withdrawn.swap_remove(id) }
      next.asked.push(Asked { ..latest, status: status else :waiting })
      @attempt(if status is none { none } else { next }, () => lane.answer(id, given, "Because"))
    }
    :cancel => {
      latest = next.asked.pop() else return
      next.asked.push(Asked { ..latest, status: :canceled })
      @settle(next, latest.id, Server.requests.cancel(Seen.of(lane.request(latest.id))))
    }
    :publish(hour, direction, pace, pause_at) => {
      next.pass = Pass {
        day: next.pass.day,
        start: hour * 60,
        direction,
        pace,
        pause_at,
        pause: 45,
      }

      var draft = lane.board().published?.plan else panic("the scene begins by publishing")
      if @side is :odd { draft.odd = next.pass } else { draft.even = next.pass }
      @attempt(if next == @model { none } else { next }, () => lane.publish(draft))
    }
    :move_door(to) => {
      next.metres = to
      number = copy @number
      @attempt(next, () => lane.move_door(number, to))
    }
    :tell(is_online) => {
      (was, _) = next.news else return
      seen = Seen.of(home_of(@resident).news else panic("they have no news"))
      if is_online {
        @resident.send(Server.knocks.acknowledge(seen))
      } else {
        lane.cora.send(Server.knocks.record(seen, :told))
      }

      @model.news = (was, if is_online { :seen_online } else { :told })
    }
    :tick_or_undo_withdrawal => {
      shown = @withdrawals(lane).first() else return
      lane.cora.send(Server.withdrawals.record(Seen.of(shown), not shown.is_told))
      @model.withdrawn[shown.withdrawal.request_id] = not shown.is_told
    }
    :see_withdrawal => {
      shown = @withdrawals(lane).first()?.withdrawal else return
      @settle(next, shown.request_id, Server.withdrawals.acknowledge(Seen.of(shown)))
    }
    :new_occupants => {
      // She closes the latest request first, or this would nearly always be refused.
      @act(lane, :answer(:close))
      moved = Household { ..@model, earlier_count: @model.asked.size }
      is_clear = moved.asked.all(it => it.status is :canceled)
      number = copy @number
      @attempt(if is_clear { moved } else { none }, () => lane.hand_over(number))
      expect (@resident.send(Server.home.mine()) is none) == is_clear
      @resident.send(Server.home.open(lane.door(@number).code))
    }
    :crash => {
      kill()
      start([])
    }
  }
}

fn Twin.compare(self, lane: Lane) {
  mine = home_of(@resident)
  expect mine.closure == @model.closure()
  expect mine.news.map(it => (it.was, it.outcome)) == @model.news

  lines = lane.cora.send(Server.sheet.on_street(lane.id)).runs.flat_map(run => run.lines)
  expect lines.filter(it => it.number == @number).map(it => it.closure) == [@model.closure()]

  listed = lane.cora.send(Server.knocks.list(lane.id))
  expect listed.first_where(it => it.door.number == @number)?.news == mine.news

  shown = @resident.send(Server.requests.mine()).map(it => Asked {
    id: it.id,
    window: it.window,
    status: it.status,
    answers: it.replies.map(reply => reply.answer),
  })

  expect shown == @model.own().sorted_by(it => it.window.from)
  expect Map.of(@withdrawals(lane), it => (it.withdrawal.request_id, it.is_told))
    == @model.withdrawn
  expect Set.of(@resident.send(Server.withdrawals.unseen()).map(it => it.request_id))
    == Set.of(@model.withdrawn.keys().filter(id => @model.owns(id)))
}

test "the server accepts, refuses and shows just what a plain model does" (
  steps: [(Side, Action); 16],
) {
  set_time_limit(5m)
  play(() => {
    lane = mill_lane()
    (odd, even) = (Pass { day: march(3), start: 8 * 60 }, Pass { day: march(4), start: 8 * 60 })
    lane.publish(Plan { odd, even })
    var twins = [
      Twin {
        model: Household { pass: odd, metres: 50 },
        side: :odd,
        number: "1",
        resident: lane.resident("ann", "1"),
      },
      Twin {
        model: Household { pass: even, metres: 200 },
        side: :even,
        number: "4",
        resident: lane.resident("bo", "4"),
      },
    ]

    for (side, action) in steps {
      twins[Int(side)].act(lane, action)
      for twin in twins { twin.compare(lane) }
    }
  })
}
