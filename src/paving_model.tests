// The real server against a plain model of NOTES.md's stops, as the clock runs. model.tests has the
// other rules, on a street where work hasn't begun.
import calls { CallError }
import server/scenarios { kill, start, wait }
import ../share/clock { Span, clock_time }
import ../share/fixtures { march, monday_1, wednesday_3 }
import ../share/plan { Direction, Pass, Plan }
import ../share/stopping { Reach }
import ../share/street { Side }
import ./main { play }
import ./scenes/households { ask_for, home_of }
import ./scenes/lane { to_knock }
import ./scenes/storm_street { Storm, numbers, pass_from, storm_street }
import ./sheet

with scenarios

// These are narrow, so that doors, stops and pauses often meet. A mark is 60 metres.
type Mark = Int where 0 <= it <= 10
type Hour = Int where 8 <= it <= 13
type Later = Int where 0 <= it <= 1
type DoorIndex = Int where 0 <= it <= 4

data Choice { later: Later, hour: Hour, direction: Direction, pause_at: Mark? }

type Action =
  | publish(side: Side, choice: Choice)
  | stop(side: Side, at: Mark?)
  | undo(side: Side)
  | rain(side: Side, at: Mark?, choice: Choice)
  | wait(hours: Hour)
  | promise(door: DoorIndex, later: Later, hour: Hour)
  | move_door(door: DoorIndex, to: Mark)
  | crash

// Times are in minutes since midnight on the last day of February.
const day_length = 24 * 60

// There's one every 30 metres, so that there's road between two marks. Each takes 15 minutes.
data Point { tacked: Int, is_paved: Bool = false }

// `trips` has when the crew were on each paved stretch, and `undone` is the side before its stop.
data Kerb { pass: Pass, points: List<Point>, trips: List<(Int, Int)> = [] }

data Model {
  kerbs: List<Kerb>,
  undone: List<Kerb?> = [none, none],
  doors: List<(Side, Int)> = [(:odd, 2), (:odd, 4), (:odd, 6), (:odd, 8), (:even, 4)],
  promises: List<(Int, Span)> = [],
  listed: Set<Text> = Set(),
}

fn now() -> Int {
  (Clock.now() - march(1).start_of_day()).ms() / 60_000 + day_length
}

fn start_of(pass: Pass) -> Int { pass.day.day * day_length + pass.start }

// The points that the crew pass on the rest, in order, with any paved one at either end.
fn Kerb.route(self, direction: Direction) -> List<Int> {
  var passed = List<Int>()
  for index in 0..=20 {
    near = @points[max(index - 1, 0)..=min(index + 1, 20)]
    if near.any(it => not it.is_paved) { passed.push(index) }
  }

  if direction is :up { passed } else { passed.reversed() }
}

// Walks the rest. Returns the side with its new times, and when the crew get to the end.
fn Kerb.planned(self, pass: Pass) -> (Kerb, Int) {
  var next = Kerb { ..self, pass }, clock = start_of(pass), finish = 0
  for index in @route(pass.direction) {
    finish = clock
    if not @points[index].is_paved {
      next.points[index].tacked = clock
      if index * 30 == pass.pause_at { clock += pass.pause }
    }

    clock += 15
  }

  (next, finish)
}

fn Kerb.is_finished(self) -> Bool { @points.all(it => it.is_paved) }

fn Model.point(self, door: Int) -> Point { @kerbs[Int(@doors[door].0)].points[@doors[door].1 * 2] }

fn Model.closure(self, door: Int) -> Span {
  tacked = @point(door).tacked
  from = tacked % day_length
  Span { day: march(tacked / day_length), from, until: from + 150 }
}

// Lists the doors whose times change. It's none if that would break a promise.
fn Model.changed_to(self, take next: Model) -> Model? {
  if next.promises.any(((door, window)) => window.overlaps(next.closure(door))) { return none }
  for door in 0..5 {
    if next.closure(door) != @closure(door) { next.listed.add(numbers[door]) }
  }

  next
}

fn Model.published(self, draft: Plan) -> Model? {
  var next = Model { ..self, undone: [none, none] }, is_new = false
  var trips = @kerbs.map(it => it.trips)
  for side in Side.all {
    (kerb, pass) = (@kerbs[Int(side)], draft.pass(side))
    if kerb.is_finished() { continue }
    (planned, finish) = kerb.planned(pass)
    if kerb.trips.any(it => start_of(pass) <= it.1) { return none }
    if @undone[Int(side)] is not none or kerb.effective(pass) != kerb.effective(kerb.pass) {
      if pass.day.day < now() / day_length { return none }
      is_new = true
    }

    next.kerbs[Int(side)] = planned
    trips[Int(side)].push((start_of(pass), finish))
  }

  clashes = trips[0].any(odd => trips[1].any(even => odd.0 < even.1 and even.0 < odd.1))
  if is_new and not clashes { @changed_to(next) } else { none }
}

fn Kerb.effective(self, pass: Pass) -> Pass {
  if @points[pass.pause_at / 30].is_paved { Pass { ..pass, pause_at: 0, pause: 0 } } else { pass }
}

fn Model.stopped(self, side: Side, at: Mark?) -> Model? {
  kerb = @kerbs[Int(side)]
  if @undone[Int(side)] is not none or kerb.is_finished() { return none }
  if at is some(mark) and kerb.points[mark * 2].is_paved { return none }
  reached = if at is some(mark) { kerb.points[mark * 2].tacked } else { kerb.planned(kerb.pass).1 }
  if reached > now() { return none }
  var next = copy self
  next.undone[Int(side)] = kerb
  next.kerbs[Int(side)].trips.push((start_of(kerb.pass), reached))
  for edit point in next.kerbs[Int(side)].points {
    if point.tacked <= reached { point.is_paved = true }
  }

  next
}

// `next` is none if the call has to be refused.
fn Model.attempt(edit self, take next: Model?, call: fn() fails CallError) {
  call() catch refusal {
    expect next is none and refusal.kind is :invalid
    return
  }

  expect next is not none
  self = next else return
}

fn Model.act(edit self, storm: Storm, action: Action) {
  (lane, today) = (storm.lane, now() / day_length)
  var next = copy self
  match action {
    :publish(side, choice) => {
      var draft = Plan { odd: @kerbs[0].pass, even: @kerbs[1].pass }
      pass = Pass {
        ..pass_from(today + choice.later, clock_time(choice.hour * 60), choice.direction),
        pause_at: (choice.pause_at else 0) * 60,
        pause: if choice.pause_at is none { 0 } else { 45 },
      }

      if side is :odd { draft.odd = pass } else { draft.even = pass }
      @attempt(@published(draft), () => lane.publish(draft))
    }
    :stop(side, at) => {
      reach: Reach = if at is some(mark) { :metres(mark * 60) } else { :finished }
      @attempt(@stopped(side, at), () => storm.fred.send(lane.stopping(side, reach)))
    }
    :undo(side) => {
      earlier = next.undone[Int(side)].take()
      if earlier is some(kerb) { next.kerbs[Int(side)] = kerb }
      @attempt(earlier.map(_ => copy next), () => storm.fred.send(lane.undoing(side)))
    }
    :rain(side, at, choice) => {
      // Without the wait, most stops would be refused.
      wait(1m * max(start_of(@kerbs[Int(side)].pass) + 240 - now(), 0))
      @act(storm, :stop(side, at))
      @act(storm, :publish(side, choice))
    }
    :wait(hours) => wait(1h * hours)
    :promise(door, later, hour) => {
      window = Span { day: march(today + later), from: hour * 60, until: hour * 60 + 60 }
      if window.day.day * day_length + window.until <= now() + 1 { return }
      (from, until) = (clock_time(window.from), clock_time(window.until))
      id = ask_for(storm.homes[door], window.day.day, from, until).id
      next.promises.push((door, window))
      @attempt(@changed_to(next), () => lane.answer(id, :promise))
    }
    :move_door(door, to) => {
      next.doors[door].1 = to
      @attempt(@changed_to(next), () => lane.move_door(numbers[door], to * 60))
    }
    :crash => {
      kill()
      start([])
    }
  }
}

fn Model.compare(self, storm: Storm) {
  runs = storm.fred.send(Server.sheet.on_street(storm.lane.id)).runs
  for door, number in numbers {
    (mine, is_paved) = (home_of(storm.homes[door]), @point(door).is_paved)
    is_held_up = not is_paved and @undone[Int(@doors[door].0)] is not none
    expect mine.closure == @closure(door)
    expect (mine.stage is :paved, mine.stage is :held_up) == (is_paved, is_held_up)

    on_sheet = runs.flat_map(run => {
      run.lines.filter(it => it.number == number).map(it => (it.closure, run.work.stop is not none))
    })

    expect on_sheet == [(@closure(door), is_paved)]
  }

  expect Set.of(to_knock(storm.lane)) == @listed
}

test "stops and plans are accepted, refused and shown just as in a plain model" (
  steps: [Action; 16],
) {
  set_time_limit(5m)
  play(() => {
    storm = storm_street()
    var model = Model {
      kerbs: [pass_from(monday_1, "08:00"), pass_from(wednesday_3, "08:00")].map(pass => {
        Kerb { pass, points: List.filled(21, Point { tacked: 0 }) }.planned(pass).0
      }),
    }

    for action in steps {
      model.act(storm, action)
      model.compare(storm)
    }
  })
}
