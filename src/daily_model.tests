// Asking for and promising several days, against a plain model of NOTES.md. It's for door 8, which
// the plan closes on Wednesday 3 March from 10:00 to 12:30. Days are numbered within March.
import calls { Seen }
import server/scenarios { TestClient, kill, start }
import ../share/fixtures { march, span }
import ../share/request { Answer, Status }
import ./main { play }
import ./promises
import ./requests { FullRequest }
import ./scenes/households { carer_visit, daily_until }
import ./scenes/lane { Lane }
import ./scenes/storm_street { storm_street, wait_until }

with scenarios

// These are narrow, so that ranges often meet.
type Day = Int where 1 <= it <= 8
type Extra = Int where -1 <= it <= 14

// Each is over by 10:15, apart from the last.
table Hours | from: Str | until: Str {
  early     | "09:00"   | "10:00"
  late      | "09:30"   | "10:00"
  long      | "09:30"   | "10:30"
}

// `pick` chooses one of the household's requests.
type Action =
  | ask(first: Day, extra: Extra, hours: Hours, is_weekdays_only: Bool)
  | promise_days(pick: u8)
  | answer(pick: u8, given: Answer)
  | cancel(pick: u8)
  | next_morning
  | crash

data Asked { day: Int, hours: Hours, status: Status = :waiting, answers: List<Text> = [] }

// It's always 10:15. The requests are in the order that they were made.
data Model { today: Int = 1, asked: List<Asked> = [] }

fn Model.is_over(self, it: Asked) -> Bool {
  it.day < @today or (it.day == @today and it.hours is not :long)
}

fn Model.can_promise(self, it: Asked) -> Bool {
  it.status is :waiting | :parking | :withdrawn
    and not @is_over(it)
    and not (it.day == 3 and it.hours is :long)
}

// Returns none if the form is refused.
fn Model.added_by(
  self,
  first: Int,
  last: Int,
  hours: Hours,
  is_weekdays_only: Bool,
) -> List<Asked>? {
  if last - first + 1 > 14 { return none }
  var added = List<Asked>()
  for day in first..=last {
    if is_weekdays_only and day is 6 | 7 | 13 | 14 | 20 | 21 { continue }
    if @asked.any(it => it.day == day and it.hours == hours and it.status != :canceled) { continue }
    if @is_over(Asked { day, hours }) { return none }
    added.push(Asked { day, hours })
  }

  upcoming = (@asked + added).count(it => it.status != :canceled and not @is_over(it))
  if added.is_empty() or upcoming > 20 { none } else { added }
}

fn Model.note(edit self, index: Int, given: Answer, text: Str) {
  @asked[index].status = given.status
  @asked[index].answers.push(text)
}

fn saved(resident: TestClient) -> List<FullRequest> {
  resident.send(Server.requests.mine()).sorted_by(it => it.id[..])
}

fn Model.act(edit self, lane: Lane, resident: TestClient, action: Action, words: Str) {
  shown = saved(resident)
  match action {
    :ask(first, extra, hours, is_weekdays_only) => {
      last = max(first + extra, 1)
      asking = Server.requests.ask_daily(
        lane.door("8").id,
        carer_visit(first, hours.from, hours.until),
        daily_until(last, is_weekdays_only),
      )

      if @added_by(first, last, hours, is_weekdays_only) is some(added) {
        expect resident.send(asking) == added.size
        @asked.extend(added)
      } else {
        expect resident.send(asking) fails e and e.kind is :invalid
      }
    }
    :promise_days(pick) if not shown.is_empty() => {
      @promise_days(lane, shown, Int(pick) % shown.size, words)
    }
    :answer(pick, given) if not shown.is_empty() => {
      // model.tests says which single answers are accepted.
      index = Int(pick) % shown.size
      lane.answer(shown[index].id, given, words) catch _ { return }
      @note(index, given, words)
    }
    :cancel(pick) if not shown.is_empty() => {
      index = Int(pick) % shown.size
      resident.send(Server.requests.cancel(Seen.of(shown[index])))
      @asked[index].status = :canceled
    }
    :next_morning => {
      @today += 1
      wait_until(@today, "10:15")
    }
    :crash => {
      kill()
      start([])
    }
    else => {}
  }
}

// Her screen is old enough to list days that are now over.
fn Model.promise_days(edit self, lane: Lane, shown: [FullRequest], opened: Int, words: Str) {
  first = copy @asked[opened]
  var listed = List<Int>()
  for index, it in @asked {
    if it.day != first.day and it.hours == first.hours and it.status is :waiting {
      listed.push(index)
    }
  }

  others = Seen.of(listed.map(index => shown[index]))
  promising = Server.promises.promise_days(Seen.of(shown[opened]), others, words)
  if not @can_promise(first) {
    expect lane.cora.send(promising) fails e and e.kind is :invalid
    return
  }

  promised = [opened] + listed.filter(index => @can_promise(@asked[index]))
  left = listed.filter(index => not promised.has(index))
  reported = lane.cora.send(promising)
  expect reported.promised == promised.map(index => march(@asked[index].day))
  expect reported.left == left.map(index => march(@asked[index].day))
  for index in promised { @note(index, :promise, words) }
}

test "the server adds and promises just the days that a plain model does" (steps: [Action; 14]) {
  set_time_limit(5m)
  play(() => {
    storm = storm_street()
    var model = Model {}
    model.act(storm.lane, storm.home("8"), :ask(2, 3, :long, false), "")
    for count, action in steps {
      model.act(storm.lane, storm.home("8"), action, "Step {count}")
      expect saved(storm.home("8"))
          .map(it => (it.window, it.status, it.replies.map(reply => Text(reply.text))))
        == model.asked.map(
          it => (span(it.day, it.hours.from, it.hours.until), it.status, it.answers)
        )
    }
  })
}
