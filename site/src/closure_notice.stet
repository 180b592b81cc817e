// What a resident is told about their own driveway.
import calls
import ../../share/clock { LocalTime, Span, clock_time, long_day }
import ../../share/knock { News }
import ../../src/home { Home }
import ../../src/knocks

// A plan's note goes to every door, so it mustn't read as news about this one.
pub const note_heading = "To the whole street"

pub view ClosureNotice(mine: Home) {
  if mine.news is some(news) and news.outcome is :to_knock | :card_left { <Changed news={news}/> }
  <div class="closure">
    if mine.closure is some(closure) {
      <p class="lead">{phase(closure, mine.now)}</p>
      <p class="day">{long_day(closure.day)}</p>
      <p class="hours">{closure.hours()}</p>
      <p class="muted">
        "That's from when the sticky tack coat reaches you until the new asphalt has cooled."
        if mine.stage is not :paved { " If you'll need your car, move it beforehand." }
      </p>
      if mine.stage is :paved {
        <p class="stage">"Your driveway has been paved. After this, it won't be closed again."</p>
      } else if mine.stage is :held_up {
        <p class="stage alert warning">
          "Work has stopped before reaching you. New times will follow."
        </p>
      }
      if not mine.note.is_blank() {
        <div class="street-note">
          <h2 class="eyebrow">{note_heading}</h2>
          <blockquote>{mine.note}</blockquote>
        </div>
      }
    } else {
      <p class="day">"No date has been set yet."</p>
      <p class="muted">
        "Tell us now when you need your driveway, and we'll try to plan around it."
      </p>
    }
  </div>
}

view Changed(news: News) {
  live decision = calls.deciding_on(news)

  <div class="news row" role="status">
    <p>
      <strong>"Your times have changed."</strong>
      if news.has_changed_back() {
        " Back to the earlier times."
      } else {
        " They were {news.was.day_and_hours()}."
      }
    </p>
    <button on.click={await Server.knocks.acknowledge(@decision.seen)}>
      "I've seen the new times"
    </button>
  </div>
}

// The app knows only the plan, so it never says that the asphalt is safe to drive on.
fn phase(closure: Span, now: LocalTime) -> Text {
  if closure.has(now.day, now.minute) { return "Your driveway is closed now" }
  if not closure.is_over(now) { return "We expect that your driveway will be closed on" }
  "Your driveway was due to reopen at {clock_time(closure.until)}. Wait until the cones have gone."
}
