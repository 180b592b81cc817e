// The chart of distance against time. A side's closure is a slanting band, and a request is a
// stroke.
import page
import ../../share/clock { long_day }
import ../../share/plan { Start, earliest_start, latest_start }
import ../../share/schedule { Schedule }
import ../../share/street { Length, Side }
import ../../share/stretch { Stretch }
import ../../src/plans { Board }
import ../../src/requests { FullRequest }
import ./chart_scale {
  Panel, bottom, distances_width, doors_width, height, max_sharing_days, top, y,
}
import ./outlook { Fit }
import ./request_parts { earlier_occupants }
import ./stroke_places
import ./stroke_shape { Place, end_room, label_x, mark_height, reach_height, stroke_label }

// In minutes, as the Start slider's steps are.
const drag_step = 5

// A band that's being dragged. It keeps the scale that it was picked up at, since that may change.
data Drag { side: Side, start: F64, minute_width: F64 }

pub view Chart(
  trial: Schedule,
  board: Board,
  in_play: [FullRequest],
  on.open: Text,
  on.grab: Side,
  on.slide: Start,
) {
  live stretches = trial.stretches(:odd) + trial.stretches(:even)
  live panels = chart_scale.panels(@stretches, in_play.map(it => it.window))
  live width = chart_scale.full_width(@panels.size)
  live first_day = @panels.find_where(it => trial.days().has(it.day)) else 0
  var drag: Drag? = none

  fn slide(distance: F64) {
    held = @drag else return
    start = held.start + distance / held.minute_width
    @drag = Drag { ..held, start }
    steps = (start / F64(drag_step)).round()
    on.slide(steps.to_int_clamped(earliest_start / drag_step, latest_start / drag_step) * drag_step)
  }

  <Frame board={board} day_count={@panels.size} first_day={@first_day}>
    <svg
      class="chart"
      viewBox="{doors_width} 0 {@width} {height}"
      role="group"
      aria-label="Closures and requests, by distance and time"
      on.pointermove={slide(event.dx * @width / event.width)}
      on.pointerup={@drag = none}
      on.pointercancel={@drag = none}
    >
      for index, panel in @panels key index {
        <Hours panel={panel} board={board}/>
        for place, work in @stretches key place {
          if work.stop is not none and work.pass.day == panel.day {
            <PavedBand panel={panel} work={work} length={board.length}/>
          }
        }
        if outlook.published_schedule(board) is some(published) {
          for side in Side.all if trial.changes(published, side) {
            work = published.rest(side) else continue
            <Outline panel={panel} work={work} length={board.length}/>
          }
        }
        for side in Side.all if trial.plan.pass(side).day == panel.day {
          rest = trial.rest(side) else continue

          // A band's empty on.pointermove makes the drag go on when the pointer leaves the band, or
          // the chart. The moves bubble up to the svg, which handles them.
          <polygon
            class="band {side.name}"
            points={panel.band(rest, board.length)}
            on.pointerdown={
              start = F64(trial.plan.pass(side).start)
              @drag = Drag { side, start, minute_width: panel.minute_width() }
              on.grab(side)
            }
            on.pointermove={}
          />
        }
        <Strokes
          in_play={in_play}
          panel={panel}
          trial={trial}
          board={board}
          on.open={on.open(value)}
        />
      }
    </svg>
  </Frame>
}

const laptop_pixels = 1_200

// The axes stay in view, and the days scroll between them, from the one that's numbered
// `first_day`.
view Frame(board: Board, day_count: Int, first_day: Int, children: view()) {
  var pixels: F64? = none
  live width = chart_scale.full_width(day_count)
  live in_view = @pixels.map(it => chart_scale.width_in_view(day_count, it)) else @width

  // A laptop has room for three days. Not measuring those lets most scenes run without Chromium.
  task measure {
    restart on day_count

    @pixels = none
    while day_count <= max_sharing_days and Window.size().0 >= laptop_pixels {
      await Window.wait_for(["resize"])
    }

    await next_draw()
    await page.watch_rect("#chart-frame", box => { @pixels = box?.width })
  }

  // This runs only as the days are laid out afresh, so the chart stays where she has scrolled it.
  task scroll_to_first_day {
    restart on @pixels, day_count

    scale = (@pixels else return) / (doors_width + @in_view + distances_width)
    await next_draw()
    offset = F64(first_day) * chart_scale.day_width(day_count) * scale
    Window.scroll("chart-days", offset.round().to_int() else return, 0)
  }

  <div id="chart-frame">
    <Doors board={board}/>
    <div id="chart-days" style.flex-grow="{@in_view}">
      <div style.width="{100.0 * @width / @in_view}%">children()</div>
    </div>
    <Distances length={board.length}/>
  </div>
  if @in_view < @width {
    <p class="muted more">"Scroll the chart sideways for the rest."</p>
  }
}

const road_x = 35
const kerb_gap = 5  // From the road to a door's number.

// A longer number is set in smaller type.
const max_full_size_chars = 3

// The street itself runs up the left edge, with each side's door numbers.
view Doors(board: Board) {
  <svg class="axis" viewBox="0 0 {doors_width} {height}" style.flex-grow="{doors_width}">
    <line class="road" x1={road_x} x2={road_x} y1={top} y2={bottom}/>
    for side in Side.all {
      for door in chart_scale.doors_to_label(board.doors, side, board.length) key door.number {
        <text
          class="house {side.name}"
          class.long={door.number.char_count() > max_full_size_chars}
          x={if side is :odd { road_x - kerb_gap } else { road_x + kerb_gap }}
          y={y(door.spot.metres, board.length)}
        >
          {chart_scale.door_label(door.number)}
        </text>
      }
    }
  </svg>
}

view Distances(length: Length) {
  spacing = if length > 600 { 200 } else { 50 }  // In metres, so that there are at most 13.

  <svg class="axis" viewBox="0 0 {distances_width} {height}" style.flex-grow="{distances_width}">
    for step in 0..=length / spacing {
      <text x="0" y={y(step * spacing, length)}>"{step * spacing} m"</text>
    }
  </svg>
}

// The middle of each line of text around a panel.
const day_y = 18.0
const now_y = top - 8.0
const hours_y = bottom + 18.0

// If a minute is wider than this, there's room to write every hour in full.
const roomy_minute = 0.7

view Hours(panel: Panel, board: Board) {
  <text class="day" x={panel.left} y={day_y}>{long_day(panel.day)}</text>
  for hour in panel.from / 60..=panel.until / 60 {
    x = panel.x(hour * 60)
    <line class="hour" x1={x} x2={x} y1={top} y2={bottom}/>
    if panel.minute_width() > roomy_minute {
      <text x={x} y={hours_y} text-anchor="middle">"{hour.zero_pad(2)}:00"</text>
    } else if hour % 2 == 0 {
      <text x={x} y={hours_y} text-anchor="middle">{hour.zero_pad(2)}</text>
    }
  }
  if board.now.day == panel.day and panel.from <= board.now.minute <= panel.until {
    x = panel.x(board.now.minute)
    <line class="now" x1={x} x2={x} y1={top} y2={bottom}/>
    <text x={x} y={now_y} text-anchor="middle">"now"</text>
  }
}

// No draft changes this, so it can't be dragged.
view PavedBand(panel: Panel, work: Stretch, length: Length) {
  (minute, metres) = ((work.pass.start + work.reopening()) / 2, (work.near_end() + work.end()) / 2)

  <g class="paved {work.side.name}">
    <polygon points={panel.band(work, length)}/>
    <text x={panel.x(minute)} y={y(metres, length)} text-anchor="middle">"Paved"</text>
  </g>
}

// Where a band is in the published plan.
view Outline(panel: Panel, work: Stretch, length: Length) {
  if work.pass.day == panel.day {
    <polygon class="outline {work.side.name}" points={panel.band(work, length)}/>
  }
}

data DrawnStroke { asked: FullRequest, place: Place, fit: Fit }

view Strokes(in_play: [FullRequest], panel: Panel, trial: Schedule, board: Board, on.open: Text) {
  live on_day = in_play.filter(it => it.window.day == panel.day)

  // This is apart from `drawn`, so that it isn't worked out again as the draft changes.
  live placed = stroke_places.arrange(@on_day, panel, board.length)
  live drawn = @placed
    .map(it => DrawnStroke { asked: it.asked, place: it.place, fit: outlook.fit(it.asked, trial) })
    .sorted_by(layer)

  <g class.crowded={@placed.any(it => it.place.is_crowded)}>
    for stroke in @drawn key stroke.asked.id {
      <Stroke
        asked={stroke.asked}
        panel={panel}
        place={stroke.place}
        fit={stroke.fit}
        on.open={on.open(stroke.asked.id)}
      />
    }
  </g>
}

// A stroke that found no room goes under the rest if it's clear, and over them if it isn't.
fn layer(stroke: DrawnStroke) -> Int {
  if not stroke.place.is_crowded { 1 } else if stroke.fit is :clear { 0 } else { 2 }
}

view Stroke(asked: FullRequest, panel: Panel, place: Place, fit: Fit, on.open) {
  (window, spot) = (asked.window, asked.door.spot)
  whose = if asked.has_moved_out { " · {earlier_occupants}" } else { "" }
  (from, until) = (panel.x(window.from), panel.x(window.until))
  words = stroke_label(asked.door.number, fit is not :clear)

  <g
    class="stroke {spot.side.name} {fit.name}"
    class.promised={asked.status is :promised}
    class.parked={asked.status is :parking}
    role="button"
    tabindex="0"
    aria-label="Door {asked.door.number}, {window.hours()}: {fit.title}"
    data-tip="{window.hours()} · {asked.purpose.title} · {asked.status.title}{whose}"
    on.click={on.open()}
    on.keydown.enter.prevent={on.open()}
    on.keydown.space.prevent={on.open()}
  >
    <rect
      class="reach"
      x={from - end_room}
      y={place.reach_y()}
      width={until - from + 2.0 * end_room}
      height={reach_height}
    />
    <rect class="mark" x={from} y={place.mark_y()} width={until - from} height={mark_height}/>
    <text x={label_x(words, window, panel)} y={place.label_y()}>{words}</text>
  </g>
}

pub view Legend() {
  <ul class="legend">
    for side in Side.all { <li class="swatch {side.name}">"{side.title} closed"</li> }
    <li><i></i>"Asked for"</li>
    <li><i class="promised"></i>"Promised"</li>
    <li><i class="parked"></i>"Parking offered"</li>
    <li class="blocked">"✕ Blocked"</li>
    <li><i class="outline"></i>"As published"</li>
    <li><i class="done"></i>"Paved"</li>
    <li class="hint">
      "Drag a band to move its start, or choose a stroke to answer it. Only its own side's band blocks a stroke."
    </li>
  </ul>
}
