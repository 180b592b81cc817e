// The controls for one side of the street.
import editing { Draft }
import ../../share/clock { clock_time, length_of_time }
import ../../share/plan { Pass, earliest_start, latest_start }
import ./layout { Field }

pub view PassFields(edit pass: Draft<Pass>, length: Int) {
  <div class="pass">
    <div class="fields">
      <Field label="Day" type="date" value={edit @pass.day} required/>
      <label>
        "Direction"
        <select value={edit @pass.direction}>
          <option value="up">"Low to high"</option>
          <option value="down">"High to low"</option>
        </select>
      </label>
    </div>
    <Slider
      label="Start"
      reading={clock_time(@pass.start.value() else 0)}
      min={earliest_start}
      max={latest_start}
      step="5"
      value={edit @pass.start}
    />
    <Slider
      label="Pace"
      reading="{@pass.pace.text()} m an hour"
      min="40"
      max="400"
      step="5"
      value={edit @pass.pace}
    />
    <Slider
      label="Pause for"
      reading={length_of_time(@pass.pause.value() else 0)}
      min="0"
      max="240"
      step="5"
      value={edit @pass.pause}
    />
    <Slider
      label="Pause at"
      reading="{@pass.pause_at.text()} m"
      min="0"
      max={length}
      disabled={@pass.pause.value() == 0}
      value={edit @pass.pause_at}
    />
    <Slider
      label="Cooling"
      reading={length_of_time(@pass.cooling.value() else 0)}
      min="30"
      max="360"
      step="5"
      value={edit @pass.cooling}
    />
  </div>
}

view Slider(label: Str, reading: Str, ...input) {
  <label class="slider">
    <span>{label}</span>
    <span class="reading">{reading}</span>
    <input type="range" aria-label={label} aria-valuetext={reading} .../>
  </label>
}
