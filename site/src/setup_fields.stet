// The fields that are in both the form for a new lake and the one that changes it.
import ../../share/setup { max_side, min_side, Pace }

pub view SideSlider(label: Str, shown: Str, ...input) {
  <label>
    <span class="row">{label} <b class="end">{shown}</b></span>
    <input type="range" aria-label={label} min={min_side} max={max_side} .../>
  </label>
}

pub view PaceSelect(...select) {
  <label>
    "Time for each cut"
    <select aria-label="Time for each cut" ...>
      for pace in Pace.all { <option value={pace.name}>{pace.label}</option> }
    </select>
    <small>"If it runs out, the lake cuts for that player."</small>
  </label>
}
