// The two ways to choose a cut: by pointing at the board, or from a list.
import ../../share/crust { Crust }
import ../../share/game { Seat }
import ../../share/plate { Cut, Plate }
import ./board { Drawing }
import ./outline

// This lies over the board.
pub view CutTargets(
  whole: Plate,
  crust: Crust,
  seat: Seat,
  hovered: Cut?,
  chosen: Cut?,
  on.hover: Cut?,
  on.choose: Cut,
) {
  <Drawing whole={whole} aria-hidden="true">
    if hovered is some(cut) {
      <path class="hovered seat-{seat}" d={outline.of_crack(cut, crust)}/>
    }
    if chosen is some(cut) {
      <path class="chosen seat-{seat}" d={outline.of_crack(cut, crust)}/>
    }
    for cut in crust.cuts() key cut.name() {
      <path
        class="target"
        role="presentation"
        data-cut={cut.name()}
        d={outline.of_target(cut)}
        on.pointerenter={on.hover(cut)}
        on.pointerleave={on.hover(none)}
        on.click={on.choose(cut)}
      />
    }
  </Drawing>
}

// This serves the keyboard and screen readers, and fingers on a big lake.
pub view CutList(crust: Crust, chosen: Cut?, on.choose: Cut?) {
  live cuts = crust.cuts().sorted_by(cut => (cut.plate.top, cut.plate.left))

  <select
    aria-label="Where to cut"
    value={chosen?.name() else ""}
    on.change={on.choose(@cuts.first_where(cut => cut.name() == value))}
  >
    <option value="">"Pick a line on the lake…"</option>
    for cut in @cuts key cut.name() { <option value={cut.name()}>{cut.name()}</option> }
  </select>
}
