// The two ways to choose a plate to quench: by pointing at the board, or from a list.
import icons { Icon }
import ../../share/plate { Plate }
import ./board { Drawing }
import ./outline

// This lies over the board and its cuts, while the player is pointing out a plate.
pub view QuenchTargets(whole: Plate, plates: [Plate], on.choose: Plate) {
  <Drawing whole={whole} aria-hidden="true">
    for plate in plates key plate.name() {
      <path
        class="quenchable"
        role="presentation"
        d={outline.of_plate(plate)}
        on.click={on.choose(plate)}
      />
    }
  </Drawing>
}

// `plates` is none until a cut has been chosen. This goes after the button that sends the move, so
// that it's not in the way of a move that has no quench.
pub view QuenchList(
  plates: List<Plate>?,
  chosen: Plate?,
  is_pointing: Bool,
  on.point: Bool,
  on.choose: Plate?,
) {
  live choices = plates else []

  <div class="quenching">
    <p class="muted">
      if plates is none {
        "Pick your cut, and then you may quench a plate too."
      } else if @choices.is_empty() {
        "No plate could be quenched after this cut."
      } else if is_pointing {
        "Press one of the dotted plates."
      } else {
        "You may quench one of the dotted plates too."
      }
    </p>
    <select
      aria-label="Plate to quench"
      disabled={@choices.is_empty()}
      value={chosen?.name() else ""}
      on.change={on.choose(@choices.first_where(plate => plate.name() == value))}
    >
      <option value="">"No quench"</option>
      for plate in @choices key plate.name() {
        <option value={plate.name()}>"Quench {plate.name()}"</option>
      }
    </select>
    <button
      aria-pressed={is_pointing}
      disabled={@choices.is_empty()}
      on.click={on.point(not is_pointing)}
    >
      <Icon name={icons.snowflake}/>"Pick on the lake"
    </button>
  </div>
}
