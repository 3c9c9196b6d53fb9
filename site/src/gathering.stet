// The board before the game starts, where people take a seat and hide their crystals.
import ../../share/game { crystals_each, Hoard, max_players, min_players, Seat }
import ../../share/plate { Square }
import ../../src/crystals
import ../../src/lakes { ShownLake }
import ../../src/lobby
import ../../src/turns
import ./board { Board, Drawing, Rock }
import ./square_picker { SquarePicker }
import ./words

pub view Gathering(lake: ShownLake) {
  <div class="stage">
    if lake.own_seat is some(seat) {
      <Hiding lake={lake} seat={seat}/>
    } else {
      <Arrival lake={lake}/>
    }
  </div>
}

view Arrival(lake: ShownLake) {
  whole = lake.setup.whole()

  <hgroup>
    <h2>"{words.name_at(lake, 0)} has opened a lake"</h2>
    <p>
      "Hide three crystals, then take turns cracking the crust. Each round, the biggest plate sinks."
    </p>
    <QuenchCount lake={lake}/>
  </hgroup>
  <Board whole={whole}>
    <Drawing whole={whole} aria-hidden="true"><Rock plate={whole}/></Drawing>
  </Board>
  <div class="controls">
    if lake.is_removed {
      <p role="status">
        "The host has removed you from this lake. You can watch, but can't take a seat unless they let you back in."
      </p>
    } else if lake.players.size < max_players {
      <p>"The last player with a crystal afloat wins."</p>
      <button class="primary" on.click={await Server.lobby.join(lake.id)}>"Take a seat"</button>
    } else {
      <p>"Every seat is taken, but you can stay and watch."</p>
    }
  </div>
}

view Hiding(lake: ShownLake, seat: Seat) {
  var unsaved: List<Square>? = none

  // The host may have shrunk the lake since these were marked.
  live marked =
    (@unsaved else lake.own_crystals).filter(square => lake.setup.whole().carries(square))
  live is_hidden = not @marked.is_empty() and @marked == lake.own_crystals

  fn save() {
    squares = Hoard.of(@marked) else return
    await Server.crystals.hide(lake.id, squares, lake.upheavals)
    if @unsaved == squares { @unsaved = none }
  }

  <hgroup role="status">
    if lake.asked_again is some(reasons) {
      <h2>"Are you still ready?"</h2>
      <p>{words.why_asked_again(lake.setup, reasons)}</p>
    } else if @is_hidden {
      <h2>"Your crystals are hidden"</h2>
      <p>"Only you can see them. You can move them until the game starts."</p>
    } else {
      <h2>"Mark three squares"</h2>
      <p>"Close together, they're easy to guard but may all sink at once."</p>
    }
    <QuenchCount lake={lake}/>
  </hgroup>
  <SquarePicker whole={lake.setup.whole()} seat={seat} marked={@marked} on.mark={@unsaved = value}/>
  <div class="controls">
    if @is_hidden and lake.asked_again is not none {
      <p>"Keep your crystals there, or mark other squares. Nobody will see which you did."</p>
      <button class="primary" on.click={await save()}>"Keep them there"</button>
    } else if @is_hidden {
      <p>{words.waiting_to_start(lake)}</p>
      if lake.is_host { <StartButton lake={lake}/> }
    } else {
      <p>"{@marked.size} of {crystals_each} marked"</p>
      if not lake.own_crystals.is_empty() {
        <button class="ghost" on.click={@unsaved = none}>"Leave them where they were"</button>
      }
      <button class="primary" disabled={@marked.size < crystals_each} on.click={await save()}>
        "Hide my crystals"
      </button>
    }
  </div>
}

// This is above the board, since it bears on where to hide.
view QuenchCount(lake: ShownLake) {
  <p>"Each player has {words.quenches(lake.setup.quenches)}."</p>
}

view StartButton(lake: ShownLake) {
  is_ready = lake.players.size >= min_players and lake.players.all(player => player.is_ready)

  <button class="primary" disabled={not is_ready} on.click={await Server.turns.start(lake.id)}>
    "Start the game"
  </button>
}
