// Looking back through a game. A position is the number of moves that had been made.
import browser
import icons { Icon }
import ../../src/lakes { ShownLake }
import ./board { Board }
import ./gem { Gem }
import ./history { Move }
import ./position { Position }
import ./shown_game { ShownGame }
import ./words

// Where in the game someone is looking.
pub helper cursor() {
  pub var position: Int? = none  // none outside the replay

  pub fn go_to(wanted: Int?) { @position = wanted }

  // The list of moves may be far below the board.
  pub fn scroll_to(wanted: Int?) {
    @position = wanted
    await next_draw()
    Window.scroll_into_view("replay")
  }
}

// `on.go` is given none to leave the replay.
pub view Replay(shown: ShownGame, position: Int, on.go: Int?) {
  live whole = shown.lake.setup.whole()
  live moves = history.moves(shown.game)
  live board = history.board_after(shown.lake.setup, shown.lake.players.size, @moves[..position])

  <div class="stage" id="replay">
    <hgroup role="status">
      <h2>"Move {position} of {@moves.size}"</h2>
      <p>
        if position == 0 {
          "The crust was whole."
        } else {
          {caption(shown.lake, @moves[position - 1])}
        }
      </p>
    </hgroup>
    <Board whole={@whole}>
      <Position
        whole={@whole}
        game={@board}
        own_seat={shown.lake.own_seat}
        own_crystals={shown.lake.own_crystals}
      />
    </Board>
    <div class="controls">
      <button
        class="icon"
        aria-label="Previous move"
        disabled={position == 0}
        on.click={on.go(position - 1)}
      >
        <Icon name={icons.chevron_left}/>
      </button>
      <input
        type="range"
        aria-label="Move"
        min="0"
        max={@moves.size}
        value={position}
        on.input={on.go(value)}
        autofocus
      />
      <button
        class="icon"
        aria-label="Next move"
        disabled={position == @moves.size}
        on.click={on.go(position + 1)}
      >
        <Icon name={icons.chevron_right}/>
      </button>
      <button class.primary={shown.is_own_turn()} on.click={on.go(none)}>
        if shown.is_own_turn() { "Back to your cut" } else { "Back to the game" }
      </button>
    </div>
  </div>
}

// The newest comes first.
pub view MoveList(shown: ShownGame, position: Int?, on.go: Int?) {
  live moves = history.moves(shown.game)

  <section class="card stack">
    <h3>"Moves"</h3>
    if @moves.is_empty() { <p class="muted">"Nobody has cut yet."</p> }
    <ol class="moves">
      for i, move in @moves.reversed() key @moves.size - i {
        number = @moves.size - i
        <li>
          <button class="plain" aria-pressed={position == number} on.click={on.go(number)}>
            match move {
              :cut(turn) => <Gem seat={turn.seat}/>
              :sinking(_) => <Icon class="flame" name={icons.flame}/>
            }
            <span class.muted={move is :cut(_)}>{caption(shown.lake, move)}</span>
          </button>
        </li>
      }
    </ol>
  </section>
}

fn caption(lake: ShownLake, move: Move) -> Text {
  match move {
    :cut(turn) => words.of_turn(lake, turn)
    :sinking(round) => words.of_sinking(lake, round)
  }
}
