// Looking back through a game. A position is the number of moves that had been made.
import browser
import icons { Icon }
import ../../share/game { Game }
import ../../src/lakes { ShownLake }
import ./board { Board }
import ./gem { Gem }
import ./history { Move }
import ./position { Position }
import ./words

// Where in the game someone is looking.
pub helper cursor() {
  pub var position: Int? = none  // none outside the replay

  pub fn go_to(wanted: Int?) { @position = wanted }

  // The list of moves may be far below the board.
  pub fn scroll_to(wanted: Int?) {
    @position = wanted
    await next_draw()
    Window.scroll_into_view("replay")
  }
}

// `on.go` is given none to leave the replay.
pub view Replay(lake: ShownLake, game: Game, position: Int, on.go: Int?) {
  live whole = lake.setup.whole()
  live moves = history.moves(game)
  live board = history.board_after(lake.setup, lake.players.size, @moves[..position])
  live is_own_turn = lake.game?.is_over() == false and game.cutter() == lake.own_seat

  <div class="stage" id="replay">
    <hgroup role="status">
      <h2>"Move {position} of {@moves.size}"</h2>
      <p>
        if position == 0 { "The crust was whole." } else { {caption(lake, @moves[position - 1])} }
      </p>
    </hgroup>
    <Board whole={@whole}>
      <Position
        whole={@whole}
        game={@board}
        own_seat={lake.own_seat}
        own_crystals={lake.own_crystals}
      />
    </Board>
    <div class="controls">
      <button
        class="icon"
        aria-label="Previous move"
        disabled={position == 0}
        on.click={on.go(position - 1)}
      >
        <Icon name={icons.chevron_left}/>
      </button>
      <input
        type="range"
        aria-label="Move"
        min="0"
        max={@moves.size}
        value={position}
        on.input={on.go(value)}
        autofocus
      />
      <button
        class="icon"
        aria-label="Next move"
        disabled={position == @moves.size}
        on.click={on.go(position + 1)}
      >
        <Icon name={icons.chevron_right}/>
      </button>
      <button class.primary={@is_own_turn} on.click={on.go(none)}>
        if @is_own_turn { "Back to your cut" } else { "Back to the game" }
      </button>
    </div>
  </div>
}

// The newest comes first.
pub view MoveList(lake: ShownLake, game: Game, position: Int?, on.go: Int?) {
  live moves = history.moves(game)

  <section class="card stack">
    <h3>"Moves"</h3>
    if @moves.is_empty() { <p class="muted">"Nobody has cut yet."</p> }
    <ol class="moves">
      for i, move in @moves.reversed() key @moves.size - i {
        number = @moves.size - i
        <li>
          <button class="plain" aria-pressed={position == number} on.click={on.go(number)}>
            match move {
              :cut(turn) => <Gem seat={turn.seat}/>
              :sinking(_) => <Icon class="flame" name={icons.flame}/>
            }
            <span class.muted={move is :cut(_)}>{caption(lake, move)}</span>
          </button>
        </li>
      }
    </ol>
  </section>
}

fn caption(lake: ShownLake, move: Move) -> Text {
  match move {
    :cut(turn) => words.of_turn(lake, turn)
    :sinking(round) => words.of_sinking(lake, round)
  }
}
