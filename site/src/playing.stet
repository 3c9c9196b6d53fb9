// The board once the game has started. A player can try cuts on it before they make one.
import router
import ../../share/game { Game }
import ../../share/plate { Cut }
import ../../src/lakes { ShownLake }
import ../../src/rematch
import ../../src/turns
import ./board { Board }
import ./countdown { Countdown }
import ./cut_picker { CutList, CutTargets }
import ./position { Position }
import ./words

// A cut that's being tried. It lapses as soon as the game moves on.
data Trial { cut: Cut? = none, cuts_seen: Int = 0 }

fn Trial.at(self, cuts_made: Int) -> Cut? {
  if @cuts_seen == cuts_made { @cut } else { none }
}

pub view Playing(lake: ShownLake, game: Game) {
  var hovered = Trial {}
  var clicked = Trial {}
  live cuts_seen = game.all_turns().size
  live chosen = @clicked.at(@cuts_seen)
  live shown = @chosen else @hovered.at(@cuts_seen)
  live crust = if @shown is some(cut) { game.crust.after(cut) } else { game.crust }
  live preview = Game { ..copy game, crust: @crust }
  live is_own_turn = not game.is_over() and game.cutter() == lake.own_seat
  live whole = lake.setup.whole()

  fn crack() {
    await Server.turns.cut(lake.id, @cuts_seen, @chosen else return)
  }

  <div class="stage" class.own-turn={@is_own_turn}>
    <hgroup role="status">
      <h2>{words.headline(lake, game)}</h2>
      <p>{words.latest_news(lake, game)}</p>
    </hgroup>
    <Board whole={@whole}>
      <Position
        whole={@whole}
        game={@preview}
        own_seat={lake.own_seat}
        own_crystals={lake.own_crystals}
      />
      if @is_own_turn and lake.own_seat is some(seat) {
        <CutTargets
          whole={@whole}
          crust={game.crust}
          seat={seat}
          hovered={@hovered.at(@cuts_seen)}
          chosen={@chosen}
          on.hover={@hovered = Trial { cut: value, cuts_seen: @cuts_seen }}
          on.choose={@clicked = Trial { cut: value, cuts_seen: @cuts_seen }}
        />
      }
    </Board>
    if not game.is_over() {
      <div class="controls">
        if lake.deadline is some(deadline) { <Countdown deadline={deadline}/> }
        <p aria-live="polite">
          if @shown is none { "As things stand, " } else { "If the round ends on this cut, " }
          "{words.forecast(lake, @crust)}."
        </p>
        if @is_own_turn {
          <CutList
            crust={game.crust}
            chosen={@chosen}
            on.choose={@clicked = Trial { cut: value, cuts_seen: @cuts_seen }}
          />
          <button class="primary" disabled={@chosen is none} on.click={await crack()}>
            "Crack it"
          </button>
        }
      </div>
    } else if lake.own_seat is not none {
      <PlayAgain lake={lake}/>
    }
  </div>
}

view PlayAgain(lake: ShownLake) {
  fn go() {
    id = await Server.rematch.play_again(lake.id)
    router.push("/lakes/{id}")
  }

  <div class="controls">
    <p>
      if lake.rematch_host is some(host) {
        "{host} has opened a rematch."
      } else {
        "Pick a move to see how it went, or start on fresh crust."
      }
    </p>
    <button class="primary" on.click={await go()}>"Play again"</button>
  </div>
}
