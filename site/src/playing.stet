// The board once the game has started. A player can try moves on it before they make one.
import router
import ../../share/game { Game }
import ../../share/plate { Cut, Plate }
import ../../share/writing { isolated }
import ../../src/lakes { ShownLake }
import ../../src/rematch
import ../../src/turns
import ./board { Board }
import ./countdown { Countdown }
import ./cut_picker { CutList, CutTargets }
import ./position { Position }
import ./quench_picker { QuenchList, QuenchTargets }
import ./words

// A move that's being tried. It lapses as soon as the game moves on.
data Trial {
  cut: Cut? = none,
  quench: Plate? = none,
  is_pointing: Bool = false,  // whether a press on the board picks the quench, and not the cut
  cuts_seen: Int = 0,
}

fn Trial.at(self, cuts_made: Int) -> Trial {
  if @cuts_seen == cuts_made { self } else { Trial {} }
}

// In a finale, `game` is the stage of it that's being shown.
pub view Playing(lake: ShownLake, game: Game, is_finale: Bool, on.skip) {
  var hovered = Trial {}
  var clicked = Trial {}
  live cuts_seen = game.all_turns().size
  live chosen = @clicked.at(@cuts_seen)
  live shown = @chosen.cut else @hovered.at(@cuts_seen).cut
  live crust = if @shown is some(cut) { game.crust.after(cut, @chosen.quench) } else { game.crust }
  live preview = Game { ..copy game, crust: @crust }
  live is_own_turn = not is_finale and not game.is_over() and game.cutter() == lake.own_seat
  live quenchable = quenchable_after(game, @chosen.cut)
  live whole = lake.setup.whole()

  fn choose_cut(cut: Cut?) {
    is_kept = @chosen.quench is some(plate) and quenchable_after(game, cut)?.has(plate) == true
    @clicked = Trial {
      cut,
      quench: if is_kept { @chosen.quench } else { none },
      cuts_seen: @cuts_seen,
    }
  }

  fn choose_quench(quench: Plate?) { @clicked = Trial { ..@chosen, quench, is_pointing: false } }

  fn crack() {
    await Server.turns.cut(lake.id, @cuts_seen, @chosen.cut else return, @chosen.quench)
  }

  <div class="stage" class.own-turn={@is_own_turn}>
    <hgroup role="status">
      <h2>{words.headline(lake, game, is_finale)}</h2>
      <p>{words.latest_news(lake, game, is_finale)}</p>
    </hgroup>
    <Board whole={@whole}>
      <Position
        whole={@whole}
        game={@preview}
        own_seat={lake.own_seat}
        own_crystals={lake.own_crystals}
        quenchable={@quenchable else []}
      />
      if @is_own_turn and lake.own_seat is some(seat) {
        <CutTargets
          whole={@whole}
          crust={game.crust}
          seat={seat}
          hovered={@hovered.at(@cuts_seen).cut}
          chosen={@chosen.cut}
          on.hover={@hovered = Trial { cut: value, cuts_seen: @cuts_seen }}
          on.choose={choose_cut(value)}
        />
        if @chosen.is_pointing and @quenchable is some(plates) {
          <QuenchTargets
            whole={@whole}
            plates={plates}
            on.choose={choose_quench(if value == @chosen.quench { none } else { value })}
          />
        }
      }
    </Board>
    if is_finale {
      <div class="controls">
        // This comes first, so that a late press on it doesn't land on Play again.
        <button on.click={on.skip()}>"Skip to the result"</button>
        <p>"There are no more cuts. Plates sink, biggest first, until the game is decided."</p>
      </div>
    } else if not game.is_over() {
      <div class="controls">
        if lake.deadline is some(deadline) { <Countdown deadline={deadline}/> }
        <p aria-live="polite">
          if @shown is none {
            "As things stand, "
          } else if @crust.can_be_cut() {
            "If the round ends on this cut, "
          } else {
            "Nothing would be left to cut, so "
          }
          "{words.forecast(lake, @crust)}."
        </p>
        if @is_own_turn {
          <CutList crust={game.crust} chosen={@chosen.cut} on.choose={choose_cut(value)}/>
          <button class="primary" disabled={@chosen.cut is none} on.click={await crack()}>
            if @chosen.quench is none { "Crack it" } else { "Crack and quench" }
          </button>
          if lake.own_seat is some(seat) and game.quenches_left(seat) > 0 {
            <QuenchList
              plates={@quenchable}
              chosen={@chosen.quench}
              is_pointing={@chosen.is_pointing}
              on.point={@clicked.is_pointing = value}
              on.choose={choose_quench(value)}
            />
          }
        }
      </div>
    } else if lake.own_seat is not none {
      <PlayAgain lake={lake}/>
    }
  </div>
}

fn quenchable_after(game: Game, cut: Cut?) -> List<Plate>? {
  game.quenchable(try game.cutter(), try cut)
}

view PlayAgain(lake: ShownLake) {
  fn go() {
    id = await Server.rematch.play_again(lake.id)
    router.push("/lakes/{id}")
  }

  <div class="controls">
    <p>
      if lake.rematch_host is some(host) {
        "{isolated(host)} has opened a rematch."
      } else {
        "Pick a move to see how it went, or start on fresh crust."
      }
    </p>
    <button class="primary" on.click={await go()}>"Play again"</button>
  </div>
}
