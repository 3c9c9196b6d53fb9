// The board once the game has started. A player can try moves on it before they make one.
import router
import ../../share/game { Game }
import ../../share/plate { Cut, Plate }
import ../../share/writing { isolated }
import ../../src/lakes { ShownLake }
import ../../src/rematch
import ../../src/turns
import ./board { Board }
import ./countdown { Countdown }
import ./cut_picker { CutList, CutTargets }
import ./position { Position }
import ./quench_picker { QuenchList, QuenchTargets }
import ./shown_game { ShownGame }
import ./words

// A move that's being tried. It lapses as soon as the game moves on.
data Trial {
  cut: Cut? = none,
  quench: Plate? = none,
  is_pointing: Bool = false,  // whether a press on the board picks the quench, and not the cut
  cuts_seen: Int = 0,
}

fn Trial.at(self, cuts_made: Int) -> Trial {
  if @cuts_seen == cuts_made { self } else { Trial {} }
}

pub view Playing(shown: ShownGame, on.skip) {
  var hovered = Trial {}
  var clicked = Trial {}
  live cuts_seen = shown.game.all_turns().size
  live chosen = @clicked.at(@cuts_seen)
  live tried = @chosen.cut else @hovered.at(@cuts_seen).cut
  live crust = if @tried is some(cut) {
    shown.game.crust.after(cut, @chosen.quench)
  } else {
    shown.game.crust
  }

  live preview = Game { ..copy shown.game, crust: @crust }
  live quenchable = quenchable_after(shown.game, @chosen.cut)
  live whole = shown.lake.setup.whole()

  fn choose_cut(cut: Cut?) {
    is_kept =
      @chosen.quench is some(plate) and quenchable_after(shown.game, cut)?.has(plate) == true
    @clicked = Trial {
      cut,
      quench: if is_kept { @chosen.quench } else { none },
      cuts_seen: @cuts_seen,
    }
  }

  fn choose_quench(quench: Plate?) { @clicked = Trial { ..@chosen, quench, is_pointing: false } }

  fn crack() {
    await Server.turns.cut(shown.lake.id, @cuts_seen, @chosen.cut else return, @chosen.quench)
  }

  <div class="stage" class.own-turn={shown.is_own_turn()}>
    <hgroup role="status">
      <h2>{words.headline(shown)}</h2>
      <p>{words.latest_news(shown)}</p>
    </hgroup>
    <Board whole={@whole}>
      <Position
        whole={@whole}
        game={@preview}
        own_seat={shown.lake.own_seat}
        own_crystals={shown.lake.own_crystals}
        quenchable={@quenchable else []}
      />
      if shown.is_own_turn() and shown.lake.own_seat is some(seat) {
        <CutTargets
          whole={@whole}
          crust={shown.game.crust}
          seat={seat}
          hovered={@hovered.at(@cuts_seen).cut}
          chosen={@chosen.cut}
          on.hover={@hovered = Trial { cut: value, cuts_seen: @cuts_seen }}
          on.choose={choose_cut(value)}
        />
        if @chosen.is_pointing and @quenchable is some(plates) {
          <QuenchTargets
            whole={@whole}
            plates={plates}
            on.choose={choose_quench(if value == @chosen.quench { none } else { value })}
          />
        }
      }
    </Board>
    match shown.phase {
      :finale => {
        <div class="controls">
          // This comes first, so that a late press on it doesn't land on Play again.
          <button on.click={on.skip()}>"Skip to the result"</button>
          <p>"There are no more cuts. Plates sink, biggest first, until the game is decided."</p>
        </div>
      }
      :cutting(_) => {
        <div class="controls">
          if shown.lake.deadline is some(deadline) { <Countdown deadline={deadline}/> }
          <p aria-live="polite">
            if @tried is none {
              "As things stand, "
            } else if @crust.can_be_cut() {
              "If the round ends on this cut, "
            } else {
              "Nothing would be left to cut, so "
            }
            "{words.forecast(shown.lake, @crust)}."
          </p>
          if shown.is_own_turn() {
            <CutList crust={shown.game.crust} chosen={@chosen.cut} on.choose={choose_cut(value)}/>
            <button class="primary" disabled={@chosen.cut is none} on.click={await crack()}>
              if @chosen.quench is none { "Crack it" } else { "Crack and quench" }
            </button>
            if shown.lake.own_seat is some(seat) and shown.game.quenches_left(seat) > 0 {
              <QuenchList
                plates={@quenchable}
                chosen={@chosen.quench}
                is_pointing={@chosen.is_pointing}
                on.point={@clicked.is_pointing = value}
                on.choose={choose_quench(value)}
              />
            }
          }
        </div>
      }
      :over(_) => if shown.lake.own_seat is not none { <PlayAgain lake={shown.lake}/> }
    }
  </div>
}

fn quenchable_after(game: Game, cut: Cut?) -> List<Plate>? {
  game.quenchable(try game.cutter(), try cut)
}

view PlayAgain(lake: ShownLake) {
  fn go() {
    id = await Server.rematch.play_again(lake.id)
    router.push("/lakes/{id}")
  }

  <div class="controls">
    <p>
      if lake.rematch_host is some(host) {
        "{isolated(host)} has opened a rematch."
      } else {
        "Pick a move to see how it went, or start on fresh crust."
      }
    </p>
    <button class="primary" on.click={await go()}>"Play again"</button>
  </div>
}
