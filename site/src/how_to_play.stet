// The rules, with pictures of a small game that the real rules play out.
import ../../share/game { Crystal, Game, Turn }
import ../../share/plate { Cut, Plate, Square }
import ./board { Board }
import ./layout { Shell }
import ./position { Position }
import ./sign_in { SignInForm }

view RulesScreen() at "/rules" in Shell {
  <title>"How to play"</title>
  <main class="flow">
    <h1>"How to play"</h1>
    <Steps/>
    <Quenching/>
    <section>
      <h2>"The finer points"</h2>
      <ul>
        <li>
          "The number on a plate is its area. The plate that glows red would sink if the round ended now."
        </li>
        <li>
          "If plates tie, the one whose top left corner is highest sinks, and then the one furthest left."
        </li>
        <li>
          "The last cut of a round is the strongest, so whoever began one round ends the next."
        </li>
        <li>
          "A player with no crystal afloat is out, and cuts no more. If the last players sink together, they draw."
        </li>
        <li>
          "Once every plate is quenched or a single square, the round ends there. Plates then go on sinking, one in each round."
        </li>
        <li>
          "If your time runs out, the lake halves the biggest plate that can still be cut, and quenches nothing. Miss two turns in a row, and it stops waiting until you say you're back."
        </li>
        <li>"A crystal that never sinks is never shown, even after the game."</li>
      </ul>
    </section>
  </main>
}

view Quenching() {
  <section>
    <h2>"Quenching"</h2>
    <div class="quench-lesson">
      <figure>
        <Board whole={whole}>
          <Position whole={whole} game={quench_example()} own_seat={none} own_crystals={[]}/>
        </Board>
        <figcaption class="muted">
          "One player cut column F free, so the next quenched it. Whatever it carries is now stuck on a plate of 4."
        </figcaption>
      </figure>
      <ul>
        <li>"The host gives every player up to three quenches for the whole game."</li>
        <li>
          "Along with your cut, you may spend one to turn a plate to glass. Glass has streaks, and can never be cut again."
        </li>
        <li>
          "It can be any plate that's afloat after your cut, even a new piece, from two squares up to a quarter of the lake."
        </li>
        <li>
          "Glass still sinks only when it's the biggest. But the plates round it keep getting smaller, so quench one that a rival seems to be guarding."
        </li>
      </ul>
    </div>
  </section>
}

// What a visitor sees at any address.
pub view Welcome() {
  <main class="flow">
    <div class="welcome">
      <hgroup>
        <h1>"The Biggest Plate Sinks"</h1>
        <p>
          "A cutting game on a lava lake, for two to six friends. Split the crust to keep your hidden crystals afloat, without giving away where they are."
        </p>
      </hgroup>
      <SignInForm/>
    </div>
    <Steps/>
  </main>
}

view Steps() {
  <ol class="steps">
    <Step cuts_made={0} title="1. Hide three crystals">
      "Nobody else can see them. A rival may even pick the same square."
    </Step>
    <Step cuts_made={2} title="2. Crack the crust">
      "In turn, each player splits one plate along a grid line. Every cut is a clue."
    </Step>
    <Step cuts_made={3} title="3. The biggest plate sinks">
      "It takes its crystals with it. The last player with one afloat wins."
    </Step>
  </ol>
}

view Step(cuts_made: Int, title: Str, children: view()) {
  own = hidden.filter(crystal => crystal.seat == 0).map(crystal => crystal.square)

  <li>
    <Board whole={whole}>
      <Position whole={whole} game={example(cuts_made)} own_seat={0} own_crystals={own}/>
    </Board>
    <h2>{title}</h2>
    <p class="muted">children()</p>
  </li>
}

const whole = Plate { left: 0, top: 0, right: 6, bottom: 4 }

const hidden: List<Crystal> = [
  Crystal { seat: 0, square: Square { column: 1, row: 1 } },
  Crystal { seat: 0, square: Square { column: 0, row: 3 } },
  Crystal { seat: 0, square: Square { column: 4, row: 2 } },
  Crystal { seat: 1, square: Square { column: 4, row: 2 } },
  Crystal { seat: 2, square: Square { column: 2, row: 3 } },
]

const cuts: List<Cut> = [
  Cut { plate: whole, direction: :down, line: 2 },
  Cut { plate: Plate { ..whole, left: 2 }, direction: :across, line: 1 },
  Cut { plate: Plate { ..whole, right: 2 }, direction: :across, line: 2 },
]

fn example(cuts_made: Int) -> Game {
  var game = Game(whole, cuts.size)
  for seat, cut in cuts[..cuts_made] { game.play(Turn { seat, cut }, hidden) }
  game
}

fn quench_example() -> Game {
  var game = Game(whole, cuts.size, quenches: 1)
  first = Cut { plate: whole, direction: :down, line: 5 }
  (rest, column) = first.pieces()
  game.play(Turn { seat: 0, cut: first }, hidden)
  game.play(
    Turn { seat: 1, cut: Cut { plate: rest, direction: :down, line: 2 }, quench: column },
    hidden,
  )
  game
}
