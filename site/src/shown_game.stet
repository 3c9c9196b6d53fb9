// A game as the page shows it at one moment, which in a finale is behind the saved one.
import ../../share/game { Game, Outcome, Seat }
import ../../src/lakes { ShownLake }

// In a finale nobody has a turn, and nobody has won or drawn yet.
pub type Phase = cutting(Seat) | finale | over(Outcome)

// `game` is always `lake.game`, so no view can give away a result that hasn't been shown.
pub type ShownGame {
  pub readonly lake: ShownLake,
  pub readonly game: Game,
  pub readonly phase: Phase,
}

// This is none until the game starts.
pub fn ShownGame.latest(lake: ShownLake) -> ShownGame? {
  game = try lake.game
  phase: Phase = match game.cutter() {
    some(seat) => :cutting(seat)
    none => :over(game.outcome() else panic("it's someone's turn until the game is over"))
  }

  ShownGame { lake, game, phase }
}

pub fn ShownGame.in_finale(lake: ShownLake, stage: Game) -> ShownGame {
  ShownGame { lake: ShownLake { ..lake, game: stage }, game: stage, phase: :finale }
}

pub fn ShownGame.is_own_turn(self) -> Bool { @phase is :cutting(seat) and seat == @lake.own_seat }
