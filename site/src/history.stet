// A game as a row of moves, any of which can be gone back to.
import ../../share/game { Game, Round, Turn }
import ../../share/setup { Setup }

pub type Move = cut(Turn) | sinking(Round)

pub fn moves(game: Game) -> List<Move> {
  var all = List<Move>()
  for round in game.rounds {
    for turn in round.turns { all.push(:cut(turn)) }
    all.push(:sinking(round))
  }

  for turn in game.turns { all.push(:cut(turn)) }
  all
}

// The game after these moves.
pub fn board_after(setup: Setup, player_count: Int, made: [Move]) -> Game {
  var game = Game(setup.whole(), player_count, setup.quenches)
  for move in made {
    match move {
      :cut(turn) => {
        game.crust = game.crust.after(turn.cut, turn.quench)
        game.turns.push(turn)
      }
      :sinking(round) => {
        game.crust.plates.retain(plate => plate != round.sunk)
        game.turns.clear()
        game.rounds.push(round)
        game.order =
          (game.order[1..] + game.order[..1]).filter(seat => game.crystals_left(seat) > 0)
      }
    }
  }

  game
}
