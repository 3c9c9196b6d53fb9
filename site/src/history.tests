import ../../share/game { random_game }
import ../../share/setup { Quenches }

test "a replay of a random game draws what the players saw after each cut" (
  seed: u32,
  columns: u8,
  rows: u8,
  players: u8,
  quenches: Quenches,
) {
  played = random_game(seed, columns, rows, players, quenches)
  all_moves = moves(played.stages.last() else never)
  for seen in played.stages {
    board = board_after(played.whole, played.stages[0].order.size, all_moves[..moves(seen).size])
    expect board.crust == seen.crust and board.rounds == seen.rounds and board.turns == seen.turns
    expect board.order.sorted() == seen.order.sorted()
  }
}
