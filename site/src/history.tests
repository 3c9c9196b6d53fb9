import ../../share/game { random_game }
import ../../share/setup { Quenches, Setup }

test "a replay of a random game draws what the players saw after each cut" (
  seed: u32,
  columns: u8,
  rows: u8,
  players: u8,
  quenches: Quenches,
) {
  played = random_game(seed, columns, rows, players, quenches)
  all_moves = moves(played.stages.last() else never)
  (width, height) = (played.whole.width(), played.whole.height())
  setup = Setup { name: "Etna", width, height, pace: :steady, quenches }
  for seen in played.stages {
    board = board_after(setup, played.stages[0].order.size, all_moves[..moves(seen).size])
    expect board == seen
  }
}
