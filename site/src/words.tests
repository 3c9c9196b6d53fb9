import ../../share/game { random_game }
import ../../share/plate { Square }
import ../../share/setup { Quenches, Setup }

// The forecast reads nothing of a lake but the reader's crystals.
fn seen_with(own_crystals: List<Square>) -> ShownLake {
  ShownLake {
    id: "etna",
    setup: Setup { name: "Etna", width: 4, height: 4, pace: :steady },
    upheavals: 0,
    players: [],
    game: none,
    deadline: none,
    own_seat: 0,
    own_crystals,
    asked_again: none,
    is_host: true,
    is_removed: false,
    removed: [],
    rematch_host: none,
  }
}

// Sinks a plate, and compares what came of it with what the reader was told.
fn expect_true_forecast(before: Crust, own: List<Square>) {
  told = forecast(seen_with(own), before)
  var after = copy before
  sunk = after.sink()
  expect told.starts_with("{sunk.name()} sinks")
  expect told.contains("on a tie") == after.plates.any(plate => plate.area() == sunk.area())
  is_last_cut = not after.plates.is_empty() and not after.can_be_cut()
  are_single = after.plates.all(plate => plate.area() == 1)
  expect told.contains("single squares") == (is_last_cut and are_single)
  expect told.contains("no more cuts") == (is_last_cut and not are_single)

  kept = own.count(square => after.carries(square))
  lost = own.count(square => before.carries(square)) - kept
  expect told.contains("every crystal") == (lost > 0 and kept == 0)
  expect told.contains("{lost} of your crystals") == (lost > 0 and kept > 0)
  expect told.contains("none of your crystals") == (lost == 0 and kept > 0)
}

test "each forecast in a random game says what a sinking would do, for every cut that can be tried" (
  seed: u32,
  columns: u8,
  rows: u8,
  players: u8,
  quenches: Quenches,
) {
  played = random_game(seed, columns, rows, players, quenches)
  own = played.hidden.filter(crystal => crystal.seat == 0).map(crystal => crystal.square)
  for game in played.stages {
    seat = game.cutter() else break
    expect_true_forecast(game.crust, own)
    for cut in game.crust.cuts() {
      expect_true_forecast(game.crust.after(cut), own)
      expect_true_forecast(game.crust.after(cut, game.quenchable(seat, cut).last()), own)
    }
  }
}
