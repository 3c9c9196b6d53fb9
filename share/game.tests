import random
import ./plate { cut_at, plate_at, square, squares }

// Each text is one player's squares, as in "A1 B1 C1".
pub fn crystals_at(hoards: [Str]) -> List<Crystal> {
  var hidden = List<Crystal>()
  for seat, names in hoards {
    for place in squares(names) { hidden.push(Crystal { seat, square: place }) }
  }

  hidden
}

// Plays these cuts on a lake of 4 by 4, each by whoever's turn it is.
pub fn game_after(hoards: [Str], cuts: [Str]) -> Game {
  var game = Game(plate_at("A1:D4"), hoards.size)
  for name in cuts {
    game.play(Turn { seat: game.cutter() else never, cut: cut_at(name) }, crystals_at(hoards))
  }

  game
}

test "the biggest plate sinks after the last cut, and exposes only what it carried" {
  game = game_after(["A1 B2 D4", "A4 B2 D1"], ["A1:D4 A", "B1:D4 1"])
  expect game.rounds.map(round => round.sunk) == [plate_at("B2:D4")]
  expect game.exposed() == crystals_at(["B2 D4", "B2"])
  expect (game.crystals_left(0), game.crystals_left(1)) == (1, 2)
  expect game.outcome() is none
}

test "whoever began a round ends the next, and a player who is out is skipped" {
  cuts: [Str] = ["A1:D4 A", "B1:D4 1", "A1:A4 2"]
  expect game_after(["A1 A2 A3", "A1 A2 A3", "A1 A2 A3"], cuts).order == [1, 2, 0]
  expect game_after(["A1 A2 A3", "B2 C3 D4", "A1 A2 A3"], cuts).order == [2, 0]
}

test "the last player with a crystal afloat wins, and then nobody may cut" {
  game = game_after(["B2 C3 D4", "B2 C3 A1"], ["A1:D4 A", "B1:D4 1"])
  expect game.outcome() == some(:won(1))
  expect game.foul(Turn { seat: each(0, 1), cut: cut_at("A1:A4 1") }) == :game_over
}

test "the last two players draw if they sink together, without one who sank before them" {
  cuts: [Str] = ["A1:D4 A", "B1:D4 1", "B1:D1 B", "C1:D1 C", "A1:A4 3"]
  expect game_after(["A1 A2 A3", "B2 C3 D4", "A1 A2 D4"], cuts).outcome() == some(:drawn([0, 2]))
}

test "a cut is a foul out of turn, or on a plate that has been cut or has sunk" {
  game = game_after(["A1 A2 A3", "A1 A2 A3"], ["A1:D4 A", "B1:D4 1"])
  expect game.foul(Turn { seat: 0, cut: cut_at("A1:A4 1") }) == :out_of_turn
  expect game.foul(Turn { seat: 1, cut: cut_at(each("A1:D4 2", "B2:D4 2")) }) == :no_such_plate
}

test "when nothing is left to cut, squares sink in reading order, one in each round" {
  plates = [plate_at("A3"), plate_at("C1:D1"), plate_at("A2")]
  var game = Game { crust: Crust { plates }, order: [0, 1] }
  game.play(Turn { seat: 0, cut: cut_at("C1:D1 C") }, crystals_at(["C1 A3", "A2"]))
  expect game.rounds.map(round => round.sunk.name()) == ["C1", "D1", "A2"]
  expect game.outcome() == some(:won(0))
}

// The proof in secrecy.stet would say nothing if its two games were the same whatever was moved.
test "moving a crystal changes a game only if it sinks in one of them" {
  game = game_after(["A1 A2 D4", "A1 A2 D4"], ["A1:D4 A"])
  turn = Turn { seat: 1, cut: cut_at("B1:D4 1") }
  (moved, is_same) = each(("C1 A4 D4", true), ("A1 A2 D3", false), ("A1 B2 D4", false))
  (real, other) =
    play_both(game, turn, crystals_at(["A1 A2 D4", "A1 A2 D4"]), crystals_at(["A1 A2 D4", moved]))
  expect (real == other) == is_same
}

// ## A plain model
// It knows nothing of rectangles. It labels each square with its plate, or none once it has sunk.

type Model { width: Int, labels: List<Int?>, next_label: Int = 1 }

fn Model.label(self, place: Square) -> Int? { @labels[place.row * @width + place.column] }

fn Model.cut(edit self, cut: Cut) {
  target = @label(Square { column: cut.plate.left, row: cut.plate.top })
  for i in 0..@labels.size {
    position = if cut.direction is :down { i % @width } else { i / @width }
    if @labels[i] == target and position >= cut.line { @labels[i] = @next_label }
  }

  @next_label += 1
}

fn Model.size_of(self, label: Int?) -> Int {
  if label is none { 0 } else { @labels.count(other => other == label) }
}

// The labels are in reading order, so the first of the biggest wins a tie.
fn Model.sink(edit self) {
  var biggest: Int? = none
  for label in @labels {
    if @size_of(label) > @size_of(biggest) { biggest = label }
  }

  @labels = @labels.map(label => if label == biggest { none } else { label })
}

// `stages` has the game as it opened, and after each cut.
pub data RandomGame { whole: Plate, hidden: List<Crystal>, stages: List<Game> }

pub fn random_game(seed: u32, columns: u8, rows: u8, players: u8) -> RandomGame {
  var rng = random.new(seed)
  whole = Plate { left: 0, top: 0, right: 4 + Int(columns) % 5, bottom: 4 + Int(rows) % 5 }
  var game = Game(whole, 2 + Int(players) % 5), hidden = List<Crystal>()
  for seat in game.order {
    for place in rng.sample(whole.squares(), 3) { hidden.push(Crystal { seat, square: place }) }
  }

  var stages: List<Game> = [game]
  while game.cutter() is some(seat) {
    cut = rng.choice(game.crust.cuts()) else panic("a player has a turn, but nothing to cut")
    game.play(Turn { seat, cut }, hidden)
    stages.push(game)
  }

  RandomGame { whole, hidden, stages }
}

test "random games go as the plain model says" (seed: u32, columns: u8, rows: u8, players: u8) {
  RandomGame { whole, hidden, stages } = random_game(seed, columns, rows, players)
  expect_as_modeled(stages.last() else never, whole, hidden)
}

// Plays a finished game's cuts on the model, and compares each round and the outcome.
pub fn expect_as_modeled(game: Game, whole: Plate, take hidden: List<Crystal>) {
  var order = List.filled_by(hidden.size / 3, seat => Seat(seat)), last_in = copy order
  var model = Model { width: whole.width(), labels: List.filled(whole.area(), some(0)) }
  for round in game.rounds {
    expect order.size >= 2 and round.turns.map(turn => turn.seat) == order[..round.turns.size]
    for turn in round.turns { model.cut(turn.cut) }
    expect round.turns.size == order.size or model.labels.all(label => model.size_of(label) <= 1)

    model.sink()
    expect round.exposed == hidden.filter(crystal => model.label(crystal.square) is none)
    hidden.retain(crystal => model.label(crystal.square) is not none)
    last_in = order.sorted()
    first = order.remove(0)
    order.push(first)
    order.retain(seat => hidden.any(crystal => crystal.seat == seat))
  }

  expect order.size <= 1 and game.order == order
  expect game.outcome()
    == some(if order is [winner] { Outcome.won(winner) } else { :drawn(last_in) })
  expect whole.squares().all(place => game.crust.carries(place) == (model.label(place) is not none))
}
