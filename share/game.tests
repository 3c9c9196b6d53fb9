import random
import ./plate { cut_at, move_at, plate_at, square, squares }

// Each text is one player's squares, as in "A1 B1 C1".
pub fn crystals_at(hoards: [Str]) -> List<Crystal> {
  var hidden = List<Crystal>()
  for seat, names in hoards {
    for place in squares(names) { hidden.push(Crystal { seat, square: place }) }
  }

  hidden
}

// Plays these moves on a lake of 4 by 4, each by whoever's turn it is.
pub fn game_after(hoards: [Str], moves: [Str], quenches: Quenches = 0) -> Game {
  var game = Game(plate_at("A1:D4"), hoards.size, quenches)
  for name in moves { game.play(next_turn(game, name), crystals_at(hoards)) }
  game
}

fn next_turn(game: Game, name: Str) -> Turn {
  (cut, quench) = move_at(name)
  Turn { seat: game.cutter() else never, cut, quench }
}

test "the biggest plate sinks after the last cut, and exposes only what it carried" {
  game = game_after(["A1 B2 D4", "A4 B2 D1"], ["A1:D4 A", "B1:D4 1"])
  expect game.rounds.map(round => round.sunk) == [plate_at("B2:D4")]
  expect game.exposed() == crystals_at(["B2 D4", "B2"])
  expect (game.crystals_left(0), game.crystals_left(1)) == (1, 2)
  expect game.outcome() is none
}

test "whoever began a round ends the next, and a player who is out is skipped" {
  cuts: [Str] = ["A1:D4 A", "B1:D4 1", "A1:A4 2"]
  expect game_after(["A1 A2 A3", "A1 A2 A3", "A1 A2 A3"], cuts).order == [1, 2, 0]
  expect game_after(["A1 A2 A3", "B2 C3 D4", "A1 A2 A3"], cuts).order == [2, 0]
}

test "the last player with a crystal afloat wins, and then nobody may cut" {
  game = game_after(["B2 C3 D4", "B2 C3 A1"], ["A1:D4 A", "B1:D4 1"])
  expect game.outcome() == some(:won(1))
  expect game.foul(Turn { seat: each(0, 1), cut: cut_at("A1:A4 1") }) == :game_over
}

test "the last two players draw if they sink together, without one who sank before them" {
  cuts: [Str] = ["A1:D4 A", "B1:D4 1", "B1:D1 B", "C1:D1 C", "A1:A4 3"]
  expect game_after(["A1 A2 A3", "B2 C3 D4", "A1 A2 D4"], cuts).outcome() == some(:drawn([0, 2]))
}

test "a cut is a foul out of turn, or on a plate that has been cut or has sunk" {
  game = game_after(["A1 A2 A3", "A1 A2 A3"], ["A1:D4 A", "B1:D4 1"])
  expect game.foul(Turn { seat: 0, cut: cut_at("A1:A4 1") }) == :out_of_turn
  expect game.foul(Turn { seat: 1, cut: cut_at(each("A1:D4 2", "B2:D4 2")) }) == :no_such_plate
}

test "when nothing is left to cut, squares sink in reading order, one in each round" {
  plates = [plate_at("A3"), plate_at("C1:D1"), plate_at("A2")]
  var game = Game { crust: Crust { plates }, order: [0, 1] }
  game.play(Turn { seat: 0, cut: cut_at("C1:D1 C") }, crystals_at(["C1 A3", "A2"]))
  expect game.rounds.map(round => round.sunk.name()) == ["C1", "D1", "A2"]
  expect game.outcome() == some(:won(0))
}

test "a player may quench either new piece or an older plate, of up to a quarter of the lake" {
  game = game_after(["A1 A2 A3", "A1 A2 A3", "A1 A2 A3"], ["A1:D4 A", "B1:D4 1"], quenches: 1)
  expect game.quenchable(2, cut_at("A1:A4 2")).map(plate => plate.name())
    == ["A1–A2", "B1–D1", "A3–A4"]
  expect game.quenchable(2, cut_at("B1:D1 B")).map(plate => plate.name()) == ["A1–A4", "C1–D1"]
}

test "each unfair quench is its own foul, and so is a cut of glass" {
  hoards: [Str] = ["A1 A2 A3", "A1 A2 A3"]
  game = game_after(hoards, ["A1:D4 A + A1:A4"], quenches: 1)
  expect game.foul(next_turn(game, "A1:A4 2")) == :cuts_glass
  expect game.foul(next_turn(game, "B1:D4 1 + A1:A4")) == :quenched_already
  expect game.foul(next_turn(game, "B1:D4 1 + B2:D4")) == :quench_too_big
  expect game.foul(next_turn(game, "B1:D4 1 + B1:C1")) == :quench_not_afloat

  later = game_after(hoards, ["A1:D4 A", "B1:D4 1"], quenches: 1)
  expect later.foul(next_turn(later, "A1:A4 1 + A1")) == :quench_too_small
  expect later.foul(next_turn(later, "A1:A4 1 + A1:A4")) == :quench_not_afloat
  expect later.foul(next_turn(later, "A1:A4 1 + B2:D4")) == :quench_not_afloat

  spent = each(
    game_after(hoards, ["A1:D4 A", "B1:D4 1 + B1:D1"], 1),
    game_after(hoards, ["A1:D4 A", "B1:D4 1"]),
  )
  expect spent.foul(next_turn(spent, "A1:A4 2 + A1:A2")) == :no_quench_left
}

test "a plate may be quenched by the move that sinks it" {
  moves: [Str] = ["A1:D4 A", "B1:D4 1", "B1:D1 B", "C1:D1 C + A1:A4"]
  game = game_after(["A1 A2 A3", "A1 A2 D1"], moves, quenches: 1)
  expect game.rounds.last()?.sunk == plate_at("A1:A4") and game.outcome() == some(:won(1))
  expect (game.quenches_left(0), game.quenches_left(1)) == (0, 1)
}

test "when the last plate that could be cut sinks, the glass follows it, biggest first" {
  moves: [Str] = ["A1:D4 1 + A1:D1", "A2:D4 A + A2:A4"]
  game = game_after(["A1 B1 A2", "A1 B1 C1"], moves, quenches: 1)
  expect game.rounds.map(round => round.sunk.name()) == ["B2–D4", "A1–D1"]
  expect game.outcome() == some(:won(0))
}

// The proof in secrecy.stet would say nothing if its two games were the same whatever was moved.
test "moving a crystal changes a game only if it sinks in one of them" {
  game = game_after(["A1 A2 D4", "A1 A2 D4"], ["A1:D4 A"])
  turn = Turn { seat: 1, cut: cut_at("B1:D4 1") }
  (moved, is_same) = each(("C1 A4 D4", true), ("A1 A2 D3", false), ("A1 B2 D4", false))
  (real, other) =
    play_both(game, turn, crystals_at(["A1 A2 D4", "A1 A2 D4"]), crystals_at(["A1 A2 D4", moved]))
  expect (real == other) == is_same
}

// ## A plain model
// It knows nothing of rectangles. It labels each square with its plate, or none once it has sunk.

type Model { width: Int, labels: List<Int?>, next_label: Int = 1, glass: List<Int?> = [] }

fn Model.label(self, place: Square) -> Int? { @labels[place.row * @width + place.column] }

fn Model.cut(edit self, cut: Cut) {
  target = @label(Square { column: cut.plate.left, row: cut.plate.top })
  expect not @glass.has(target)
  for i in 0..@labels.size {
    position = if cut.direction is :down { i % @width } else { i / @width }
    if @labels[i] == target and position >= cut.line { @labels[i] = @next_label }
  }

  @next_label += 1
}

fn Model.size_of(self, label: Int?) -> Int {
  if label is none { 0 } else { @labels.count(other => other == label) }
}

fn Model.can_cut(self, label: Int?) -> Bool { @size_of(label) >= 2 and not @glass.has(label) }

fn Model.can_quench(self, label: Int?) -> Bool {
  @can_cut(label) and 4 * @size_of(label) <= @labels.size
}

fn Model.quench(edit self, plate: Plate) {
  label = @label(Square { column: plate.left, row: plate.top })
  expect @can_quench(label) and @size_of(label) == plate.area()
  expect plate.squares().all(place => @label(place) == label)
  @glass.push(label)
}

// The labels are in reading order, so the first of the biggest wins a tie.
fn Model.sink(edit self) {
  var biggest: Int? = none
  for label in @labels {
    if @size_of(label) > @size_of(biggest) { biggest = label }
  }

  @labels = @labels.map(label => if label == biggest { none } else { label })
}

// `stages` has the game as it opened, and after each cut.
pub data RandomGame { whole: Plate, hidden: List<Crystal>, stages: List<Game> }

pub fn random_turn(edit rng: random.Rng, game: Game, seat: Seat) -> Turn {
  cut = rng.choice(game.crust.cuts()) else panic("a player has a turn, but nothing to cut")
  quench = if rng.below(3) == 0 { none } else { rng.choice(game.quenchable(seat, cut)) }
  Turn { seat, cut, quench }
}

pub fn random_game(
  seed: u32,
  columns: u8,
  rows: u8,
  players: u8,
  quenches: Quenches,
) -> RandomGame {
  var rng = random.new(seed)
  whole = Plate { left: 0, top: 0, right: 4 + Int(columns) % 5, bottom: 4 + Int(rows) % 5 }
  var game = Game(whole, 2 + Int(players) % 5, quenches), hidden = List<Crystal>()
  for seat in game.order {
    for place in rng.sample(whole.squares(), 3) { hidden.push(Crystal { seat, square: place }) }
  }

  var stages: List<Game> = [game]
  while game.cutter() is some(seat) {
    game.play(random_turn(edit rng, game, seat), hidden)
    stages.push(game)
  }

  RandomGame { whole, hidden, stages }
}

test "random games go as the plain model says" (
  seed: u32,
  columns: u8,
  rows: u8,
  players: u8,
  quenches: Quenches,
) {
  RandomGame { whole, hidden, stages } = random_game(seed, columns, rows, players, quenches)
  expect_as_modeled(stages.last() else never, whole, quenches, hidden)
}

// Plays a finished game's moves on the model, and compares each round and the outcome.
pub fn expect_as_modeled(game: Game, whole: Plate, quenches: Quenches, take hidden: List<Crystal>) {
  var order = List.filled_by(hidden.size / 3, seat => Seat(seat)), last_in = copy order
  var model = Model { width: whole.width(), labels: List.filled(whole.area(), some(0)) }
  var unspent = List.filled(order.size, Int(quenches))
  for round in game.rounds {
    expect order.size >= 2 and round.turns.map(turn => turn.seat) == order[..round.turns.size]
    for turn in round.turns {
      model.cut(turn.cut)
      if turn.quench is some(plate) {
        model.quench(plate)
        unspent[turn.seat] -= 1
      }
    }

    expect round.turns.size == order.size or not model.labels.any(label => model.can_cut(label))

    model.sink()
    expect round.exposed == hidden.filter(crystal => model.label(crystal.square) is none)
    hidden.retain(crystal => model.label(crystal.square) is not none)
    last_in = order.sorted()
    first = order.remove(0)
    order.push(first)
    order.retain(seat => hidden.any(crystal => crystal.seat == seat))
  }

  for seat, left in unspent { expect left >= 0 and game.quenches_left(seat) == left }
  expect order.size <= 1 and game.order == order
  expect game.outcome()
    == some(if order is [winner] { Outcome.won(winner) } else { :drawn(last_in) })
  expect whole.squares().all(place => game.crust.carries(place) == (model.label(place) is not none))
}
