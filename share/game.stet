// The rules of play. A Game holds only what everyone at the lake may know, so the page gets it
// whole. The hidden crystals are passed to `play`, which keeps none but those that sink.
part secrecy

import json { Json }
import ./crust { Crust }
import ./fair_play
import ./plate { Cut, Plate, Square }
import ./setup { Quenches }

pub const min_players = 2
pub const max_players = 6
pub const crystals_each = 3

// A player's place at the lake. The host's is 0.
pub type Seat = Int where 0 <= it < max_players

// The squares on which one player has hidden their crystals.
pub type Hoard = List<Square> where is_hoard(it), "Choose three different squares."

fn is_hoard(squares: [Square]) -> Bool { squares is [a, b, c] and a != b and a != c and b != c }

pub data Crystal { seat: Seat, square: Square }

// A turn is missed if the player didn't choose its cut.
pub data Turn { seat: Seat, cut: Cut, is_missed: Bool = false, quench: Plate? = none }

// A round that's over, with the one plate that sank and the crystals that went down on it.
pub data Round { turns: List<Turn>, sunk: Plate, exposed: List<Crystal> }

// How many plates each player may quench, and how big those may be.
pub data Allowance { quenches: Quenches, max_area: Int }

pub data Game {
  crust: Crust,
  order: List<Seat>,       // who is still in, in the order that they cut this round
  turns: List<Turn> = [],  // this round's so far
  rounds: List<Round> = [],
  allowance: Allowance? = none,  // none on a lake that has no quenches
}

pub Crystal is Json
pub Turn is Json
pub Round is Json
pub Allowance is Json
pub Game is Json

pub type Outcome = won(Seat) | drawn(List<Seat>)

pub type Foul =
  | game_over
  | out_of_turn
  | no_such_plate
  | cuts_glass
  | no_quench_left
  | quench_not_afloat
  | quenched_already
  | quench_too_small
  | quench_too_big

pub fn Game.new(whole: Plate, player_count: Int, quenches: Quenches = 0) -> Game {
  require min_players <= player_count <= max_players

  // The host cuts first, and then the others in the order that they sat down.
  claim fair_play.is_opening(result, whole, player_count)
  claim fair_play.allows(result, whole, quenches)

  Game {
    crust: Crust { plates: [whole] },
    order: List.filled_by(player_count, seat => Seat(seat)),
    allowance: if quenches > 0 { Allowance { quenches, max_area: whole.area() / 4 } } else { none },
  }
}

pub fn Game.is_over(self) -> Bool { @order.size < 2 }

// Whose turn it is.
pub fn Game.cutter(self) -> Seat? {
  if @is_over() { none } else { @order.get(@turns.size) }
}

pub fn Game.all_turns(self) -> List<Turn> { @rounds.flat_map(round => round.turns) + @turns }
pub fn Game.exposed(self) -> List<Crystal> { @rounds.flat_map(round => round.exposed) }

pub fn Game.crystals_left(self, seat: Seat) -> Int {
  crystals_each - @exposed().count(crystal => crystal.seat == seat)
}

pub fn Game.quenches_left(self, seat: Seat) -> Int {
  allowance = @allowance else return 0
  allowance.quenches - @all_turns().count(turn => turn.seat == seat and turn.quench is not none)
}

// If nobody is left, those whose last crystals sank together have drawn.
pub fn Game.outcome(self) -> Outcome? {
  if not @is_over() { return none }
  if @order.first() is some(winner) { return :won(winner) }
  last_seats = (try @rounds.last()).exposed.map(crystal => crystal.seat)
  :drawn(Set.of(last_seats).keys().sorted())
}

pub fn Game.foul(self, turn: Turn) -> Foul? {
  claim (result is none)
    == (@order.size >= 2
      and @order.get(@turns.size) == turn.seat
      and @crust.plates.has(turn.cut.plate)
      and not @crust.quenched.has(turn.cut.plate)
      and fair_play.may_quench(self, turn))

  cutter = @cutter() else return :game_over
  if cutter != turn.seat { return :out_of_turn }
  if not @crust.plates.has(turn.cut.plate) { return :no_such_plate }
  if @crust.quenched.has(turn.cut.plate) { return :cuts_glass }

  glass = turn.quench else return none
  if @quenches_left(turn.seat) <= 0 { return :no_quench_left }
  cracked = @crust.after(turn.cut)
  prove cracked.plates.has(glass) == fair_play.floats_after(@crust, turn.cut, glass)
  @quench_foul(cracked, glass)
}

// `cracked` is the crust that the move's cut leaves.
fn Game.quench_foul(self, cracked: Crust, plate: Plate) -> Foul? {
  allowance = @allowance else return :no_quench_left
  if not cracked.plates.has(plate) { return :quench_not_afloat }
  if cracked.quenched.has(plate) { return :quenched_already }
  if plate.area() < 2 { return :quench_too_small }
  if plate.area() > allowance.max_area { return :quench_too_big }
  none
}

// The plates that a player may quench along with this cut, in reading order.
pub fn Game.quenchable(self, seat: Seat, cut: Cut) -> List<Plate> {
  claim if @foul(Turn { seat, cut }) is none {
    every plate: Plate {
      result.has(plate) == (@foul(Turn { seat, cut, quench: plate }) is none)
    }
  }

  if @quenches_left(seat) <= 0 { return [] }
  cracked = @crust.after(cut)
  allowed = cracked.plates.filter(plate => @quench_foul(cracked, plate) is none)
  allowed.sorted_by(plate => (plate.top, plate.left))
}

// Makes a cut and any quench, and then ends the round if it was the last.
pub fn Game.play(edit self, turn: Turn, hidden: [Crystal]) {
  require @foul(turn) is none

  // These are the parts of `is_fair_turn`, which the prover takes one at a time.
  claim (old @rounds).is_prefix_of(@rounds)
  claim fair_play.accounts_for_plates(old self, turn.cut, self)
  claim fair_play.records_turn(old self, turn, self)
  claim fair_play.quenches_fairly(old self, turn, self)
  claim fair_play.sinks_when_due(old self, self)
  claim fair_play.sinks_biggest(old self, self)
  claim every i in old @rounds.size..@rounds.size {
    fair_play.exposes_what_it_carried(@rounds[i], hidden)
  }

  claim if @rounds.size == old @rounds.size + 1 {
    fair_play.passes_first_cut(old @order, self, hidden)
  }

  claim every whole: Plate {
    if fair_play.is_sound(old self, whole, hidden) { fair_play.is_sound(self, whole, hidden) }
  }

  // This sums those up. The server proves it of each change to a saved game.
  claim fair_play.is_fair_turn(old self, turn, self, hidden)

  @crust = @crust.after(turn.cut, turn.quench)
  @turns.push(turn)
  prove if fair_play.keeps_order(old self, hidden) { fair_play.keeps_order(self, hidden) }
  if @turns.size < @order.size and @crust.can_be_cut() { return }

  spec cut_plates = @crust.plates
  @end_round(hidden)
  prove every plate: Plate {
    cut_plates.has(plate) == (@crust.plates + fair_play.sunk_since(old self, self)).has(plate)
  }

  // Once only glass and single squares are left, rounds pass without cuts.
  while not @is_over() and not @crust.can_be_cut() {
    invariant (old @rounds).is_prefix_of(@rounds)
    invariant @rounds.flat_map(round => round.turns) + @turns
      == (old @rounds).flat_map(round => round.turns) + old @turns + [turn]
    invariant if fair_play.keeps_order(old self, hidden) {
      fair_play.keeps_order(self, hidden) and fair_play.stops_in_time(self, hidden)
    }

    invariant fair_play.sinks_biggest(old self, self) and fair_play.sinks_when_due(old self, self)
    invariant is_permutation(@crust.plates + fair_play.sunk_since(old self, self), cut_plates)

    spec sunk_before = fair_play.sunk_since(old self, self)
    spec afloat_before = @crust.plates
    @end_round(hidden)
    prove every plate in @crust.plates { afloat_before.has(plate) }
    prove @crust.is_final(@rounds[@rounds.size - 1].sunk) and not @crust.can_be_cut()
    prove fair_play.sunk_since(old self, self) == sunk_before + [@rounds[@rounds.size - 1].sunk]
  }
}

fn Game.end_round(edit self, hidden: [Crystal]) {
  claim @crust.quenched == old @crust.quenched and @allowance == old @allowance

  // The biggest plate leaves the crust, and is the one that's recorded. Earlier rounds stay as they
  // were.
  claim @rounds.last() is some(round)
    and (old @crust).is_biggest(round.sunk)
    and is_permutation(@crust.plates + [round.sunk], old @crust.plates)
    and @rounds == old @rounds + [round]
    and fair_play.exposes_what_it_carried(round, hidden)

  claim @rounds.last()?.turns == old @turns and @turns.is_empty()
  claim every whole: Plate {
    if fair_play.tiles_lake(old self, whole) { fair_play.tiles_lake(self, whole) }
  }

  claim fair_play.passes_first_cut(old @order, self, hidden)
  claim if fair_play.keeps_order(old self, hidden) { fair_play.keeps_order(self, hidden) }
  claim if fair_play.keeps_order(old self, hidden) and old @order.size >= 2 {
    fair_play.stops_in_time(self, hidden)
  } by {
    prove fair_play.was_in(self, hidden, (old @order)[0])
      and fair_play.was_in(self, hidden, (old @order)[1])
  }

  sunk = @crust.sink()
  exposed = hidden.filter(crystal => sunk.carries(crystal.square))
  @rounds.push(Round { turns: replace(edit @turns, []), sunk, exposed })

  // The last cut is the strongest, so it goes to whoever has just had the first.
  rotated = @order[1..] + @order[..1]
  @order = rotated.filter(seat => {
    hidden.any(crystal => crystal.seat == seat and @crust.carries(crystal.square))
  })
}
