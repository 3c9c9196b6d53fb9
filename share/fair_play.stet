// The rules of play in the words that claims use. None of this runs. It's written from the brief
// and NOTES.md, so keep it apart from the code in game.stet that it judges.
import ./crust { sinks_no_later }
import ./game { Crystal, Game, Round, Seat }
import ./plate { Cut, Plate, Square }

// ## What one turn does

pub spec fn sunk_since(before: Game, after: Game) -> [Plate] {
  after.rounds[min(before.rounds.size, after.rounds.size)..].map(round => round.sunk)
}

// Apart from the cut, the crust has lost just the plates that the new rounds record.
pub spec fn accounts_for_plates(before: Game, cut: Cut, after: Game) -> Bool {
  (first, second) = cut.pieces()
  is_permutation(
    after.crust.plates + sunk_since(before, after) + [cut.plate],
    before.crust.plates + [first, second],
  )
}

// Each new round's plate was the biggest then afloat. The others sank after it, or still float.
pub spec fn sinks_biggest(before: Game, after: Game) -> Bool {
  every i in before.rounds.size..after.rounds.size {
    sunk = after.rounds[i].sunk
    (every plate in after.crust.plates { sinks_no_later(sunk, plate) })
      and every later in i..after.rounds.size { sinks_no_later(sunk, after.rounds[later].sunk) }
  }
}

pub spec fn exposes_what_it_carried(round: Round, hidden: [Crystal]) -> Bool {
  round.exposed == hidden.filter(crystal => round.sunk.carries(crystal.square))
}

// Whoever began a round ends the next, and the others who are still in keep their order.
pub spec fn passes_first_cut(earlier: [Seat], game: Game, hidden: [Crystal]) -> Bool {
  earlier.size > 0 and game.order == (earlier[1..] + earlier[..1]).filter(seat => is_afloat(game, hidden, seat))
}

// ## What's true between turns

pub spec fn is_afloat(game: Game, hidden: [Crystal], seat: Seat) -> Bool {
  any crystal in hidden { crystal.seat == seat and game.crust.carries(crystal.square) }
}

// Each square of the lake is on exactly one plate, afloat or sunk, and no other square is on any.
pub spec fn tiles_lake(game: Game, whole: Plate) -> Bool {
  every square: Square {
    game.crust.layers(square) + game.rounds.count(round => round.sunk.carries(square))
      == if whole.carries(square) { 1 } else { 0 }
  }
}

// Those with a crystal afloat each have one place in the order, and have cut in that order.
pub spec fn keeps_order(game: Game, hidden: [Crystal]) -> Bool {
  (every seat: Seat { game.order.has(seat) == is_afloat(game, hidden, seat) })
    and game.order.all_distinct(seat => seat)
    and game.turns.map(turn => turn.seat).is_prefix_of(game.order)
}

// While two players are in, it's someone's turn, and they have something to cut.
pub spec fn can_go_on(game: Game) -> Bool {
  game.order.size < 2 or (game.turns.size < game.order.size and game.crust.can_be_cut())
}
