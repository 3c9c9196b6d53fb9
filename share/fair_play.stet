// The rules of play in the words that claims use. None of this runs. It's written from the brief
// and NOTES.md, so keep it apart from the code in game.stet that it judges.
import ./crust { sinks_no_later }
import ./game { Crystal, Game, Round }
import ./plate { Cut, Plate }

// ## What one turn does

pub spec fn sunk_since(before: Game, after: Game) -> [Plate] {
  after.rounds[min(before.rounds.size, after.rounds.size)..].map(round => round.sunk)
}

// Apart from the cut, the crust has lost just the plates that the new rounds record.
pub spec fn accounts_for_plates(before: Game, cut: Cut, after: Game) -> Bool {
  (first, second) = cut.pieces()
  is_permutation(
    after.crust.plates + sunk_since(before, after) + [cut.plate],
    before.crust.plates + [first, second],
  )
}

// Each new round's plate was the biggest then afloat. The others sank after it, or still float.
pub spec fn sinks_biggest(before: Game, after: Game) -> Bool {
  every i in before.rounds.size..after.rounds.size {
    sunk = after.rounds[i].sunk
    (every plate in after.crust.plates { sinks_no_later(sunk, plate) })
      and every later in i..after.rounds.size { sinks_no_later(sunk, after.rounds[later].sunk) }
  }
}

pub spec fn exposes_what_it_carried(round: Round, hidden: [Crystal]) -> Bool {
  round.exposed == hidden.filter(crystal => round.sunk.carries(crystal.square))
}
