// The rules of play in the words that claims use. None of this runs. It's written from the brief
// and NOTES.md, so keep it apart from the code in game.stet that it judges.
import ./crust { Crust, sinks_no_later }
import ./game { Crystal, Game, Round, Seat, Turn }
import ./plate { Cut, Plate, Square }

// ## What one turn does

pub spec fn sunk_since(before: Game, after: Game) -> [Plate] {
  after.rounds[min(before.rounds.size, after.rounds.size)..].map(round => round.sunk)
}

// Apart from the cut, the crust has lost just the plates that the new rounds record.
pub spec fn accounts_for_plates(before: Game, cut: Cut, after: Game) -> Bool {
  (first, second) = cut.pieces()
  is_permutation(
    after.crust.plates + sunk_since(before, after) + [cut.plate],
    before.crust.plates + [first, second],
  )
}

// Any quench is within the player's allowance, and takes a plate that's afloat after their cut,
// isn't yet quenched, and is neither too small nor too big.
pub spec fn may_quench(game: Game, turn: Turn) -> Bool {
  glass = turn.quench else return true
  allowance = game.allowance else return false
  quenches_made(game, turn.seat) < allowance.quenches
    and floats_after(game.crust, turn.cut, glass)
    and not game.crust.quenched.has(glass)
    and 2 <= (glass.right - glass.left) * (glass.bottom - glass.top) <= allowance.max_area
}

// The cut adds its two pieces, and takes away the plate that they came from.
pub spec fn floats_after(crust: Crust, cut: Cut, plate: Plate) -> Bool {
  (first, second) = cut.pieces()
  (crust.plates + [first, second]).count(other => other == plate) > Int(plate == cut.plate)
}

// No glass is cut, and the only new glass is the plate that the turn quenches.
pub spec fn quenches_fairly(before: Game, turn: Turn, after: Game) -> Bool {
  not before.crust.quenched.has(turn.cut.plate)
    and may_quench(before, turn)
    and after.crust.quenched
      == before.crust.quenched + (if turn.quench is some(glass) { [glass] } else { [] })
    and turns_made(after) == turns_made(before) + [turn]
    and after.allowance == before.allowance
}

pub spec fn turns_made(game: Game) -> [Turn] {
  game.rounds.flat_map(round => round.turns) + game.turns
}

pub spec fn quenches_made(game: Game, seat: Seat) -> Int {
  turns_made(game).count(turn => turn.seat == seat and turn.quench is not none)
}

// Each new round's plate was the biggest then afloat. The others sank after it, or still float.
pub spec fn sinks_biggest(before: Game, after: Game) -> Bool {
  every i in before.rounds.size..after.rounds.size {
    sunk = after.rounds[i].sunk
    (every plate in after.crust.plates { sinks_no_later(sunk, plate) })
      and every later in i..after.rounds.size { sinks_no_later(sunk, after.rounds[later].sunk) }
  }
}

// A round ends when everyone has cut, or when only glass and single squares are left, and never
// otherwise. Further rounds follow it at once only if it left nothing to cut.
pub spec fn sinks_when_due(before: Game, after: Game) -> Bool {
  has_everyone_cut = before.turns.size + 1 >= before.order.size
  is_due = has_everyone_cut
    or every plate in after.crust.plates + sunk_since(before, after) { after.crust.is_final(plate) }
  (after.rounds.size > before.rounds.size) == is_due
    and every i in before.rounds.size + 1..after.rounds.size {
      after.crust.is_final(after.rounds[i].sunk) and not after.crust.can_be_cut()
    }
}

pub spec fn is_single(plate: Plate) -> Bool {
  plate.right == plate.left + 1 and plate.bottom == plate.top + 1
}

// The turn joins its own round's cuts, and a new round has none yet.
pub spec fn records_turn(before: Game, turn: Turn, after: Game) -> Bool {
  if after.rounds.get(before.rounds.size) is some(round) {
    round.turns == before.turns + [turn] and after.turns.is_empty()
  } else {
    after.turns == before.turns + [turn] and after.order == before.order
  }
}

pub spec fn exposes_what_it_carried(round: Round, hidden: [Crystal]) -> Bool {
  round.exposed == hidden.filter(crystal => round.sunk.carries(crystal.square))
}

// Whoever began a round ends the next, and the others who are still in keep their order.
pub spec fn passes_first_cut(earlier: [Seat], game: Game, hidden: [Crystal]) -> Bool {
  earlier.size > 0
    and game.order == (earlier[1..] + earlier[..1]).filter(seat => is_afloat(game, hidden, seat))
}

// ## What's true between turns

pub spec fn is_afloat(game: Game, hidden: [Crystal], seat: Seat) -> Bool {
  any crystal in hidden { crystal.seat == seat and game.crust.carries(crystal.square) }
}

// Each square of the lake is on exactly one plate, afloat or sunk, and no other square is on any.
pub spec fn tiles_lake(game: Game, whole: Plate) -> Bool {
  every square: Square {
    game.crust.layers(square) + game.rounds.count(round => round.sunk.carries(square))
      == if whole.carries(square) { 1 } else { 0 }
  }
}

// Those with a crystal afloat each have one place in the order, and have cut in that order.
pub spec fn keeps_order(game: Game, hidden: [Crystal]) -> Bool {
  (every seat: Seat { game.order.has(seat) == is_afloat(game, hidden, seat) })
    and game.order.all_distinct(seat => seat)
    and game.turns.map(turn => turn.seat).is_prefix_of(game.order)
}

// While two players are in, it's someone's turn, and they have something to cut.
pub spec fn can_go_on(game: Game) -> Bool {
  game.order.size < 2 or (game.turns.size < game.order.size and game.crust.can_be_cut())
}

spec fn sank_last(game: Game, hidden: [Crystal], seat: Seat) -> Bool {
  game.rounds.last() is some(round)
    and any crystal in hidden { crystal.seat == seat and round.sunk.carries(crystal.square) }
}

pub spec fn was_in(game: Game, hidden: [Crystal], seat: Seat) -> Bool {
  is_afloat(game, hidden, seat) or sank_last(game, hidden, seat)
}

// No plate sinks once the game is decided, so two players were still in when the latest one did.
pub spec fn stops_in_time(game: Game, hidden: [Crystal]) -> Bool {
  any a: Seat {
    any b: Seat {
      a != b and was_in(game, hidden, a) and was_in(game, hidden, b)
    }
  }
}

// A game starts out like this, and each turn leaves it so.
pub spec fn is_sound(game: Game, whole: Plate, hidden: [Crystal]) -> Bool {
  tiles_lake(game, whole)
    and keeps_order(game, hidden)
    and can_go_on(game)
    and stops_in_time(game, hidden)
    and every round in game.rounds { exposes_what_it_carried(round, hidden) }
}

// No crystal that still floats is ever shown, and none goes under unseen.
pub proof fn shows_just_the_sunken(game: Game, whole: Plate, hidden: [Crystal], crystal: Crystal) {
  require is_sound(game, whole, hidden) and whole.carries(crystal.square)
  claim game.exposed().has(crystal)
    == (hidden.has(crystal) and not game.crust.carries(crystal.square))
}

// ## What quenching never leads to

// The game allows what its lake does, and no plate over a quarter of that lake.
pub spec fn allows(game: Game, whole: Plate, quenches: Int) -> Bool {
  opaque
  allowance = game.allowance else return quenches == 0
  allowance.quenches == quenches and allowance.max_area == whole.area() / 4
}

// Nobody has quenched too often, and each plate that was quenched still floats whole, or sank
// whole.
pub spec fn honors_quenches(game: Game, whole: Plate, quenches: Int) -> Bool {
  allows(game, whole, quenches)
    and (every seat: Seat { quenches_made(game, seat) <= quenches })
    and every turn in turns_made(game) {
      if turn.quench is some(glass) { game.crust.quenched.has(glass) and is_whole(game, glass) }
    }
}

spec fn is_whole(game: Game, plate: Plate) -> Bool {
  game.crust.plates.has(plate) or any round in game.rounds { round.sunk == plate }
}

pub proof fn turns_honor_quenches(
  before: Game,
  after: Game,
  hidden: [Crystal],
  whole: Plate,
  quenches: Int,
) {
  require honors_quenches(before, whole, quenches) and follows(before, after, hidden)
  claim honors_quenches(after, whole, quenches)

  prove every turn: Turn {
    if is_fair_turn(before, turn, after, hidden) { honors_quenches(after, whole, quenches) }
  } by {
    if is_fair_turn(before, turn, after, hidden) {
      one_turn_honors(before, turn, after, whole, quenches)
    }
  }
}

proof fn one_turn_honors(before: Game, turn: Turn, after: Game, whole: Plate, quenches: Int) {
  require honors_quenches(before, whole, quenches) and quenches_fairly(before, turn, after)
  require accounts_for_plates(before, turn.cut, after) and before.rounds.is_prefix_of(after.rounds)
  claim honors_quenches(after, whole, quenches)

  prove every glass in after.crust.quenched {
    if is_whole(before, glass) or turn.quench == glass { is_whole(after, glass) }
  } by {
    if is_whole(before, glass) or turn.quench == glass { stays_whole(before, turn, after, glass) }
  }
}

proof fn stays_whole(before: Game, turn: Turn, after: Game, glass: Plate) {
  require quenches_fairly(before, turn, after) and after.crust.quenched.has(glass)
  require accounts_for_plates(before, turn.cut, after) and before.rounds.is_prefix_of(after.rounds)
  require is_whole(before, glass) or turn.quench == glass
  claim is_whole(after, glass)

  if before.crust.plates.has(glass) or turn.quench == glass {
    prove after.crust.plates.has(glass) or sunk_since(before, after).has(glass)
  }
}

// ## How a game may change

pub spec fn is_opening(game: Game, whole: Plate, player_count: Int) -> Bool {
  2 <= player_count <= 6
    and game.crust.plates == [whole]
    and game.crust.quenched.is_empty()
    and game.turns.is_empty()
    and game.rounds.is_empty()
    and game.order.size == player_count
    and every seat in 0..player_count { game.order[seat] == seat }
}

// All the crystals are on the lake, and each player has some.
pub spec fn is_set_up(whole: Plate, player_count: Int, hidden: [Crystal]) -> Bool {
  (every crystal in hidden {
    crystal.seat < player_count and whole.carries(crystal.square)
  })
    and every seat in 0..player_count {
      any crystal in hidden { crystal.seat == seat }
    }
}

pub proof fn starts_sound(game: Game, whole: Plate, player_count: Int, hidden: [Crystal]) {
  require is_opening(game, whole, player_count) and not is_single(whole)
  require is_set_up(whole, player_count, hidden)
  claim is_sound(game, whole, hidden)
}

pub spec fn is_fair_turn(before: Game, turn: Turn, after: Game, hidden: [Crystal]) -> Bool {
  opaque
  before.order.size >= 2
    and before.order.get(before.turns.size) == turn.seat
    and before.rounds.is_prefix_of(after.rounds)
    and accounts_for_plates(before, turn.cut, after)
    and records_turn(before, turn, after)
    and quenches_fairly(before, turn, after)
    and sinks_when_due(before, after)
    and sinks_biggest(before, after)
    and (every i in before.rounds.size..after.rounds.size {
      exposes_what_it_carried(after.rounds[i], hidden)
    })
    and (after.rounds.size != before.rounds.size + 1
      or passes_first_cut(before.order, after, hidden))
    and every whole: Plate {
      if is_sound(before, whole, hidden) { is_sound(after, whole, hidden) }
    }
}

pub spec fn follows(before: Game, after: Game, hidden: [Crystal]) -> Bool {
  any turn: Turn { is_fair_turn(before, turn, after, hidden) }
}

// ## How a game ends

pub proof fn last_afloat_wins(game: Game, whole: Plate, hidden: [Crystal], winner: Seat) {
  require is_sound(game, whole, hidden)
  claim (game.outcome() == some(:won(winner)))
    == every seat: Seat { is_afloat(game, hidden, seat) == (seat == winner) }

  if game.order.size >= 2 {
    prove is_afloat(game, hidden, game.order[1]) and game.order[0] != game.order[1]
  }
}

pub proof fn last_to_sink_draw(game: Game, whole: Plate, hidden: [Crystal]) {
  require is_sound(game, whole, hidden)
  claim (game.outcome() is some(:drawn(_)))
    == every seat: Seat { not is_afloat(game, hidden, seat) }
  claim if game.outcome() is some(:drawn(seats)) {
    every seat: Seat { seats.has(seat) == sank_last(game, hidden, seat) }
  }

  // Someone who outlasted all the others is never given a mere draw.
  claim if game.outcome() is some(:drawn(seats)) {
    seats.size >= 2 and seats.all_distinct(seat => seat)
  }
}

// Nobody is robbed of the rest of a game.
pub proof fn goes_on_while_two_float(
  game: Game,
  whole: Plate,
  hidden: [Crystal],
  a: Seat,
  b: Seat,
) {
  require is_sound(game, whole, hidden)
  require a != b and is_afloat(game, hidden, a) and is_afloat(game, hidden, b)
  claim game.outcome() is none and game.crust.can_be_cut()
  claim game.cutter() is some(seat)
    and is_afloat(game, hidden, seat)
    and every turn in game.turns { turn.seat != seat }
}
