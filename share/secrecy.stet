// The proof that the game which a cut leads to tells nothing of the crystals that are still afloat.
// Nothing calls this.
part of game

// The two lists differ only in where on this crust some crystals lie.
pub spec fn differ_only_on(crust: Crust, hidden: [Crystal], moved: [Crystal]) -> Bool {
  hidden.size == moved.size and every i in 0..hidden.size {
    hidden[i] == moved[i]
      or (hidden[i].seat == moved[i].seat
        and crust.carries(hidden[i].square)
        and crust.carries(moved[i].square))
  }
}

// No plates overlap.
pub spec fn is_flat(crust: Crust) -> Bool {
  every square: Square { crust.layers(square) <= 1 }
}

pub proof fn sound_games_are_flat(game: Game, whole: Plate, hidden: [Crystal]) {
  require fair_play.is_sound(game, whole, hidden)
  claim is_flat(game.crust)
}

// Two games that differ only in where the surviving crystals lie come out just the same.
pub fn play_both(game: Game, turn: Turn, hidden: [Crystal], moved: [Crystal]) -> (Game, Game) {
  claim if is_flat(game.crust) and differ_only_on(result.0.crust, hidden, moved) {
    result.0 == result.1
  }

  var real = copy game, other = copy game
  real.play(turn, hidden)
  other.play(turn, moved)
  proof if real.rounds.size > game.rounds.size
      and is_flat(game.crust)
      and differ_only_on(real.crust, hidden, moved) {
    passes = Game.play.given(game, turn, hidden).passes()
    shared = min(passes, Game.play.given(game, turn, moved).passes())
    prove real == Game.play.given(game, turn, hidden).after(passes).self
    prove other
      == Game.play.given(game, turn, moved).after(Game.play.given(game, turn, moved).passes()).self
    shrinks(game, turn, hidden, shared, passes)
    differ_on_more(
      real.crust,
      Game.play.given(game, turn, hidden).after(shared).self.crust,
      hidden,
      moved,
    )
    same_passes(game, turn, hidden, moved, shared)
    prove passes == Game.play.given(game, turn, moved).passes()
  }

  (real, other)
}

// ## Lemmas

proof fn differ_on_more(crust: Crust, larger: Crust, hidden: [Crystal], moved: [Crystal]) {
  require differ_only_on(crust, hidden, moved)
  require every square: Square { crust.layers(square) <= larger.layers(square) }
  claim differ_only_on(larger, hidden, moved)
}

proof fn same_exposed(crust: Crust, sunk: Plate, hidden: [Crystal], moved: [Crystal]) {
  require differ_only_on(crust, hidden, moved)
  require every square: Square { not (sunk.carries(square) and crust.carries(square)) }
  claim hidden.filter(crystal => sunk.carries(crystal.square))
    == moved.filter(crystal => sunk.carries(crystal.square))

  if hidden.size > 0 {
    same_exposed(crust, sunk, hidden[..hidden.size - 1], moved[..moved.size - 1])
  }
}

proof fn same_afloat(game: Game, hidden: [Crystal], moved: [Crystal]) {
  require differ_only_on(game.crust, hidden, moved)
  claim every seat: Seat {
    fair_play.is_afloat(game, hidden, seat) == fair_play.is_afloat(game, moved, seat)
  }
}

// What `end_round` does.
spec fn ends_round(before: Game, after: Game, hidden: [Crystal]) -> Bool {
  after.rounds.last() is some(round)
    and after.rounds == before.rounds + [round]
    and round.turns == before.turns
    and after.turns.is_empty()
    and after.allowance == before.allowance
    and fair_play.exposes_what_it_carried(round, hidden)
    and fair_play.passes_first_cut(before.order, after, hidden)
    and every square: Square {
      before.crust.layers(square) == after.crust.layers(square) + Int(round.sunk.carries(square))
    }
}

proof fn same_round(before: Game, real: Game, other: Game, hidden: [Crystal], moved: [Crystal]) {
  require is_flat(before.crust) and differ_only_on(real.crust, hidden, moved)
  require ends_round(before, real, hidden) and ends_round(before, other, moved)
  require real.crust == other.crust and real.rounds.last()?.sunk == other.rounds.last()?.sunk
  claim real == other

  // The crystals decide only who stays in, and what's exposed.
  same_afloat(real, hidden, moved)
  if real.rounds.last() is some(round) { same_exposed(real.crust, round.sunk, hidden, moved) }
  filter_same(
    before.order[1..] + before.order[..1],
    seat => fair_play.is_afloat(real, hidden, seat),
    seat => fair_play.is_afloat(other, moved, seat),
  )
}

// The crust only shrinks as the loop in `play` goes round.
proof fn shrinks(game: Game, turn: Turn, hidden: [Crystal], earlier: Int, later: Int) {
  require 0 <= earlier <= later and Game.play.given(game, turn, hidden).reaches(later)
  decreases later
  claim every square: Square {
    Game.play.given(game, turn, hidden).after(later).self.crust.layers(square)
      <= Game.play.given(game, turn, hidden).after(earlier).self.crust.layers(square)
      <= game.crust.layers(square)
  }

  if later > 0 {
    shrinks(game, turn, hidden, min(earlier, later - 1), later - 1)
  }
}

proof fn same_passes(game: Game, turn: Turn, hidden: [Crystal], moved: [Crystal], n: Int) {
  require n >= 0 and is_flat(game.crust)
  require Game.play.given(game, turn, hidden).reaches(n)
  require Game.play.given(game, turn, moved).reaches(n)
  require differ_only_on(Game.play.given(game, turn, hidden).after(n).self.crust, hidden, moved)
  decreases n
  claim Game.play.given(game, turn, hidden).after(n).self
    == Game.play.given(game, turn, moved).after(n).self

  real = Game.play.given(game, turn, hidden).after(n).self
  other = Game.play.given(game, turn, moved).after(n).self
  if n == 0 {
    turns = real.rounds.last()?.turns else []
    same_round(
      Game { ..game, crust: game.crust.after(turn.cut, turn.quench), turns },
      real,
      other,
      hidden,
      moved,
    )
  } else {
    shrinks(game, turn, hidden, n - 1, n)
    same_passes(game, turn, hidden, moved, n - 1)
    same_round(Game.play.given(game, turn, hidden).after(n - 1).self, real, other, hidden, moved)
  }
}
