import test_tabs { css }
import server/scenarios { wait }
import ../share/game { Crystal, Outcome }
import ../share/plate { cut_at, plate_at, square, squares }
import ../share/setup { Quenches, Setup }
import ./account { joined }
import ./lake { Lake }
import ./main { play }
import ./referee
import ./rematch
import ./scenes { etna, game_seen_by, hide_at, lake_with, refusal }
import ./turn_clock
import ./turns

test "a salamander cuts its crystals free of the biggest plate, or else leaves that whole" {
  crust = Crust { plates: [plate_at("A1:A4"), plate_at("B1:D4")] }
  expect choose_cut(crust, squares("B4 C4 D4")) == cut_at("B1:D4 3")
  expect choose_cut(crust, squares("A4")) == cut_at("A1:A4 3")
}

test "a salamander goes by its own crystals, wherever its rival's are" {
  var db = State {}
  for (id, names) in [("Ember", "A4 B4 C4"), ("ann", each("A1 A2 A3", "D1 D2 D3", "A4 B4 C4"))] {
    db.hoards.put(("etna", id), Private(id, Hoard(squares(names))))
  }

  players = ["Ember", "ann"].map(id => Player { id, name: id })
  lake = Lake { setup: etna, host_id: "ann", players, game: Game(etna.whole(), 2) }
  referee.take_salamanders_turn(edit db, "etna", lake, 0, Moment.epoch())
  expect db.lakes.get("etna")?.game?.turns.first()?.cut == cut_at("A1:D4 3")
}

// Ann hides in a corner, and cuts it free if she can. Otherwise she cuts as the clock would.
fn corner_cut(edit rng: random.Rng, crust: Crust, corner: Square) -> Cut {
  var cuts = crust.cuts().filter(cut => cut.plate.carries(corner))
  rng.shuffle(edit cuts)  // so that she breaks ties either way
  best = cuts.min_by(cut => {
    (first, second) = cut.pieces()
    if first.carries(corner) { first.area() } else { second.area() }
  })

  best else turn_clock.even_cut(crust)
}

// How each of 500 games between that Ann and a salamander comes out.
fn against_corner(name: Str, quenches: Quenches, seed: u32) -> List<Outcome> {
  var rng = random.new(seed), outcomes = List<Outcome>()
  (whole, corner) = (plate_at("A1:H6"), square(name))
  for _ in 0..500 {
    anns = [corner] + rng.sample(whole.squares().filter(other => other != corner), 2)
    own = rng.sample(whole.squares(), 3)
    hidden = anns.map(place => Crystal { seat: 0, square: place })
      + own.map(place => Crystal { seat: 1, square: place })
    var game = Game(whole, 2, quenches)
    while game.cutter() is some(seat) {
      turn = if seat == 0 {
        Turn { seat, cut: corner_cut(edit rng, game.crust, corner) }
      } else {
        choose_turn(game, seat, own)
      }

      expect game.foul(turn) is none
      game.play(turn, hidden)
    }

    outcomes.push(game.outcome() else never)
  }

  outcomes
}

test "a salamander that can quench beats a player who hides in a bottom corner" {
  outcomes = against_corner(each("H6", "A6"), 2, each(1, 2))
  expect outcomes.count(outcome => outcome == :won(1)) >= 250
}

test "without quenches, a salamander never beats the bottom right corner" {
  expect not against_corner("H6", 0, 1).has(:won(1))
}

// What a salamander in the second seat quenches, after this first turn of Ann's, if it then
// cuts off row 1 to the left of hers.
fn quenched_after(name: Str, own: Str, is_missed: Bool = false) -> Plate? {
  var game = Game(plate_at("A1:H6"), 2, 2)
  cut = cut_at(name)
  game.play(Turn { seat: 0, cut, is_missed }, [])
  choose_quench(game, 1, Cut { plate: cut.pieces().0, direction: :across, line: 1 }, squares(own))
}

test "a salamander quenches what a rival cut free, and not what the clock did, or all that it has" {
  expect quenched_after("A1:H6 G", "A1 A2 H1") == plate_at("H1:H6")
  expect quenched_after("A1:H6 G", "A1 A2 H1", is_missed: true) is none
  expect quenched_after("A1:H6 D", "A1 A2 A3") is none
  expect quenched_after("A1:H6 G", "H1 H3 H6") is none
}

test "only the host adds a salamander, which is ready at once" with scenarios, test_tabs {
  play(() => {
    (ann, bo) = (joined("ann"), joined("bo"))
    id = lake_with([ann, bo])
    expect refusal(bo, Server.salamanders.add(id)) == "Only the host can do that."

    ann.send(Server.salamanders.add(id))
    tab = ann.open_tab("/lakes/{id}")
    tab.click("Add a computer player")
    tab.click("Remove Ember")
    expect tab.texts(css(".player-name")) == ["ann (you)", "bo", "Scoria (salamander)"]
    expect tab.texts(css(".players .badge")) == ["Choosing", "Choosing", "Ready"]
  })
}

// All else is the same in these games, so they'd come out alike if a host could learn where a
// salamander always hides.
test "a salamander hides in new places at each lake, and in each rematch" with scenarios {
  play(() => {
    ann = joined("ann")
    var ids = List.filled_by(4, _ => lake_with([ann]))
    for id in ids { ann.send(Server.salamanders.add(id)) }
    for _ in 0..2 {
      for id in ids {
        ann.send(hide_at(id, "A4 C4 D4"))
        ann.send(Server.turns.start(id))
      }

      wait(10m)
      games = ids.map(id => game_seen_by(ann, id))
      expect games.any(game => game != games[0])
      ids = ids.map(id => ann.send(Server.rematch.play_again(id)))
    }
  })
}

test "five salamanders play out a game on the largest lake" with scenarios {
  set_time_limit(2m)
  play(() => {
    ann = joined("ann")
    quenches: Quenches = each(0, 3)
    id = ann.send(Server.lobby.open(Setup { ..etna, width: 12, height: 12, quenches }))
    for _ in 0..5 { ann.send(Server.salamanders.add(id)) }
    expect refusal(ann, Server.salamanders.add(id)) == "Every seat at this lake is taken."

    ann.send(hide_at(id, "A1 F6 L12"))
    ann.send(Server.turns.start(id))
    ann.send(Server.turn_clock.set_away(id, true))
    wait(10m)
    game = game_seen_by(ann, id)
    expect game.is_over() and game.all_turns().all(turn => turn.is_missed == (turn.seat == 0))
    expect game.crust.quenched.is_empty() == (quenches == 0) and game.quenches_left(0) == quenches
  })
}
