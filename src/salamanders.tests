import test_tabs { css }
import server/scenarios { wait }
import ../share/game { Game }
import ../share/plate { cut_at, plate_at, squares }
import ../share/setup { Setup }
import ./account { joined }
import ./lake { Lake }
import ./main { play }
import ./referee
import ./rematch
import ./scenes { etna, game_seen_by, hide_at, lake_with, refusal }
import ./turn_clock
import ./turns

test "a salamander cuts its crystals free of the biggest plate, or else leaves that whole" {
  crust = Crust { plates: [plate_at("A1:A4"), plate_at("B1:D4")] }
  expect choose_cut(crust, squares("B4 C4 D4")) == cut_at("B1:D4 3")
  expect choose_cut(crust, squares("A4")) == cut_at("A1:A4 3")
}

test "a salamander goes by its own crystals, wherever its rival's are" {
  var db = State {}
  for (id, names) in [("Ember", "A4 B4 C4"), ("ann", each("A1 A2 A3", "D1 D2 D3", "A4 B4 C4"))] {
    db.hoards.put(("etna", id), Private(id, Hoard(squares(names))))
  }

  players = ["Ember", "ann"].map(id => Player { id, name: id })
  lake = Lake { setup: etna, host_id: "ann", players, game: Game(etna.whole(), 2) }
  referee.take_salamanders_turn(edit db, "etna", lake, 0, Moment.epoch())
  expect db.lakes.get("etna")?.game?.turns.first()?.cut == cut_at("A1:D4 3")
}

test "only the host adds a salamander, which is ready at once" with scenarios, test_tabs {
  play(() => {
    (ann, bo) = (joined("ann"), joined("bo"))
    id = lake_with([ann, bo])
    expect refusal(bo, Server.salamanders.add(id)) == "Only the host can do that."

    ann.send(Server.salamanders.add(id))
    tab = ann.open_tab("/lakes/{id}")
    tab.click("Add a computer player")
    tab.click("Remove Ember")
    expect tab.texts(css(".player-name")) == ["ann (you)", "bo", "Scoria (salamander)"]
    expect tab.texts(css(".players .badge")) == ["Choosing", "Choosing", "Ready"]
  })
}

// All else is the same in these games, so they'd come out alike if a host could learn where a
// salamander always hides.
test "a salamander hides in new places at each lake, and in each rematch" with scenarios {
  play(() => {
    ann = joined("ann")
    var ids = List.filled_by(4, _ => lake_with([ann]))
    for id in ids { ann.send(Server.salamanders.add(id)) }
    for _ in 0..2 {
      for id in ids {
        ann.send(hide_at(id, "A4 C4 D4"))
        ann.send(Server.turns.start(id))
      }

      wait(10m)
      games = ids.map(id => game_seen_by(ann, id))
      expect games.any(game => game != games[0])
      ids = ids.map(id => ann.send(Server.rematch.play_again(id)))
    }
  })
}

test "five salamanders play out a game on the largest lake" with scenarios {
  set_time_limit(2m)
  play(() => {
    ann = joined("ann")
    id = ann.send(Server.lobby.open(Setup { ..etna, width: 12, height: 12 }))
    for _ in 0..5 { ann.send(Server.salamanders.add(id)) }
    expect refusal(ann, Server.salamanders.add(id)) == "Every seat at this lake is taken."

    ann.send(hide_at(id, "A1 F6 L12"))
    ann.send(Server.turns.start(id))
    ann.send(Server.turn_clock.set_away(id, true))
    wait(10m)
    game = game_seen_by(ann, id)
    expect game.is_over() and game.all_turns().all(turn => turn.is_missed == (turn.seat == 0))
  })
}
