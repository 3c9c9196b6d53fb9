import test_tabs { css }
import server/private_rows { Private }
import server/saved_state
import server/scenarios { kill, start, wait }
import ../share/game { Game, game_after, Hoard }
import ../share/plate { cut_at, plate_at, squares }
import ../share/setup { Pace, Setup }
import ./account { joined }
import ./lake { Lake, Player }
import ./lobby
import ./main { play }
import ./scenes {
  cut_along, etna, game_seen_by, game_with, hide_at, lake_with, make_cuts, refusal, seen_by,
}
import ./turns

expect even_cut(Crust { plates: [plate_at("A1:B1"), plate_at("A2:E3")] }) == cut_at("A2:E3 2")

test "the clock passes over glass, and takes the next biggest plates in reading order" {
  plates = ["A3:B3", "A1:D2", "C4:D4", "C3:D3"].map(name => plate_at(name))
  quenched = [plate_at("A1:D2"), plate_at("A3:B3")]
  expect even_cut(Crust { plates, quenched }) == cut_at("C3:D3 C")
}

// How long the lake waits for its second player after these cuts.
fn time_allowed(pace: Pace, player: Player, cuts: [Str]) -> Duration? {
  lake = Lake {
    setup: Setup { ..etna, pace },
    host_id: "ann",
    players: [Player { id: "ann", name: "Ann" }, player],
    game: game_after(["A1 A2 A3", "A1 A2 A3"], cuts),
    turn_began: Moment.epoch() + 1h,
  }

  lake.deadline().map(deadline => deadline - lake.turn_began)
}

test "a player gets the time that the host chose, and a finished game has no deadline" {
  bo = Player { id: "bo", name: "Bo" }
  expect Pace.all.map(pace => pace.label) == ["30 seconds", "2 minutes", "1 day"]
  expect Pace.all.filter_map(pace => time_allowed(pace, bo, ["A1:D4 A"])) == [30s, 120s, 24h]
  expect time_allowed(:quick, bo, ["A1:D4 C", "D1:D4 1"]) is none
}

test "a salamander or an absent player is given two seconds, or four after a sinking" {
  player = each(Player { id: "bo", name: "Bo", is_away: true }, Player { id: "Tuff", name: "Tuff" })
  expect time_allowed(:slow, player, ["A1:D4 A"]) == 2s
  expect time_allowed(:slow, player, ["A1:D4 A", "B1:D4 1"]) == 4s
}

test "a person who has a salamander's name is still waited for" {
  expect time_allowed(:quick, Player { id: "bo", name: "Ember" }, ["A1:D4 A"]) == 30s
}

test "when a player's time runs out, and not before, the lake cuts for them"
    with scenarios, test_tabs {
  play(() => {
    (ann, bo) = (joined("ann"), joined("bo"))
    id = game_with([ann, bo], ["A1 A4 D4", "A1 D1 D4"])
    tab = bo.open_tab("/lakes/{id}")
    wait(115.5s)
    expect tab.texts(css("[role=timer]")) == ["0:05"] and tab.is_visible("ann is cutting")

    wait(6s)
    expect tab.is_visible("The lake cut A1–D4 between B and C for ann.")
    expect tab.count(css(".crack.missed")) == 1
    expect refusal(ann, cut_along(id, 0, "A1:D4 A"))
      == "Your time ran out, so the lake cut for you."
  })
}

test "someone who misses two turns in a row isn't waited for again" with scenarios {
  play(() => {
    (ann, bo) = (joined("ann"), joined("bo"))
    id = game_with([ann, bo], ["A1 A4 D4", "A1 D1 D4"])
    make_cuts([ann, bo], id, ["A1:D4 A"])
    wait(121s)
    expect not seen_by(ann, id).players[1].is_away
    wait(121s)
    expect seen_by(ann, id).players.map(player => player.is_away) == [false, true]
  })
}

test "missed turns don't make a player away if they cut in between, or a rival missed one"
    with scenarios {
  play(() => {
    (ann, bo) = (joined("ann"), joined("bo"))
    id = game_with([ann, bo], ["A1 A4 D4", "A1 D1 D4"])
    wait(242s)  // Ann misses a turn, and then Bo does.
    make_cuts([ann, bo], id, ["B1:B4 1", "A1:A4 2"])
    wait(121s)
    expect game_seen_by(ann, id).all_turns().filter(turn => turn.is_missed).map(turn => turn.seat)
      == [0, 1, 0]
    expect seen_by(ann, id).players.all(player => not player.is_away)
  })
}

test "someone who comes back is away again only after two more timeouts" with scenarios {
  play(() => {
    (ann, bo) = (joined("ann"), joined("bo"))
    id = ann.send(Server.lobby.open(Setup { ..etna, pace: :quick }))
    bo.send(Server.lobby.join(id))
    for person in [copy ann, copy bo] { person.send(hide_at(id, "A1 A4 D4")) }
    ann.send(Server.turns.start(id))
    ann.send(Server.turn_clock.set_away(id, true))
    wait(5s)
    ann.send(Server.turn_clock.set_away(id, false))
    make_cuts([ann, bo], id, ["A1:B4 1", "A2:B4 2"])

    wait(30.5s)  // Her time runs out in round 2, and she begins round 3.
    game = game_seen_by(ann, id)
    expect game.all_turns().map(turn => turn.is_missed) == [true, false, false, true]
    expect game.rounds.size == 2 and game.cutter() == 0
    wait(29s)
    expect game_seen_by(ann, id) == game and not seen_by(ann, id).players[0].is_away
    wait(1s)
    expect game_seen_by(ann, id).all_turns().size == 5 and seen_by(ann, id).players[0].is_away
  })
}

type Step = cut | time_out | step_away(Bool) | come_back(Bool)  // The Bool is whether it's Bo.

// The model keeps a tally of each player's timeouts, where the server looks back at their turns.
test "players are away just when a tally of their timeouts says so" (steps: List<Step>) {
  var db = State {}, now = Moment.epoch()
  ids: [Str] = ["ann", "bo"]
  setup = Setup { ..etna, width: 12, height: 12 }
  db.lakes.put("etna", Lake {
    setup,
    host_id: "ann",
    players: ids.map(id => Player { id, name: id }),
    game: Game(setup.whole(), 2),
  })

  for id in ids {
    db.hoards.put(("etna", id), Private(id, Hoard(squares("A12 L1 L12"))))
  }

  var timeouts = [0, 0], is_away = [false, false]
  for step in steps {
    lake = copy db.lakes.get("etna") else never
    game = lake.game else never
    cutter = game.cutter() else return
    match step {
      :cut => {
        var tx = saved_state.fake_tx(ids[cutter], now)
        turns.cut(edit db, edit tx, "etna", game.all_turns().size, even_cut(game.crust))
        timeouts[cutter] = 0
      }
      :time_out => {
        now = lake.deadline() else never
        var tx = saved_state.fake_tx("", now)
        cut_when_due(edit db, edit tx, "etna")
        timeouts[cutter] += 1
        if timeouts[cutter] == 2 { is_away[cutter] = true }
      }
      :step_away(is_bo) | :come_back(is_bo) => {
        (seat, leaves) = (if is_bo { 1 } else { 0 }, step is :step_away(_))
        var tx = saved_state.fake_tx(ids[seat], now)
        set_away(edit db, edit tx, "etna", leaves)
        if is_away[seat] and not leaves { timeouts[seat] = 0 }
        is_away[seat] = leaves
      }
    }

    expect db.lakes.get("etna")?.players.map(player => player.is_away) == is_away[..]
  }
}

test "a cut that races the clock takes the turn or is refused, and never spends the next"
    with scenarios {
  play(() => {
    (ann, bo) = (joined("ann"), joined("bo"))
    id = game_with([ann, bo], ["A1 A4 D4", "A1 D1 D4"])
    make_cuts([ann, bo], id, ["A1:D4 A"])  // Bo now has two turns in a row.
    deadline = seen_by(bo, id).deadline else never
    lead = each(1s, 1ms, 0s, -1ms, -1s)
    wait(deadline - Clock.now() - lead)
    told = refusal(bo, cut_along(id, 1, "A1:A4 1"))
    wait(5s)

    [_, turn] = game_seen_by(ann, id).all_turns() else panic("there should be just two cuts")
    if lead == 1s or lead == -1s { expect turn.is_missed == (lead == -1s) }
    if turn.is_missed {
      expect turn.cut == cut_at("B1:D4 2") and told == "Your time ran out, so the lake cut for you."
    } else {
      expect turn.cut == cut_at("A1:A4 1") and told == "It wasn't refused."
    }
  })
}

test "a player steps away and comes back, and gains no time by it" with scenarios, test_tabs {
  play(() => {
    (ann, bo) = (joined("ann"), joined("bo"))
    id = game_with([ann, bo], ["A1 A4 D4", "A1 D1 D4"])
    deadline = seen_by(ann, id).deadline
    for is_away in [true, false] { ann.send(Server.turn_clock.set_away(id, is_away)) }
    expect seen_by(ann, id).deadline == deadline

    tab = ann.open_tab("/lakes/{id}")
    tab.click("Step away")
    wait(5s)
    expect tab.texts(css(".standing")) == ["Away", "Cutting"]
    tab.click("I'm back")
    make_cuts([ann, bo], id, ["A1:B4 1", "A2:B4 2"])
    wait(1m)
    expect tab.is_visible("Your cut")
  })
}

test "only a player in a running game can step away" with scenarios {
  play(() => {
    ann = joined("ann")
    away = Server.turn_clock.set_away(lake_with([ann]), true)
    expect refusal(ann, away) == "There's no game going on at this lake."
    expect refusal(joined("bo"), away) == "You don't have a seat at this lake."
  })
}

test "a long outage costs just one turn, and a game that everyone has left still ends"
    with scenarios {
  play(() => {
    (ann, bo) = (joined("ann"), joined("bo"))
    id = game_with([ann, bo], ["A1 A4 D4", "A1 D1 D3"])
    kill()
    wait(1h)
    start([])
    wait(10s)
    expect game_seen_by(ann, id).all_turns().size == 1
    wait(10m)
    expect game_seen_by(ann, id).is_over()
  })
}
