import test_tabs { css }
import server/scenarios { kill, start, wait }
import ../share/plate { cut_at, plate_at }
import ./account { joined }
import ./main { play }
import ./scenes { cut_along, game_seen_by, game_with, lake_with, make_cuts, refusal, seen_by }

expect even_cut(Crust { plates: [plate_at("A1:B1"), plate_at("A2:E3")] }) == cut_at("A2:E3 2")

test "when a player's time runs out, and not before, the lake cuts for them"
    with scenarios, test_tabs {
  play(() => {
    (ann, bo) = (joined("ann"), joined("bo"))
    id = game_with([ann, bo], ["A1 A4 D4", "A1 D1 D4"])
    tab = bo.open_tab("/lakes/{id}")
    wait(115.5s)
    expect tab.texts(css("[role=timer]")) == ["0:05"] and tab.is_visible("ann is cutting")

    wait(6s)
    expect tab.is_visible("The lake cut A1–D4 between B and C for ann.")
    expect tab.count(css(".crack.missed")) == 1
    expect refusal(ann, cut_along(id, 0, "A1:D4 A"))
      == "Your time ran out, so the lake cut for you."
  })
}

test "someone who misses two turns in a row isn't waited for again" with scenarios {
  play(() => {
    (ann, bo) = (joined("ann"), joined("bo"))
    id = game_with([ann, bo], ["A1 A4 D4", "A1 D1 D4"])
    make_cuts([ann, bo], id, ["A1:D4 A"])
    wait(121s)
    expect not seen_by(ann, id).players[1].is_away
    wait(121s)
    expect seen_by(ann, id).players.map(player => player.is_away) == [false, true]
  })
}

test "a player steps away and comes back, and gains no time by it" with scenarios, test_tabs {
  play(() => {
    (ann, bo) = (joined("ann"), joined("bo"))
    id = game_with([ann, bo], ["A1 A4 D4", "A1 D1 D4"])
    deadline = seen_by(ann, id).deadline
    for is_away in [true, false] { ann.send(Server.turn_clock.set_away(id, is_away)) }
    expect seen_by(ann, id).deadline == deadline

    tab = ann.open_tab("/lakes/{id}")
    tab.click("Step away")
    wait(5s)
    expect tab.texts(css(".standing")) == ["Away", "Cutting"]
    tab.click("I'm back")
    make_cuts([ann, bo], id, ["A1:B4 1", "A2:B4 2"])
    wait(1m)
    expect tab.is_visible("Your cut")
  })
}

test "only a player in a running game can step away" with scenarios {
  play(() => {
    ann = joined("ann")
    away = Server.turn_clock.set_away(lake_with([ann]), true)
    expect refusal(ann, away) == "There's no game going on at this lake."
    expect refusal(joined("bo"), away) == "You don't have a seat at this lake."
  })
}

test "a long outage costs just one turn, and a game that everyone has left still ends"
    with scenarios {
  play(() => {
    (ann, bo) = (joined("ann"), joined("bo"))
    id = game_with([ann, bo], ["A1 A4 D4", "A1 D1 D3"])
    kill()
    wait(1h)
    start([])
    wait(10s)
    expect game_seen_by(ann, id).all_turns().size == 1
    wait(10m)
    expect game_seen_by(ann, id).is_over()
  })
}
