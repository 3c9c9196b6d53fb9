import tasks
import test_tabs { css }
import server/scenarios { wait }
import ./account { joined, named }
import ./main { play }
import ./scenes {
  daylong_etna, game_with, hide_at, lake_with, make_cuts, refusal, seen_by, won_game,
}
import ./turns

test "a rematch is offered to the other players, but not to a watcher" with scenarios, test_tabs {
  play(() => {
    (ann, bo, cy) = (joined("ann"), joined("bo"), joined("cy"))
    id = won_game(ann, bo)
    (anns, bos) = (ann.open_tab("/lakes/{id}"), bo.open_tab("/lakes/{id}"))
    bos.click("Play again")
    wait(2s)
    expect anns.is_visible("bo has opened a rematch.")
    anns.click("Play again")
    expect anns.address() == bos.address()
      and anns.texts(css(".player-name")) == ["bo", "ann (you)"]

    expect not cy.open_tab("/lakes/{id}").is_visible("Play again")
    expect refusal(cy, Server.rematch.play_again(id)) == "You don't have a seat at this lake."
  })
}

test "two players who ask at once get one rematch, and another if it's closed" with scenarios {
  play(() => {
    people = [joined("ann"), joined("bo")]
    id = game_with(people, ["A1 A2 A3", "B2 C3 D4"])
    expect refusal(people[0], Server.rematch.play_again(id)) == "This game isn't over yet."

    make_cuts(people, id, ["A1:D4 A", "B1:D4 1"])
    ids = tasks.map_index(2, i => people[i].send(Server.rematch.play_again(id)))
    expect ids[0] == ids[1] and seen_by(people[0], ids[0]).players.size == 2

    host = people.first_where(person => seen_by(person, ids[0]).is_host) else never
    host.send(Server.lobby.close(ids[0]))
    expect host.send(Server.rematch.play_again(id)) != ids[0]
  })
}

test "salamanders come to the rematch too" with scenarios {
  play(() => {
    ann = joined("ann")
    id = lake_with([ann])
    for _ in 0..2 { ann.send(Server.salamanders.add(id)) }
    ann.send(hide_at(id, "A1 A2 A3"))
    ann.send(Server.turns.start(id))
    wait(10m)
    players = seen_by(ann, ann.send(Server.rematch.play_again(id))).players
    expect players.map(player => player.is_ready) == [false, true, true]
  })
}

test "someone who was removed from a rematch goes there to watch" with scenarios {
  play(() => {
    (ann, bo) = (joined("ann"), joined("bo"))
    again = Server.rematch.play_again(won_game(ann, bo))
    id = ann.send(again)
    expect bo.send(again) == id
    ann.send(Server.lobby.remove_player(id, seen_by(ann, id).players[1].id))
    expect bo.send(again) == id
    expect seen_by(bo, id).own_seat is none and seen_by(bo, id).players.size == 1
    expect seen_by(bo, lake_with([ann, bo])).own_seat == 1
  })
}

test "someone who is too late for a rematch goes there to watch" with scenarios, test_tabs {
  play(() => {
    (ann, bo, cy) = (named("Ann"), named("Bo"), named("Cy"))
    id = game_with([ann, bo, cy], ["A1 A2 A3", "B2 C3 D4", "B2 C3 D4"], daylong_etna)
    make_cuts([ann, bo, cy], id, ["A1:D4 A", "B1:D4 1", "B1:D1 B"])
    next_id = ann.send(Server.rematch.play_again(id))
    _ = bo.send(Server.rematch.play_again(id))
    for person in [copy ann, copy bo] { person.send(hide_at(next_id, "A1 A2 A3")) }
    ann.send(Server.turns.start(next_id))

    tab = cy.open_tab("/lakes/{id}")
    tab.click("Play again")
    expect tab.address() == "/lakes/{next_id}" and tab.is_visible("Ann is cutting")
    expect tab.texts(css(".player-name")) == ["Ann", "Bo"]
    tab.click("Lakes")
    expect tab.count(css(".current li")) == 0 and tab.count(css(".finished li")) == 1
  })
}
