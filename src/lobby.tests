import tasks
import test_tabs { css }
import server/scenarios { anonymous, kill, start }
import ./account { joined }
import ./lakes { RemovedPerson }
import ./main { play }
import ./scenes { hide_at, lake_with, race, refusal, seen_by }
import ./salamanders
import ./turns

test "friends sit down in order, once each, and those behind move up when one leaves"
    with scenarios {
  play(() => {
    (ann, bo, cy) = (joined("ann"), joined("bo"), joined("cy"))
    id = lake_with([ann, bo, cy, bo])
    expect seen_by(cy, id).players.map(player => player.name) == ["ann", "bo", "cy"]
    bo.send(Server.lobby.leave(id))
    expect seen_by(cy, id).own_seat == 1 and seen_by(bo, id).own_seat is none
  })
}

test "only the host removes a player or closes the lake" with scenarios {
  play(() => {
    (ann, bo, cy) = (joined("ann"), joined("bo"), joined("cy"))
    id = lake_with([ann, bo, cy])
    remove_cy = Server.lobby.remove_player(id, seen_by(bo, id).players[2].id)
    expect refusal(bo, remove_cy) == "Only the host can do that."
    expect refusal(bo, Server.lobby.close(id)) == "Only the host can do that."
    expect refusal(ann, Server.lobby.leave(id)) == "The host can't leave, but can close the lake."
    expect anonymous().send(Server.lakes.show(id)) fails e and e.kind is :signed_out

    ann.send(remove_cy)
    expect refusal(cy, Server.lobby.leave(id)) == "You don't have a seat at this lake."
    ann.send(Server.lobby.close(id))
    expect refusal(cy, Server.lobby.join(id))
      == "There's no lake here. Its host may have closed it."
  })
}

const kept_out = "The host has removed you from this lake."

test "someone who was removed can only watch, until the host lets them back in" with scenarios {
  play(() => {
    (ann, bo, cy) = (joined("ann"), joined("bo"), joined("cy"))
    id = lake_with([ann, bo, cy])
    bo.send(hide_at(id, "A1 B2 C3"))
    bo_id = copy seen_by(ann, id).players[1].id
    ann.send(Server.lobby.remove_player(id, bo_id))
    for _ in 0..2 {
      expect seen_by(bo, id).is_removed and seen_by(bo, id).own_seat is none
      expect refusal(bo, Server.lobby.join(id)) == kept_out
      for call in [hide_at(id, "A1 B2 C3"), Server.talk.say(id, "Why?")] {
        expect refusal(bo, call) == "You don't have a seat at this lake."
      }

      kill()
      start([])
    }

    for other in [copy bo, copy cy] {
      expect refusal(other, Server.lobby.let_back_in(id, bo_id)) == "Only the host can do that."
      expect not other.post_call(Server.lakes.show(id)).contains(bo_id)
    }

    expect seen_by(ann, id).removed == [RemovedPerson { id: bo_id, name: "bo" }]
    ann.send(Server.lobby.let_back_in(id, bo_id))
    expect seen_by(ann, id).removed.is_empty() and seen_by(bo, id).own_seat is none
    bo.send(Server.lobby.join(id))
    back = seen_by(bo, id)
    expect back.own_seat == 2 and back.own_crystals.is_empty() and not back.is_removed

    cy.send(Server.lobby.leave(id))
    cy.send(Server.lobby.join(id))
    expect seen_by(cy, id).players.map(player => player.name) == ["ann", "bo", "cy"]
  })
}

test "removing a salamander, or someone who has no seat, keeps nobody out" with scenarios {
  play(() => {
    (ann, bo) = (joined("ann"), joined("bo"))
    id = lake_with([ann, bo])
    ann.send(Server.salamanders.add(id))
    players = seen_by(ann, id).players
    bo.send(Server.lobby.leave(id))
    for player in players[1..] { ann.send(Server.lobby.remove_player(id, player.id)) }
    expect seen_by(ann, id).removed.is_empty()

    bo.send(Server.lobby.join(id))
    ann.send(Server.salamanders.add(id))
    expect seen_by(ann, id).players == players
  })
}

test "once the game starts, nobody is shown who was removed, or lets them back in" with scenarios {
  play(() => {
    (ann, bo) = (joined("ann"), joined("bo"))
    id = lake_with([ann, bo])
    bo_id = copy seen_by(ann, id).players[1].id
    ann.send(Server.lobby.remove_player(id, bo_id))
    ann.send(Server.salamanders.add(id))
    ann.send(hide_at(id, "A1 B2 C3"))
    ann.send(Server.turns.start(id))
    expect seen_by(ann, id).removed.is_empty() and seen_by(bo, id).is_removed
    expect refusal(ann, Server.lobby.let_back_in(id, bo_id)) == "The game has already started."
  })
}

test "someone who asks for their seat as they're removed ends up without one" with scenarios {
  play(() => {
    (ann, bo) = (joined("ann"), joined("bo"))
    id = lake_with([ann, bo])
    removal = Server.lobby.remove_player(id, seen_by(ann, id).players[1].id)
    [removing, joining] = race((ann, removal), (bo, Server.lobby.join(id))) else never
    expect removing.status() == 200 and (joining.status() == 200 or joining.contains(kept_out))
    expect seen_by(bo, id).own_seat is none and seen_by(bo, id).is_removed
  })
}

test "seven friends race for five seats, and exactly five get one" with scenarios {
  play(() => {
    ann = joined("ann")
    id = lake_with([ann])
    friends = ["bo", "cy", "di", "ed", "flo", "gus", "hal"].map(name => joined(name))
    answers = tasks.map_index(friends.size, i => refusal(friends[i], Server.lobby.join(id)))
    expect answers.count(answer => answer == "Every seat at this lake is taken.") == 2
    expect seen_by(ann, id).players.size == 6
  })
}

test "a host opens a lake, which only they find listed" with scenarios, test_tabs {
  play(() => {
    tab = joined("ann").open_tab("/")
    tab.click("Open a lake")
    tab.type("Name", " ")
    tab.click("Open the lake")
    expect tab.is_visible("Enter a name of up to 40 characters.")

    tab.type("Name", "Etna")
    tab.type("Columns", "5")
    tab.type("Time for each cut", "1 day")
    expect tab.texts(css(".column-names span")) == ["A", "B", "C", "D", "E"]
    expect tab.texts(css(".row-names span")) == ["1", "2", "3", "4", "5", "6"]
    expect tab.has_text(css("form"), "30 squares.")
    tab.click("Open the lake")
    expect tab.title() == "Etna" and tab.is_visible("5 × 6 squares · 1 day a cut · 2 quenches each")
    tab.click("Lakes")
    expect tab.texts(css("main li h3")) == ["Etna"]
    expect joined("bo").open_tab("/").count(css("main li")) == 0
  })
}
