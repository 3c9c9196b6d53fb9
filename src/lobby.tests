import tasks
import test_tabs { css }
import server/scenarios { anonymous }
import ./account { joined }
import ./lakes
import ./main { play }
import ./scenes { lake_with, refusal, seen_by }

test "friends sit down in order, once each, and those behind move up when one leaves"
    with scenarios {
  play(() => {
    (ann, bo, cy) = (joined("ann"), joined("bo"), joined("cy"))
    id = lake_with([ann, bo, cy, bo])
    expect seen_by(cy, id).players.map(player => player.name) == ["ann", "bo", "cy"]
    bo.send(Server.lobby.leave(id))
    expect seen_by(cy, id).own_seat == 1 and seen_by(bo, id).own_seat is none
  })
}

test "only the host removes a player or closes the lake" with scenarios {
  play(() => {
    (ann, bo, cy) = (joined("ann"), joined("bo"), joined("cy"))
    id = lake_with([ann, bo, cy])
    remove_cy = Server.lobby.remove_player(id, seen_by(bo, id).players[2].id)
    expect refusal(bo, remove_cy) == "Only the host can do that."
    expect refusal(bo, Server.lobby.close(id)) == "Only the host can do that."
    expect refusal(ann, Server.lobby.leave(id)) == "The host can't leave, but can close the lake."
    expect anonymous().send(Server.lakes.show(id)) fails e and e.kind is :signed_out

    ann.send(remove_cy)
    expect refusal(cy, Server.lobby.leave(id)) == "You don't have a seat at this lake."
    ann.send(Server.lobby.close(id))
    expect refusal(cy, Server.lobby.join(id))
      == "There's no lake here. Its host may have closed it."
  })
}

test "seven friends race for five seats, and exactly five get one" with scenarios {
  play(() => {
    ann = joined("ann")
    id = lake_with([ann])
    friends = ["bo", "cy", "di", "ed", "flo", "gus", "hal"].map(name => joined(name))
    answers = tasks.map_index(friends.size, i => refusal(friends[i], Server.lobby.join(id)))
    expect answers.count(answer => answer == "Every seat at this lake is taken.") == 2
    expect seen_by(ann, id).players.size == 6
  })
}

test "a host opens a lake, which only they find listed" with scenarios, test_tabs {
  play(() => {
    tab = joined("ann").open_tab("/")
    tab.click("Open a lake")
    tab.type("Name", " ")
    tab.click("Open the lake")
    expect tab.is_visible("Enter a name of up to 40 characters.")

    tab.type("Name", "Etna")
    tab.type("Columns", "5")
    tab.type("Time for each cut", "1 day")
    expect tab.texts(css(".column-names span")) == ["A", "B", "C", "D", "E"]
    expect tab.texts(css(".row-names span")) == ["1", "2", "3", "4", "5", "6"]
    expect tab.has_text(css("form"), "30 squares.")
    tab.click("Open the lake")
    expect tab.title() == "Etna" and tab.is_visible("5 × 6 squares · 1 day a cut")
    tab.click("Lakes")
    expect tab.texts(css("main li h3")) == ["Etna"]
    expect joined("bo").open_tab("/").count(css("main li")) == 0
  })
}
