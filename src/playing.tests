// A lake's screen once its game has started.
import test_tabs { BrowserTab, css }
import server/scenarios { wait }
import ./account { joined }
import ./main { play }
import ./scenes {
  forecast, game_seen_by, game_with, hide_at, lake_with, make_cuts, squares_with, won_game,
}

fn headline(tab: BrowserTab) -> List<Text> { tab.texts(css(".stage hgroup > *")) }
fn doomed(tab: BrowserTab) -> Text? { tab.attribute(css(".area.next"), "data-plate") }

test "the host can start once everyone is ready" with scenarios, test_tabs {
  play(() => {
    (ann, bo) = (joined("ann"), joined("bo"))
    id = lake_with([ann, bo])
    ann.send(hide_at(id, "A1 A2 D4"))
    (host, friend) = (ann.open_tab("/lakes/{id}"), bo.open_tab("/lakes/{id}"))
    expect host.is_disabled("Start the game")

    bo.send(hide_at(id, "B1 C3 D4"))
    wait(2s)
    expect friend.is_visible("Waiting for ann to start.")
      and not friend.is_visible("Start the game")
    host.click("Start the game")
    wait(1s)
    expect host.title() == "Your cut · Etna" and friend.title() == "ann is cutting · Etna"
  })
}

test "everyone sees the plates and what has sunk, and only their own crystals"
    with scenarios, test_tabs {
  play(() => {
    (ann, bo, cy) = (joined("ann"), joined("bo"), joined("cy"))
    id = game_with([ann, bo, cy], ["A1 A2 D4", "B2 C3 D4", "A4 B1 C1"])
    (anns, bos, watchers) = (
      ann.open_tab("/lakes/{id}"),
      bo.open_tab("/lakes/{id}"),
      joined("di").open_tab("/lakes/{id}"),
    )
    make_cuts([ann, bo, cy], id, ["A1:D4 A"])
    wait(1s)
    expect anns.texts(css(".area text")) == ["4", "12"] and doomed(anns) == "B1–D4"
    expect anns.texts(css(".standing")) == ["Has cut", "Cutting", "Cuts last"]
    expect forecast(anns) == "As things stand, B1–D4 sinks, with 1 of your crystals."
    expect headline(watchers) == ["bo is cutting", "ann cut A1–D4 between A and B."]

    make_cuts([ann, bo, cy], id, ["B1:D4 1", "A1:A4 3"])
    wait(1s)
    expect headline(bos) == ["cy is cutting", "B2–D4 sank. ann lost D4. bo lost B2, C3 and D4."]
    expect forecast(anns)
      == "As things stand, A1–A3 sinks on a tie, with every crystal that you have left."
    expect forecast(bos) == "As things stand, A1–A3 sinks on a tie."
    expect squares_with(anns, ".own") == "A1 A2" and squares_with(watchers, ".own") == ""
    expect squares_with(watchers, ".exposed .seat-0") == "D4"
    expect squares_with(watchers, ".exposed .seat-1") == "B2 C3 D4"
    expect anns.attribute(css(".lava [role=img]"), "aria-label")
      == "Plates afloat: A1–A3, area 3, with your A1, A2; B1–D1, area 3; A4, area 1"

    expect watchers.texts(css(".player-name")) == ["cy", "ann", "bo"]
    expect watchers.texts(css(".standing")) == ["Cutting", "Cuts last", "Out"]
    expect [0, 1, 2].map(seat => watchers.count(css(".gems .seat-{seat}.lost"))) == [1, 3, 0]
  })
}

test "the end of a game is told as a win or a draw" with scenarios, test_tabs {
  play(() => {
    (ann, bo) = (joined("ann"), joined("bo"))
    won = game_with([ann, bo], ["B2 C3 D4", "A1 C3 D4"])
    drawn = game_with([ann, bo], ["B2 C3 D4", "B3 C3 D4"])
    for id in [copy won, copy drawn] { make_cuts([ann, bo], id, ["A1:D4 A", "B1:D4 1"]) }

    expect bo.open_tab("/lakes/{won}").is_visible("You win!")
    tab = ann.open_tab("/lakes/{won}")
    expect tab.is_visible("bo wins") and tab.texts(css(".standing")) == ["Winner", "Out"]
    expect squares_with(tab, "") == "B2 C3 D4" and tab.count(css(".doomed")) == 0

    tab.visit("/lakes/{drawn}")
    expect tab.is_visible("A draw between ann and bo")
    expect tab.texts(css(".standing")) == ["Drew", "Drew"]
  })
}

test "a player tries cuts on the board, and nobody sees one until it's made"
    with scenarios, test_tabs {
  play(() => {
    (ann, bo) = (joined("ann"), joined("bo"))
    id = game_with([ann, bo], ["A1 A2 A3", "B1 C3 D4"])
    (anns, bos) = (ann.open_tab("/lakes/{id}"), bo.open_tab("/lakes/{id}"))
    expect anns.count(css(".target")) == 6 and anns.is_disabled("Crack it")
    expect bos.count(css(".target")) == 0 and not bos.is_visible("Crack it")

    anns.hover(css("[data-cut='A1–D4 between 2 and 3']"))
    expect anns.texts(css(".area text")) == ["8", "8"] and anns.is_disabled("Crack it")
    expect forecast(anns)
      == "If the round ends on this cut, A1–D2 sinks on a tie, with 2 of your crystals."

    anns.click(css("[data-cut='A1–D4 between A and B']"))
    wait(1s)
    expect forecast(anns)
      == "If the round ends on this cut, B1–D4 sinks, with none of your crystals."
    expect doomed(bos) == "A1–D4"

    anns.click("Crack it")
    wait(1s)
    expect doomed(bos) == "B1–D4" and bos.count(css(".crack.seat-0")) == 1
    expect not anns.is_visible("Crack it")
  })
}

test "a cut is made once, whatever the network does" with scenarios, test_tabs {
  play(() => {
    (ann, bo) = (joined("ann"), joined("bo"))
    id = game_with([ann, bo], ["A1 A2 A3", "A1 C3 D4"])
    make_cuts([ann, bo], id, ["A1:D4 A"])
    tab = bo.open_tab("/lakes/{id}")
    tab.type("Where to cut", "B1–D4 between 1 and 2")
    tab.set_network(each(:lost_request(1), :lost_reply(1), :repeat(5s)))
    tab.click("Crack it")
    wait(15s)
    expect game_seen_by(bo, id).all_turns().size == 2
    expect tab.is_visible("Your cut") and tab.is_disabled("Crack it")
  })
}

test "a screen that's out of date is told so, and catches up" with scenarios, test_tabs {
  play(() => {
    (ann, bo) = (joined("ann"), joined("bo"))
    id = game_with([ann, bo], ["A1 A2 A3", "A1 C3 D4"])
    make_cuts([ann, bo], id, ["A1:D4 A"])
    tab = bo.open_tab("/lakes/{id}")
    tab.type("Where to cut", "A1–A4 between 2 and 3")
    tab.set_network(:late_request(1s))
    tab.click("Crack it")
    make_cuts([ann, bo], id, ["B1:D4 1"])  // This is Bo's other device, which gets there first.
    wait(2s)
    expect tab.screen().contains("The lake has changed since you chose that cut.")
    expect doomed(tab) == "A1–A4" and tab.value("Where to cut") == ""
  })
}

test "the moves are listed, and each can be looked at again" with scenarios, test_tabs {
  play(() => {
    (ann, bo) = (joined("ann"), joined("bo"))
    id = game_with([ann, bo], ["A1 A2 D4", "A1 B1 C1"])
    make_cuts([ann, bo], id, ["A1:D4 A", "B1:D4 1", "A1:A4 1"])
    tab = ann.open_tab("/lakes/{id}")
    expect tab.texts(css(".moves li")) == [
      "bo cut A1–A4 between 1 and 2.",
      "B2–D4 sank. ann lost D4.",
      "bo cut B1–D4 between 1 and 2.",
      "ann cut A1–D4 between A and B.",
    ]

    tab.click("bo cut B1–D4 between 1 and 2.")
    expect tab.is_visible("Move 2 of 4") and tab.texts(css(".area text")) == ["4", "3", "9"]
    expect squares_with(tab, ".own") == "A1 A2 D4" and squares_with(tab, ".exposed") == ""
    tab.click("Next move")
    expect headline(tab) == ["Move 3 of 4", "B2–D4 sank. ann lost D4."]
    expect tab.texts(css(".area text")) == ["4", "3"] and squares_with(tab, ".exposed") == "D4"
    tab.type("Move", "0")
    expect tab.texts(css(".area text")) == ["16"] and tab.is_disabled("Previous move")

    tab.click("Back to your cut")
    expect tab.is_visible("Crack it")
  })
}

test "a replay marks no plate as next to sink once the game has been won"
    with scenarios, test_tabs {
  play(() => {
    (ann, bo) = (joined("ann"), joined("bo"))
    tab = ann.open_tab("/lakes/{won_game(ann, bo)}")
    tab.click("bo cut B1–D4 between 1 and 2.")
    expect doomed(tab) == "B2–D4"
    tab.click("Next move")
    expect tab.is_visible("Move 3 of 3") and tab.count(css(".doomed, .area.next")) == 0
  })
}

test "players are warned when the cuts are about to run out, and told afterward"
    with scenarios, test_tabs {
  play(() => {
    (ann, bo) = (joined("ann"), joined("bo"))
    id = game_with([ann, bo], ["B1 C3 D4", "D1 C3 D4"])
    make_cuts([ann, bo], id, ["A1:D4 1", "A1:D1 A", "B1:D1 B"])
    tab = ann.open_tab("/lakes/{id}")
    tab.type("Where to cut", "C1–D1 between C and D")
    expect forecast(tab).contains(
      "A1 sinks on a tie, with none of your crystals, and then single squares in reading order"
    )
    tab.click("Crack it")
    expect headline(tab) == ["The last plates are sinking", "ann cut C1–D1 between C and D."]
    wait(6s)
    expect headline(tab) == [
      "bo wins",
      "With nothing left to cut, squares went under in reading order until B1 sank. ann lost B1.",
    ]
  })
}

test "the forecast counts a player's crystals when one plate is all that can be cut"
    with scenarios, test_tabs {
  play(() => {
    (ann, bo) = (joined("ann"), joined("bo"))
    id = game_with([ann, bo], ["A1 A2 A3", "A1 C1 D4"])
    tab = ann.open_tab("/lakes/{id}")
    expect forecast(tab) == "As things stand, A1–D4 sinks, with every crystal that you have left."

    make_cuts([ann, bo], id, ["A1:D4 A", "B1:D4 1", "B1:D1 B"])
    wait(1s)
    tab.type("Where to cut", "C1–D1 between C and D")
    expect forecast(tab).contains("A1–A4 sinks, with every crystal that you have left")
  })
}

test "a hidden tab's title says when it's that player's cut" with scenarios, test_tabs {
  play(() => {
    (ann, bo) = (joined("ann"), joined("bo"))
    id = game_with([ann, bo], ["A1 A2 A3", "A1 A2 A3"])
    tab = bo.open_tab("/lakes/{id}")
    tab.hide()
    wait(1m)
    make_cuts([ann, bo], id, ["A1:D4 A"])
    wait(6s)
    expect tab.title() == "Your cut · Etna"
  })
}

// The middle of what's drawn, in half squares from the lake's top left corner.
fn middle_of(tab: BrowserTab, selector: Str) -> (F64, F64) {
  (lake, box) = (tab.bounding_box(css(".lava [role=img]")), tab.bounding_box(css(selector)))
  (x, y) = (box.x + box.width / 2.0 - lake.x, box.y + box.height / 2.0 - lake.y)
  ((x * 8.0 / lake.width).round(), (y * 8.0 / lake.height).round())
}

test "a real browser draws each thing in its place, and a click picks the nearest line"
    with scenarios, test_tabs {
  set_time_limit(2m)
  play(() => {
    (ann, bo) = (joined("ann"), joined("bo"))
    id = game_with([ann, bo], ["A1 A2 D3", "A4 B1 C1"])
    make_cuts([ann, bo], id, ["A1:D4 A", "B1:D4 1", "A1:A4 2"])
    tab = ann.open_tab("/lakes/{id}")
    expect middle_of(tab, ".own[data-square=A2]") == (1.0, 3.0)
    expect middle_of(tab, ".exposed") == (7.0, 5.0)
    expect middle_of(tab, ".doomed") == (5.0, 1.0)
    expect middle_of(tab, ".crack.seat-0") == (2.0, 4.0)
    expect middle_of(tab, ".crack.seat-1.newest") == (1.0, 4.0)

    tab.point_at(css(".lava svg:last-child"), 280.0, 50.0)
    tab.pointer_down()
    tab.pointer_up()
    expect tab.value("Where to cut") == "B1–D1 between C and D"
  })
}
