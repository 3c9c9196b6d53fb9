// Games with quenches, played through the server.
import test_tabs { BrowserTab, css }
import server/scenarios { kill, start, TestClient, wait }
import ../share/game { crystals_at, Turn }
import ../share/plate { cut_at, plate_at }
import ../share/setup { Setup }
import ./account { joined }
import ./home
import ./lakes { ShownLake }
import ./main { play }
import ./rematch
import ./scenes {
  cut_along, forecast, game_seen_by, game_with, glassy_etna, hide_at, make_cuts, race, refusal,
  seen_by, why_not_move,
}
import ./turns

fn sunk(person: TestClient, id: Str) -> List<Text> {
  game_seen_by(person, id).rounds.map(round => round.sunk.name())
}

fn quenches_left(person: TestClient, id: Str) -> List<Int> {
  lake = seen_by(person, id)
  lake.players.map(player => lake.game?.quenches_left(player.seat) else never)
}

test "a quenched plate can't be cut, even after a restart, and a rematch has fresh quenches"
    with scenarios {
  play(() => {
    (ann, bo) = (joined("ann"), joined("bo"))
    id = game_with([ann, bo], ["A1 B1 D4", "A2 B2 A4"], glassy_etna)
    make_cuts([ann, bo], id, ["A1:D4 C", "A1:C4 3 + D1:D4"])
    expect game_seen_by(ann, id).exposed() == crystals_at(["A1 B1", "A2 B2"])
    make_cuts([ann, bo], id, ["A4:C4 A"])
    for _ in 0..2 {
      expect why_not_move(ann, id, "D1:D4 3") == "That plate is quenched, so it can't be cut."
      kill()
      start([])
    }

    make_cuts([ann, bo], id, ["B4:C4 B"])
    expect sunk(ann, id) == ["A1–C3", "D1–D4"] and quenches_left(ann, id) == [2, 1]
    expect game_seen_by(ann, id).outcome() == some(:won(1))

    next_id = ann.send(Server.rematch.play_again(id))
    _ = bo.send(Server.rematch.play_again(id))
    for person in [copy ann, copy bo] { person.send(hide_at(next_id, "A1 A2 A3")) }
    ann.send(Server.turns.start(next_id))
    expect quenches_left(ann, next_id) == [2, 2]
  })
}

test "a move whose quench isn't allowed is refused whole, with the reason" with scenarios {
  play(() => {
    (ann, bo) = (joined("ann"), joined("bo"))
    setup = Setup { ..glassy_etna, width: 7, height: 5 }
    id = game_with([ann, bo], ["A1 E1 G1", "B1 D1 F5"], setup)
    make_cuts([ann, bo], id, ["A1:G5 C"])
    expect why_not_move(bo, id, "A1:C5 3 + A1:C3")
      == "You can't quench more than a quarter of the lake."

    make_cuts([ann, bo], id, ["D1:G5 3 + D4:G5", "D1:G3 D + D1:D3"])
    expect why_not_move(ann, id, "E1:G3 E + D1:D3") == "That plate is quenched already."
    make_cuts([ann, bo], id, ["E1:G3 E"])
    expect sunk(ann, id) == ["A1–C5", "D4–G5"]
    expect game_seen_by(ann, id).rounds[1].exposed.map(it => (it.seat, it.square.name()))
      == [(1, "F5")]

    expect why_not_move(ann, id, "E1:E3 1 + E1") == "A single square can't be quenched."
    expect why_not_move(ann, id, "E1:E3 1 + E1:E3")
      == "You can only quench a plate that's afloat after your cut."
    make_cuts([ann, bo], id, ["E1:E3 1"])
    expect why_not_move(bo, id, "F1:G3 F + F1:F3") == "You have no quench left at this lake."
    expect quenches_left(ann, id) == [2, 0]
  })
}

// Each of the three cuts off a column and quenches it, and column A sinks. It's then Bo's turn.
pub fn glass_columns(people: [TestClient]) -> Text {
  id = game_with(people, ["A1 B1 D1", "A2 C2 D4", "B3 C3 C4"], glassy_etna)
  make_cuts(people, id, ["A1:D4 A + A1:A4", "B1:D4 B + B1:B4", "C1:D4 C + C1:C4"])
  id
}

test "a quench that leaves nothing to cut ends the round, and plates sink until someone wins"
    with scenarios {
  play(() => {
    people = ["ann", "bo", "cy"].map(name => joined(name))
    id = glass_columns(people)
    make_cuts(people, id, ["D1:D4 1 + D2:D4"])
    game = game_seen_by(people[1], id)
    expect sunk(people[1], id) == ["A1–A4", "B1–B4", "C1–C4", "D2–D4"]
    expect game.rounds.map(round => round.turns.size) == [3, 1, 0, 0]
    expect game.outcome() == some(:won(0))
    expect game.exposed().all(crystal => crystal.square.name() != "D1")
  })
}

test "the clock cuts round the glass, and quenches nothing" with scenarios {
  play(() => {
    people = ["ann", "bo", "cy"].map(name => joined(name))
    id = glass_columns(people)
    wait(121s)
    game = game_seen_by(people[0], id)
    expect game.turns == [Turn { seat: 1, cut: cut_at("D1:D4 2"), is_missed: true }]
    expect game.crust.biggest() == plate_at("B1:B4") and game.crust.quenched.size == 3
    expect game.quenches_left(1) == 1 and game.cutter() == 2
  })
}

test "two devices that quench at once spend one quench" with scenarios {
  play(() => {
    (ann, bo) = (joined("ann"), joined("bo"))
    id = game_with([ann, bo], ["A1 B1 D4", "A2 B2 A4"], glassy_etna)
    make_cuts([ann, bo], id, ["A1:D4 C"])
    plates: [Str] = ["D1:D4", "A4:C4"]
    moves = plates.map(plate => cut_along(id, 1, "A1:C4 3 + {plate}"))
    replies = race((bo, moves[0]), (bo, moves[1]))
    expect replies.count(reply => reply.status() == 200) == 1
    played = replies.find_where(reply => reply.status() == 200) else never
    game = game_seen_by(ann, id)
    expect game.crust.quenched == [plate_at(plates[played])] and game.all_turns().size == 2
    expect quenches_left(ann, id) == [2, 1]
  })
}

// Apart from which lake it is, and when.
fn view_of(person: TestClient, id: Str) -> ShownLake {
  ShownLake { ..seen_by(person, id), id: "", deadline: none }
}

test "neither a quench nor a refusal tells whether a plate carries a crystal" with scenarios {
  play(() => {
    (ann, bo, watcher) = (joined("ann"), joined("bo"), joined("cy"))
    [first, second] = ["A1 B1 D4", "A1 B1 B4"].map(
      anns => game_with([ann, bo], [anns, "A2 B2 A4"], glassy_etna)
    ) else never
    attempts: [Str] = [
      "A1:D4 C", "A1:C4 3 + A1:C3", "A1:C4 3 + D1:D4", "D1:D4 3", "A4:C4 A + D1:D4", "A4:C4 A",
      "D1:D4 3",
    ]
    for move in attempts {
      game = game_seen_by(bo, first)
      (cutter, made) = (if game.cutter() == 0 { ann } else { bo }, game.all_turns().size)
      expect refusal(cutter, cut_along(first, made, move))
        == refusal(cutter, cut_along(second, made, move))
      for person in [copy bo, copy watcher] {
        expect view_of(person, first) == view_of(person, second)
      }
    }

    for id in [copy first, copy second] { make_cuts([ann, bo], id, ["B4:C4 B"]) }
    expect game_seen_by(watcher, first).rounds[1].exposed == crystals_at(["D4"])
    expect game_seen_by(watcher, second).rounds[1].exposed.is_empty()
  })
}

test "a lake opens with 0 to 3 quenches, and no other number" with scenarios {
  play(() => {
    ann = joined("ann")
    for count in -1..=4 {
      setup = "\{\"name\":\"Etna\",\"width\":4,\"height\":4,\"pace\":\"slow\",\"quenches\":{count}}"
      reply = ann.post("/_calls/lobby/open", "\{\"setup\":{setup}}")
      expect reply.status() == if 0 <= count <= 3 { 200 } else { 400 }
    }

    expect ann.send(Server.home.overview(0)).current.map(lake => lake.setup.quenches)
      == [3, 2, 1, 0]
  })
}

// ## The page

// The plates that the board draws as glass, apart from one that has sunk.
pub fn glass(tab: BrowserTab) -> List<Text> {
  names = ["A1–A4", "B1–B4", "C1–C4", "D1–D4", "D2–D4", "A4–C4"]
  names
    .filter(name => tab.count(css(".lava svg > [data-glass='{name}']")) > 0)
    .map(name => Text(name))
}

test "the host chooses how many quenches there are, and everyone sees that before they hide"
    with scenarios, test_tabs {
  play(() => {
    host = joined("ann").open_tab("/new")
    expect host.value("Quenches for each player") == "2"
    (count, told) = each((2, "2 quenches"), (1, "1 quench"), (0, "no quenches"))
    if count != 2 { host.type("Quenches for each player", "{count}") }
    host.click("Open the lake")
    friend = joined("bo").open_tab(host.address())
    expect friend.is_visible("Each player has {told}.")
    friend.click("Take a seat")
    for tab in [host, friend] {
      expect tab.is_visible("Mark three squares") and tab.is_visible("Each player has {told}.")
    }
  })
}

test "everyone sees the glass and the quenches left, and a replay has each plate as it was"
    with scenarios, test_tabs {
  play(() => {
    (ann, bo) = (joined("ann"), joined("bo"))
    id = game_with([ann, bo], ["A1 B1 D4", "A2 B2 A4"], glassy_etna)
    make_cuts([ann, bo], id, ["A1:D4 C", "A1:C4 3 + D1:D4", "A4:C4 A"])
    (anns, watchers) = (ann.open_tab("/lakes/{id}"), joined("cy").open_tab("/lakes/{id}"))
    for tab in [anns, watchers] {
      expect glass(tab) == ["D1–D4"]
      expect tab.attribute(css(".seat-0 .quenches"), "aria-label") == "2 quenches left"
      expect tab.texts(css(".player-name")).map(name => name[..2]) == ["bo", "an"]
      expect tab.texts(css(".quenches")) == ["1", "2"]
    }

    expect anns.attribute(css(".lava [role=img]"), "aria-label")
      == "Plates afloat: D1–D4, area 4, quenched, with your D4; A4, area 1; B4–C4, area 2"
    expect anns.texts(css("[aria-label='Where to cut'] option"))[1..] == ["B4–C4 between B and C"]
    expect anns.count(css(".target")) == 1
    anns.hover(css(".seat-1 .quenches"))
    wait(1s)
    expect anns.texts(css("[role=tooltip]")) == ["1 quench left"]
    expect bo.open_tab("/").count(css(".thumbnail .glass")) == 1

    make_cuts([ann, bo], id, ["B4:C4 B"])
    wait(1s)
    watchers.click("bo cut A1–C4 between 3 and 4, and quenched D1–D4.")
    for move in 0..=6 {
      watchers.type("Move", "{move}")
      expect glass(watchers).has("D1–D4") == (2 <= move <= 5)
    }
  })
}

fn offered(tab: BrowserTab) -> List<Text> {
  tab.texts(css("[aria-label='Plate to quench'] option"))
}

test "a player is shown what they may quench, and changes their mind until they send the move"
    with scenarios, test_tabs {
  play(() => {
    (ann, bo) = (joined("ann"), joined("bo"))
    id = game_with([ann, bo], ["A1 B1 D4", "A2 B2 A4"], Setup { ..glassy_etna, quenches: 1 })
    make_cuts([ann, bo], id, ["A1:D4 C"])
    (anns, tab) = (ann.open_tab("/lakes/{id}"), bo.open_tab("/lakes/{id}"))
    expect tab.is_disabled("Plate to quench") and not anns.is_visible("Plate to quench")

    tab.type("Where to cut", "A1–C4 between 3 and 4")
    expect offered(tab) == ["No quench", "Quench D1–D4", "Quench A4–C4"]
    expect tab.count(css(".dots")) == 2
    tab.type("Plate to quench", "Quench A4–C4")
    expect glass(tab) == ["A4–C4"] and glass(anns).is_empty()

    tab.type("Where to cut", "A1–C4 between 2 and 3")  // There's no A4–C4 after this one.
    expect glass(tab).is_empty() and tab.is_visible("Crack it")
    tab.type("Plate to quench", "Quench D1–D4")
    tab.type("Plate to quench", "No quench")
    expect glass(tab).is_empty()
    tab.type("Plate to quench", "Quench D1–D4")
    tab.type("Where to cut", "A1–C4 between 3 and 4")
    tab.click("Crack and quench")
    wait(1s)
    expect glass(anns) == ["D1–D4"] and quenches_left(ann, id) == [1, 0]
    expect tab.is_disabled("Crack it") and not tab.is_visible("Plate to quench")
  })
}

test "the forecast says when a quench would leave nothing to cut" with scenarios, test_tabs {
  play(() => {
    people = ["ann", "bo", "cy"].map(name => joined(name))
    tab = people[1].open_tab("/lakes/{glass_columns(people)}")
    tab.type("Where to cut", "D1–D4 between 1 and 2")
    expect forecast(tab)
      == "If the round ends on this cut, B1–B4 sinks on a tie, with none of your crystals."
    tab.type("Plate to quench", "Quench D2–D4")
    expect forecast(tab)
      == "Nothing would be left to cut, so B1–B4 sinks on a tie, with none of your crystals, and then the rest, biggest first and with no more cuts, until the game is decided."
  })
}

test "a keyboard quenches, and passes no more controls for a move with no quench"
    with scenarios, test_tabs {
  play(() => {
    (ann, bo) = (joined("ann"), joined("bo"))
    id = game_with([ann, bo], ["A1 B1 D4", "A2 B2 A4"], glassy_etna)
    tab = ann.open_tab("/lakes/{id}")
    tab.focus("Where to cut")
    for key in ["down", "tab"] { tab.press(key) }
    expect tab.is_focused("Crack it")
    for key in ["tab", "down", "shift+tab", "enter"] { tab.press(key) }
    wait(1s)
    expect game_seen_by(bo, id).turns
      == [Turn { seat: 0, cut: cut_at("A1:D4 A"), quench: plate_at("A1:A4") }]
  })
}

// Touches a point of a 4 by 4 lake, which is measured in squares from its top left corner.
fn touch(tab: BrowserTab, x: F64, y: F64) {
  (lava, lake) = (tab.bounding_box(css(".lava")), tab.bounding_box(css(".lava [role=img]")))
  (rim, side) = (lake.x - lava.x, lake.width / 4.0)
  tab.finger_down(css(".lava"), rim + x * side, rim + y * side)
  tab.finger_up()
}

test "on a phone, a finger picks the cut and then the plate" with scenarios, test_tabs {
  set_time_limit(2m)
  play(() => {
    (ann, bo) = (joined("ann"), joined("bo"))
    id = game_with([ann, bo], ["A1 B1 D4", "A2 B2 A4"], glassy_etna)
    make_cuts([ann, bo], id, ["A1:D4 C"])
    tab = bo.open_tab("/lakes/{id}")
    tab.resize(390, 800)
    touch(tab, 1.5, 3.0)
    touch(tab, 3.5, 2.0)  // A dotted plate still takes a cut.
    expect tab.value("Where to cut") == "D1–D4 between 2 and 3"
    touch(tab, 1.5, 3.0)

    tab.tap("Pick on the lake")
    touch(tab, 1.0, 1.5)  // This plate is too big, and its line isn't picked either.
    touch(tab, 3.5, 2.0)
    expect glass(tab) == ["D1–D4"] and not tab.overflows_horizontally(css("html"))
    tab.tap("Crack and quench")
    wait(1s)
    expect game_seen_by(ann, id).rounds[0].turns[1]
      == Turn { seat: 1, cut: cut_at("A1:C4 3"), quench: plate_at("D1:D4") }
  })
}
