import test_tabs { BrowserTab, css }
import server/scenarios { kill, start, TestClient, wait }
import server/two_worlds
import ../share/plate { squares }
import ./account { joined, signed_in }
import ./lakes { ShownLake }
import ./lobby
import ./main { play }
import ./people { invited }
import ./rematch
import ./salamanders
import ./scenes {
  change_from, change_to, cut_along, etna, game_seen_by, game_with, glassy_etna, hide_at, hide_from,
  lake_with, make_cuts, make_every_call, race, refusal, seen_by, squares_with, why_not_change,
  won_game,
}
import ./talk
import ./turns

const wide_etna = Setup { ..glassy_etna, width: 8, height: 6 }
const hekla = Setup { name: "Hekla", width: 10, height: 8, pace: :quick, quenches: 2 }

const has_started = "The game has already started."
const only_host = "Only the host can do that."
const rival_has_hidden = "The lake can't lose columns or rows while another player has hidden crystals on it. They would have to give up their seat, or be removed, first."

test "the largest plate that may be quenched goes by the size that the game starts with"
    with scenarios {
  play(() => {
    (ann, bo) = (joined("ann"), joined("bo"))
    id = lake_with([ann, bo], wide_etna)
    change_to(ann, id, glassy_etna)
    expect refusal(bo, hide_at(id, "A1 B1 E4")) == "Choose squares that are on the lake."
    bo.send(hide_at(id, "A1 B1 D4"))
    ann.send(hide_at(id, "A2 B2 C2"))
    ann.send(Server.turns.start(id))
    expect refusal(ann, cut_along(id, 0, "A1:D4 B + A1:B4"))
      == "You can't quench more than a quarter of the lake."
    ann.send(cut_along(id, 0, "A1:D4 A + A1:A4"))
    expect game_seen_by(bo, id).crust.quenched.map(plate => plate.name()) == ["A1–A4"]
  })
}

test "crystals stay where they are when a lake changes, and only growth asks a guest again"
    with scenarios {
  play(() => {
    (ann, bo) = (joined("ann"), joined("bo"))
    id = lake_with([ann, bo], wide_etna)
    ann.send(Server.salamanders.add(id))
    ann.send(hide_at(id, "A1 A2 A3"))
    bo.send(hide_at(id, "H6 B2 C3"))
    (width, height) = each((8, 6), (12, 6), (8, 7))
    change_to(ann, id, Setup { ..hekla, width, height, pace: :slow })
    has_grown = (width, height) != (8, 6)
    expect seen_by(bo, id).players.map(player => player.is_ready) == [true, not has_grown, true]
    expect seen_by(bo, id).own_crystals == squares("H6 B2 C3")
    if has_grown { bo.send(hide_from(seen_by(bo, id), "H6 B2 C3")) }
    ann.send(Server.turns.start(id))
    expect game_seen_by(bo, id).crust.plates.map(plate => plate.area()) == [width * height]
  })
}

test "only the host changes a lake, and within the limits of a new one" with scenarios {
  play(() => {
    (ann, bo) = (joined("ann"), joined("bo"))
    id = lake_with([ann, bo], wide_etna)
    for other in [copy bo, joined("cy"), signed_in("admin")] {
      expect why_not_change(other, id, hekla) == only_host
    }

    // The page can't even make these calls, so a good one is spoiled.
    good = change_from(id, wide_etna, hekla)
    (bad_side, bad_name) = ("Choose from 4 to 12 squares.", "Enter a name of up to 40 characters.")
    for (part, spoiled, reason) in [
      (`"width":10`, Text(`"width":3`), bad_side),
      (`"height":8`, Text(`"height":13`), bad_side),
      ("Hekla", Text(" "), bad_name),
      ("Hekla", "x".repeat(41), bad_name),
    ] {
      var call = copy good
      call.body = good.body.replace(part, spoiled)
      expect refusal(ann, call).contains(reason) and seen_by(ann, id).setup == wide_etna
    }

    change_to(ann, id, Setup { ..hekla, name: "🌋".repeat(40), width: 12, height: 4 })
  })
}

test "a change that races the start is in force from the first turn, or is refused" with scenarios {
  play(() => {
    (ann, phone, bo) = (joined("ann"), signed_in("ann"), joined("bo"))
    id = lake_with([ann, bo])
    ann.send(hide_at(id, "A1 A2 A3"))
    bo.send(hide_at(id, "B2 C3 D4"))
    slower = change_from(id, etna, Setup { ..etna, pace: :slow })
    began = Clock.now()
    [change, starting] = race((phone, slower), (ann, Server.turns.start(id))) else never
    is_changed = change.status() == 200
    expect starting.status() == 200 and (is_changed or change.contains(has_started))
    turn_began = (seen_by(bo, id).deadline else never) - (if is_changed { 24h } else { 2m })
    expect began.ms() <= turn_began.ms() <= Clock.now().ms()  // The server keeps whole ms.

    expect why_not_change(ann, id, hekla) == has_started
    make_cuts([ann, bo], id, ["A1:D4 A", "B1:D4 1"])
    expect game_seen_by(ann, id).is_over() and why_not_change(ann, id, hekla) == has_started
  })
}

test "of two changes from the same settings, the later doesn't undo the earlier" with scenarios {
  play(() => {
    (ann, phone) = (joined("ann"), signed_in("ann"))
    id = lake_with([ann])
    wanted = [Setup { ..etna, name: "Hekla" }, Setup { ..etna, pace: :slow }]
    replies =
      race((ann, change_from(id, etna, wanted[0])), (phone, change_from(id, etna, wanted[1])))
    first = replies.find_where(reply => reply.status() == 200) else never
    expect replies[1 - first].contains("this has changed since you saw it")
    expect seen_by(ann, id).setup == wanted[first]
  })
}

test "a rematch begins with the settings that were played, and its own host may change them"
    with scenarios {
  play(() => {
    (ann, bo) = (joined("ann"), joined("bo"))
    id = lake_with([ann, bo], hekla)
    change_to(ann, id, glassy_etna)
    ann.send(hide_at(id, "A1 A2 A3"))
    bo.send(hide_at(id, "B2 C3 D4"))
    ann.send(Server.turns.start(id))
    make_cuts([ann, bo], id, ["A1:D4 A", "B1:D4 1"])
    finished = game_seen_by(ann, id)

    next_id = bo.send(Server.rematch.play_again(id))
    expect seen_by(bo, next_id).setup == glassy_etna
    bigger = Setup { ..glassy_etna, width: 6, height: 6 }
    change_to(bo, next_id, bigger)
    expect ann.send(Server.rematch.play_again(id)) == next_id
    expect seen_by(ann, next_id).own_seat == 1 and seen_by(ann, next_id).setup == bigger
    expect why_not_change(ann, next_id, hekla) == only_host
    expect seen_by(ann, id).setup == glassy_etna and game_seen_by(ann, id) == finished
  })
}

test "a host with 20 lakes may rename one, which opens none and lets nobody back in"
    with scenarios {
  play(() => {
    (ann, cy) = (joined("ann"), joined("cy"))
    for _ in 0..19 { _ = lake_with([ann]) }
    id = lake_with([ann, cy])
    ann.send(Server.lobby.remove_player(id, seen_by(ann, id).players[1].id))
    change_to(ann, id, Setup { ..etna, name: "Hekla" })
    expect refusal(ann, Server.lobby.open(etna)).starts_with("You host 20 unfinished lakes")
    expect refusal(cy, Server.lobby.join(id)) == "The host has removed you from this lake."
  })
}

// ## Shrinking under hidden crystals

test "a lake can't shrink while a rival has hidden, even if their crystals would fit"
    with scenarios {
  play(() => {
    (ann, bo) = (joined("ann"), joined("bo"))
    id = lake_with([ann, bo], wide_etna)
    hoard = each("A1 A2 A3", "A1 A2 H6")
    bo.send(hide_at(id, hoard))
    for (width, height) in [(7, 6), (8, 5), (12, 4), (4, 12)] {
      expect why_not_change(ann, id, Setup { ..hekla, width, height }) == rival_has_hidden
    }

    expect seen_by(bo, id).own_crystals == squares(hoard)
    bo.send(Server.lobby.leave(id))
    bo.send(Server.lobby.join(id))
    ann.send(Server.salamanders.add(id))
    expect why_not_change(ann, id, glassy_etna) == rival_has_hidden
    ann.send(Server.lobby.remove_player(id, "Ember"))
    change_to(ann, id, glassy_etna)
  })
}

test "a host's own crystals only have to be on the smaller lake" with scenarios {
  play(() => {
    ann = joined("ann")
    id = lake_with([ann, joined("bo")], wide_etna)
    for hoard in ["A1 E4 B2", "A1 B2 D5"] {
      ann.send(hide_at(id, hoard))
      expect why_not_change(ann, id, glassy_etna)
        == "Your own crystals wouldn't all be on that lake. Move them first."
    }

    ann.send(hide_at(id, "A1 B2 D4"))
    change_to(ann, id, glassy_etna)
    expect seen_by(ann, id).own_crystals == squares("A1 B2 D4")
  })
}

test "if a player hides on the far edge just as the lake shrinks, only one of them succeeds"
    with scenarios {
  play(() => {
    (ann, bo) = (joined("ann"), joined("bo"))
    id = lake_with([ann, bo], wide_etna)
    shrink = change_from(id, wide_etna, glassy_etna)
    [change, hiding] = race((ann, shrink), (bo, hide_at(id, "A1 B2 H6"))) else never
    lake = seen_by(bo, id)
    if change.status() == 200 {
      expect hiding.contains("Choose squares that are on the lake.")
      expect lake.setup == glassy_etna and lake.own_crystals.is_empty()
    } else {
      expect change.contains(rival_has_hidden)
      expect lake.setup == wide_etna and lake.own_crystals == squares("A1 B2 H6")
    }
  })
}

test "a host can't find a rival's crystals by trying sizes" with scenarios {
  set_time_limit(5m)
  two_worlds.run(play, worlds => {
    (ann, bo, admin) = (invited("ann").0, joined("bo"), signed_in("admin"))
    id = lake_with([ann, bo], wide_etna)
    _ = worlds.secretly_either(
      owner: bo,
      outsiders: [ann],
      () => bo.post_call(hide_at(id, "A1 A2 A3")),
      () => bo.post_call(hide_at(id, "A6 H1 H6")),
    )

    for (width, height) in [(4, 4), (7, 6), (8, 5), (9, 9), (8, 6)] {
      _ = ann.post_call(change_from(id, seen_by(ann, id).setup, Setup { ..hekla, width, height }))
    }

    make_every_call(ann, admin)
  })
}

// ## The page

fn open_form(tab: BrowserTab) -> List<Text> {
  tab.click("Change the lake")
  form_values(tab)
}

fn form_values(tab: BrowserTab) -> List<Text> {
  ["Name", "Columns", "Rows", "Time for each cut"].map(label => tab.value(label))
}

fn board_size(tab: BrowserTab) -> (Int, Int) {
  (tab.count(css(".column-names span")), tab.count(css(".row-names span")))
}

test "everyone sees a change at once, it lasts, and the game is played by it"
    with scenarios, test_tabs {
  set_time_limit(2m)
  play(() => {
    (ann, bo, cy) = (joined("ann"), joined("bo"), joined("cy"))
    id = lake_with([ann, bo, cy], wide_etna)
    bo.send(Server.talk.say(id, "Bigger, please"))
    (address, before) = (Text("/lakes/{id}"), seen_by(bo, id))
    (host, bos, watcher, cys_list) = (
      ann.open_tab(address),
      bo.open_tab(address),
      joined("di").open_tab(address),
      cy.open_tab("/"),
    )
    expect open_form(host) == ["Etna", "8", "6", "steady"]
    host.type("Name", "Hekla")
    host.type("Columns", "10")
    host.type("Rows", "8")
    host.type("Time for each cut", "30 seconds")
    expect host.texts(css("dialog b")) == ["10", "8"]
    host.click("Save")
    wait(1s)
    expect host.count(css("dialog")) == 0
    for _ in 0..2 {
      for tab in [copy host, copy bos, copy watcher] {
        expect tab.address() == address and tab.title() == "Hekla" and board_size(tab) == (10, 8)
        expect tab.is_visible("10 × 8 squares · 30 seconds a cut · 2 quenches each")
        expect tab.screen().contains("Bigger, please")
      }

      expect seen_by(bo, id) == ShownLake { ..copy before, setup: hekla, upheavals: 1 }
      expect cys_list.texts(css("main li h3")) == ["Hekla"]
      kill()
      start([])
      for tab in [copy host, copy bos, copy watcher, copy cys_list] { tab.reload() }
    }

    for name in ["A1", "I7", "J8", "Hide my crystals"] { bos.click(name) }
    expect seen_by(bo, id).own_crystals == squares("A1 I7 J8")
    for person in [copy ann, copy cy] { person.send(hide_from(seen_by(person, id), "A1 A2 A3")) }
    wait(1s)
    host.click("Start the game")
    expect not host.is_visible("Change the lake")
    wait(29s)
    expect game_seen_by(bo, id).cutter() == 0
    wait(2s)
    expect bos.is_visible("The lake cut A1–J8 between E and F for ann.")
  })
}

test "nobody but the host is offered the form" with scenarios, test_tabs {
  play(() => {
    (ann, bo) = (joined("ann"), joined("bo"))
    id = lake_with([ann, bo])
    for other in [copy bo, joined("cy"), signed_in("admin")] {
      tab = other.open_tab("/lakes/{id}")
      expect tab.title() == "Etna" and not tab.is_visible("Change the lake")
    }
  })
}

test "the form gives the reason for a refusal, and Cancel drops what was typed"
    with scenarios, test_tabs {
  play(() => {
    (ann, bo) = (joined("ann"), joined("bo"))
    id = lake_with([ann, bo], wide_etna)
    tab = ann.open_tab("/lakes/{id}")
    _ = open_form(tab)
    for name in [Text(" "), "x".repeat(41)] {
      tab.type("Name", name)
      tab.click("Save")
      expect tab.is_visible("Enter a name of up to 40 characters.")
    }

    expect not tab.screen().contains("can grow but not shrink")
    bo.send(hide_at(id, "A1 A2 A3"))
    wait(1s)
    expect tab.screen().contains("can grow but not shrink")
    tab.type("Name", "Hekla")
    tab.type("Rows", "5")
    tab.click("Save")
    expect tab.is_visible(rival_has_hidden) and seen_by(ann, id).setup == wide_etna

    tab.click("Cancel")
    expect open_form(tab) == ["Etna", "8", "6", "steady"]
  })
}

test "a host renames their lake by keyboard" with scenarios, test_tabs {
  play(() => {
    ann = joined("ann")
    tab = ann.open_tab("/lakes/{lake_with([ann])}")
    tab.press_in("Change the lake", "enter")
    expect tab.is_focused("Name")
    tab.press("escape")
    expect tab.is_focused("Change the lake")
    tab.press("enter")
    tab.type("Name", "Hekla")
    tab.press("enter")
    expect tab.title() == "Hekla" and tab.is_focused("Change the lake")
    expect open_form(tab) == ["Hekla", "4", "4", "steady"]
  })
}

test "an open form takes in a change from another device, and goes when the game starts"
    with scenarios, test_tabs {
  play(() => {
    (ann, phone) = (joined("ann"), signed_in("ann"))
    id = lake_with([ann])
    tab = ann.open_tab("/lakes/{id}")
    _ = open_form(tab)
    tab.type("Name", "Hekla")
    change_to(phone, id, Setup { ..etna, pace: :slow })
    wait(1s)
    expect form_values(tab) == ["Hekla", "4", "4", "slow"]
    tab.click("Save")
    expect seen_by(ann, id).setup.name == "Etna"  // The first press only points that out.
    wait(1s)
    tab.click("Save")
    expect seen_by(ann, id).setup == Setup { ..etna, name: "Hekla", pace: :slow }

    wait(1s)
    _ = open_form(tab)
    phone.send(Server.salamanders.add(id))
    phone.send(hide_at(id, "A1 A2 A3"))
    phone.send(Server.turns.start(id))
    wait(1s)
    expect tab.count(css("dialog")) == 0 and tab.is_visible("Your cut")
  })
}

test "the old game and its replay keep their size when the rematch changes"
    with scenarios, test_tabs {
  play(() => {
    (ann, bo) = (joined("ann"), joined("bo"))
    address: Text = "/lakes/{won_game(ann, bo)}"
    (anns, bos) = (ann.open_tab(address), bo.open_tab(address))
    bos.click("Play again")
    expect open_form(bos) == ["Etna", "4", "4", "steady"]
    for side in ["Columns", "Rows"] { bos.type(side, "6") }
    bos.click("Save")
    wait(1s)
    anns.click("Play again")
    expect board_size(anns) == (6, 6) and not anns.is_visible("Change the lake")

    anns.visit(address)
    expect board_size(anns) == (4, 4)
    anns.click("ann cut A1–D4 between A and B.")
    expect anns.screen().contains("Move 1 of") and board_size(anns) == (4, 4)
  })
}

test "when the lake shrinks, unsaved marks off it don't count, and the keys still reach it"
    with scenarios, test_tabs {
  play(() => {
    (ann, bo) = (joined("ann"), joined("bo"))
    id = lake_with([ann, bo], wide_etna)
    tab = bo.open_tab("/lakes/{id}")
    for name in ["B2", "A5", "H3"] { tab.click(name) }
    change_to(ann, id, glassy_etna)
    wait(1s)
    expect tab.is_visible("1 of 3 marked") and tab.is_disabled("Hide my crystals")
    expect tab.count(css(".own[data-square]")) == 1 and squares_with(tab, ".own") == "B2"
    expect tab.attribute("D3", "tabindex") == "0"

    tab.focus("D3")
    for key in ["left", "enter", "down", "enter"] { tab.press(key) }
    tab.click("Hide my crystals")
    expect seen_by(bo, id).own_crystals == squares("B2 C3 C4")
  })
}
