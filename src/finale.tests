// How the page shows a game that ends with several plates sinking in a row.
import test_tabs { BrowserTab, css }
import server/scenarios { consistently, wait }
import ../share/crust { Crust }
import ../share/setup { Setup }
import ./account { joined }
import ./main { play }
import ./quenching { glass, glass_columns }
import ./scenes { etna, game_seen_by, game_with, make_cuts, squares_with }
import ./turn_clock
import ./turns

// Everything on the page that could tell how the game stands.
fn scene_of(tab: BrowserTab) -> Text {
  parts = [tab.title()]
    + tab.texts(css(".stage hgroup > *, .controls button, .standing"))
    + ["{tab.count(css(".moves li"))} moves"]
    + glass(tab)
  parts.join(" | ")
}

// Each different thing that the tab shows in ten seconds.
fn watch(tab: BrowserTab) -> List<Text> {
  var scenes = List<Text>()
  for _ in 0..100 {
    wait(100ms)
    scene = scene_of(tab)
    if scenes.last() != scene { scenes.push(scene) }
  }

  scenes
}

const last_move = "D1:D4 1 + D2:D4"

test "a watcher sees the last plates sink in turn, and only then who has won"
    with scenarios, test_tabs {
  play(() => {
    people = ["ann", "bo", "cy"].map(name => joined(name))
    id = glass_columns(people)
    tab = joined("di").open_tab("/lakes/{id}")
    make_cuts(people, id, [last_move])
    sinking = "The last plates are sinking · Etna | The last plates are sinking"
    skip = "Skip to the result"
    expect watch(tab).filter(scene => not scene.starts_with("bo is cutting")) == [
      "{sinking} | bo cut D1–D4 between 1 and 2, and quenched D2–D4. | {skip} | Afloat | Afloat | Afloat | 5 moves | B1–B4 | C1–C4 | D2–D4",
      "{sinking} | B1–B4 sank. ann lost B1. cy lost B3. | {skip} | Afloat | Afloat | Afloat | 6 moves | C1–C4 | D2–D4",
      "{sinking} | C1–C4 sank. bo lost C2. cy lost C3 and C4. | {skip} | Afloat | Afloat | Out | 7 moves | D2–D4",
      "{sinking} | D2–D4 sank. bo lost D4. | {skip} | Afloat | Out | Out | 8 moves",
      "ann wins · Etna | ann wins | With nothing left to cut, plates went under, biggest first, until D2–D4 sank. bo lost D4. | Winner | Out | Out | 8 moves",
    ]

    expect squares_with(tab, "") == "A1 B1 A2 C2 B3 C3 C4 D4"
    expect squares_with(people[0].open_tab("/lakes/{id}"), ".own") == "D1"
  })
}

test "the result doesn't show for even a moment before the last plate has sunk"
    with scenarios, test_tabs {
  play(() => {
    people = ["ann", "bo", "cy"].map(name => joined(name))
    id = glass_columns(people)
    tab = people[1].open_tab("/lakes/{id}")
    tab.type("Where to cut", "D1–D4 between 1 and 2")
    tab.type("Plate to quench", "Quench D2–D4")
    always(
      () => not tab.title().contains("wins") and not tab.is_visible("Play again"),
      () => {
        tab.click("Crack and quench")
        wait(7s)
      },
    )

    expect not tab.is_visible("Step away") and tab.count(css(".target")) == 0
    wait(1s)
    expect tab.title() == "ann wins · Etna" and tab.is_visible("Play again")
  })
}

test "a replay in a finale reaches no further than the board has, and offers nobody a cut"
    with scenarios, test_tabs {
  play(() => {
    people = ["ann", "bo", "cy"].map(name => joined(name))
    id = glass_columns(people)
    tab = people[2].open_tab("/lakes/{id}")
    make_cuts(people, id, [last_move])  // Cy's cut would be next, if there were one.
    wait(1s)
    tab.click("ann cut A1–D4 between A and B, and quenched A1–A4.")
    expect tab.is_visible("Move 1 of 5") and tab.is_visible("Back to the game")
    wait(8s)
    expect tab.is_visible("Move 1 of 8") and tab.title() == "ann wins · Etna"
  })
}

test "the result comes at once to those who skip, arrive later or prefer reduced motion"
    with scenarios, test_tabs {
  set_time_limit(2m)
  play(() => {
    people = ["ann", "bo", "cy"].map(name => joined(name))
    id = glass_columns(people)
    [anns, bos, cys] = people.map(person => person.open_tab("/lakes/{id}")) else never
    bos.set_reduced_motion(true)
    cys.click("How to play")
    make_cuts(people, id, [last_move])
    wait(1s)
    expect bos.is_visible("ann wins") and anns.is_visible("The last plates are sinking")
    cys.back()
    expect cys.is_visible("ann wins")
      and joined("di").open_tab("/lakes/{id}").is_visible("ann wins")

    anns.click("Skip to the result")
    expect consistently(10s, () => anns.is_visible("You win!"))
  })
}

test "the many squares of the largest lake also sink one at a time, within ten seconds"
    with scenarios, test_tabs {
  set_time_limit(3m)
  play(() => {
    people = ["ann", "bo", "cy", "di", "ed", "flo"].map(name => joined(name))
    hoards = ["G", "H", "I", "J", "K", "L"].map(column => "{column}1 {column}6 {column}12")
    setup = Setup { ..etna, width: 12, height: 12 }
    id = game_with(people, hoards.map(hoard => hoard[..]), setup)
    var game = game_seen_by(people[0], id), tab: BrowserTab? = none
    while game.cutter() is some(seat) {
      if game.crust.cuts().size <= 2 and tab is none { tab = people[0].open_tab("/lakes/{id}") }

      // Halving the lowest of the biggest plates keeps the bottom row afloat to the end.
      plate = game.crust.plates.max_by(it => (it.area(), it.top, it.left)) else never
      cut = turn_clock.even_cut(Crust { plates: [plate] })
      people[seat].send(Server.turns.cut(id, game.all_turns().size, cut))
      game = game_seen_by(people[0], id)
    }

    anns = tab else never
    var news = List<Text>()
    for _ in 0..250 {
      line = anns.texts(css(".stage hgroup p")).join("")
      if anns.title().starts_with("The last plates") and news.last() != line { news.push(line) }
      wait(40ms)
    }

    first = game.rounds.find_last_where(round => not round.turns.is_empty()) else never
    expect news.size > 60 and anns.title() == "flo wins · Etna"
    expect news[1..].map(line => Text(line.cut(' ').0))
      == game.rounds[first..].map(round => round.sunk.name())
  })
}
