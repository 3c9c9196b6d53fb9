// A lake's screen before its game starts.
import test_tabs { BrowserTab, css, open_tab }
import server/scenarios { wait }
import ../share/plate { squares }
import ./account { join_by_form, joined }
import ./main { play }
import ./scenes { hide_at, lake_with, seen_by, squares_with }
import ./turns

fn mark(tab: BrowserTab, names: Str) {
  for name in names.split(' ') { tab.click(name) }
}

test "a friend follows the host's link, makes an account and takes a seat"
    with scenarios, test_tabs {
  play(() => {
    ann = joined("ann")
    address: Text = "/lakes/{lake_with([ann])}"
    host = ann.open_tab(address)
    host.click("Copy the link")
    expect host.copied() is some(link) and link.starts_with("http") and link.ends_with(address)

    friend = open_tab(address)
    expect not friend.screen().contains("Etna")
    join_by_form(friend, "bo")
    friend.click("Take a seat")
    mark(friend, "A1 B2 C3")
    friend.click("Hide my crystals")
    expect friend.is_visible("Waiting for ann to hide their crystals.")
    expect not friend.is_visible("Close the lake") and not friend.is_visible("Remove ann")

    wait(1s)
    expect host.texts(css(".player-name")) == ["ann (you)", "bo"]
    expect host.texts(css(".players .badge")) == ["Choosing", "Ready"]
    expect squares_with(host, ".own") == ""
  })
}

test "a player marks, unmarks and moves their crystals, by pointer or keys"
    with scenarios, test_tabs {
  play(() => {
    ann = joined("ann")
    id = lake_with([ann])
    tab = ann.open_tab("/lakes/{id}")
    mark(tab, "A1 B1 C1 B1")
    expect squares_with(tab, ".own") == "A1 C1" and tab.is_disabled("Hide my crystals")

    mark(tab, "D2 A3")
    tab.click("Hide my crystals")
    expect seen_by(ann, id).own_crystals == squares("C1 D2 A3")

    wait(1s)
    tab.focus("A3")
    for key in ["left", "right", "down", "down", "enter"] { tab.press(key) }
    expect squares_with(tab, ".own") == "D2 A3 B4"
    tab.click("Leave them where they were")
    expect squares_with(tab, ".own") == "C1 D2 A3"
  })
}

const why_no_seat = "The host has removed you from this lake. You can watch, but can't take a seat unless they let you back in."

test "a player sees that the host has removed them, and then closed the lake"
    with scenarios, test_tabs {
  play(() => {
    (ann, bo) = (joined("ann"), joined("bo"))
    id = lake_with([ann, bo])
    bo.send(hide_at(id, "A1 B2 C3"))
    (host, friend) = (ann.open_tab("/lakes/{id}"), bo.open_tab("/lakes/{id}"))
    host.click("Remove bo")
    wait(1s)
    expect friend.is_visible(why_no_seat) and not friend.is_visible("Take a seat")
    expect squares_with(friend, ".own") == ""

    host.click("Close the lake")
    host.click("Close it")
    wait(1s)
    expect host.address() == "/"
    expect friend.is_visible("There's no lake here. Its host may have closed it.")
  })
}

test "the host alone sees whom they removed, and lets one of them back in"
    with scenarios, test_tabs {
  play(() => {
    (ann, bo, cy) = (joined("ann"), joined("bo"), joined("cy"))
    id = lake_with([ann, bo, cy])
    (host, bos, cys) =
      (ann.open_tab("/lakes/{id}"), bo.open_tab("/lakes/{id}"), cy.open_tab("/lakes/{id}"))
    expect not host.is_visible("Removed")
    for name in ["bo", "cy"] {
      host.click("Remove {name}")
      wait(1s)
      expect not cys.is_visible("Removed")
    }

    expect host.texts(css(".removed .player-name")) == ["bo", "cy"]
    host.click("Let back in: bo")
    wait(1s)
    expect host.texts(css(".removed .player-name")) == ["cy"]
    expect cys.is_visible(why_no_seat) and not bos.is_visible(why_no_seat)
    bos.click("Take a seat")
    expect bos.texts(css(".player-name")) == ["ann", "bo (you)"]

    for person in [copy ann, copy bo] { person.send(hide_at(id, "A1 B2 C3")) }
    ann.send(Server.turns.start(id))
    wait(1s)
    told = "The host removed you before this game started, so you can only watch."
    expect cys.is_visible(told) and not bos.is_visible(told) and not host.is_visible("Removed")
  })
}
