// A lake's screen before its game starts.
import test_tabs { BrowserTab, css, open_tab }
import server/scenarios { wait }
import ../share/plate { squares }
import ./account { join_by_form, joined }
import ./main { play }
import ./scenes { hide_at, lake_with, seen_by, squares_with }

fn mark(tab: BrowserTab, names: Str) {
  for name in names.split(' ') { tab.click(name) }
}

test "a friend follows the host's link, makes an account and takes a seat"
    with scenarios, test_tabs {
  play(() => {
    ann = joined("ann")
    address: Text = "/lakes/{lake_with([ann])}"
    host = ann.open_tab(address)
    host.click("Copy the link")
    expect host.copied() is some(link) and link.starts_with("http") and link.ends_with(address)

    friend = open_tab(address)
    expect not friend.screen().contains("Etna")
    join_by_form(friend, "bo")
    friend.click("Take a seat")
    mark(friend, "A1 B2 C3")
    friend.click("Hide my crystals")
    expect friend.is_visible("Waiting for ann to hide their crystals.")
    expect not friend.is_visible("Close the lake") and not friend.is_visible("Remove ann")

    wait(1s)
    expect host.texts(css(".player-name")) == ["ann (you)", "bo"]
    expect host.texts(css(".players .badge")) == ["Choosing", "Ready"]
    expect squares_with(host, ".own") == ""
  })
}

test "a player marks, unmarks and moves their crystals, by pointer or keys"
    with scenarios, test_tabs {
  play(() => {
    ann = joined("ann")
    id = lake_with([ann])
    tab = ann.open_tab("/lakes/{id}")
    mark(tab, "A1 B1 C1 B1")
    expect squares_with(tab, ".own") == "A1 C1" and tab.is_disabled("Hide my crystals")

    mark(tab, "D2 A3")
    tab.click("Hide my crystals")
    expect seen_by(ann, id).own_crystals == squares("C1 D2 A3")

    wait(1s)
    tab.focus("A3")
    for key in ["left", "right", "down", "down", "enter"] { tab.press(key) }
    expect squares_with(tab, ".own") == "D2 A3 B4"
    tab.click("Leave them where they were")
    expect squares_with(tab, ".own") == "C1 D2 A3"
  })
}

test "a player sees that the host has removed them, and then closed the lake"
    with scenarios, test_tabs {
  play(() => {
    (ann, bo) = (joined("ann"), joined("bo"))
    id = lake_with([ann, bo])
    bo.send(hide_at(id, "A1 B2 C3"))
    (host, friend) = (ann.open_tab("/lakes/{id}"), bo.open_tab("/lakes/{id}"))
    host.click("Remove bo")
    wait(1s)
    expect friend.is_visible("Take a seat") and squares_with(friend, ".own") == ""

    host.click("Close the lake")
    host.click("Close it")
    wait(1s)
    expect host.address() == "/"
    expect friend.is_visible("There's no lake here. Its host may have closed it.")
  })
}
