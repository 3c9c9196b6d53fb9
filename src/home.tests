import test_tabs { css, open_tab }
import server/scenarios { TestClient }
import ./account { joined, joined_as, named, sign_in_by_form, signed_in }
import ./main { play }
import ./people { id_of }
import ./scenes { daylong_etna, game_with, hide_at, lake_with, make_cuts, won_game }

test "the lakes that wait for a player come first, and a stranger has none"
    with scenarios, test_tabs {
  play(() => {
    (ann, bo, cy) = (joined("ann"), joined("bo"), joined("cy"))
    _ = game_with([ann, bo], ["A1 A2 A3", "A1 A2 A3"])
    ann.send(hide_at(lake_with([ann]), "A1 A2 A3"))
    _ = lake_with([cy, ann])
    _ = game_with([bo, ann], ["A1 A2 A3", "A1 A2 A3"])
    sunk = game_with([ann, bo, cy], ["B2 C3 D4", "A1 A2 A3", "A1 A2 A3"])
    make_cuts([ann, bo, cy], sunk, ["A1:D4 A", "B1:D4 1", "A1:A4 1"])

    tab = ann.open_tab("/")
    expect tab.texts(css(".current .badge"))
      == ["Your cut", "Hide your crystals", "A rival's cut", "Not started", "You're out"]
    expect tab.texts(css(".current small"))
      == ["With bo", "With cy", "With bo", "No rivals yet", "With bo and cy"]
    expect tab.count(css(".current .rock")) == 4 + 3 and not tab.is_visible("Your record")
    expect joined("di").open_tab("/").has_text(css("main"), "You have no game going.")
  })
}

test "a player's record counts each finished game, even those that aren't shown"
    with scenarios, test_tabs {
  play(() => {
    (ann, bo, cy) = (joined("ann"), joined("bo"), joined("cy"))
    for _ in 0..4 { _ = won_game(ann, bo) }
    for _ in 0..2 { _ = won_game(bo, ann) }
    make_cuts([ann, cy], game_with([ann, cy], ["B2 C3 D4", "B2 C3 D4"]), ["A1:D4 A", "B1:D4 1"])
    won_by_cy = game_with([ann, bo, cy], ["B2 C3 D4", "B2 C3 D4", "A1 A2 A3"])
    make_cuts([ann, bo, cy], won_by_cy, ["A1:D4 A", "B1:D4 1", "A1:A4 1"])
    _ = game_with([ann, bo], ["A1 A2 A3", "A1 A2 A3"])

    tab = ann.open_tab("/")
    expect tab.texts(css(".stats dd")) == ["8", "4", "1"]
    expect tab.texts(css("tbody th, tbody td")) == ["bo", "7", "4", "2", "cy", "2", "0", "1"]
    expect tab.texts(css(".finished .badge")) == ["Lost", "Drew", "Lost", "Lost", "Won", "Won"]
    tab.click("Show older games")
    expect tab.count(css(".finished li")) == 8 and not tab.is_visible("Show older games")
  })
}

// Di beats one Sam twice, and loses once to another.
fn di_after_three_games() -> TestClient {
  (di, first_sam, second_sam) = (named("Di"), joined_as("sam1", "Sam"), joined_as("sam2", "Sam"))
  for _ in 0..2 { _ = won_game(di, first_sam, daylong_etna) }
  _ = won_game(second_sam, di, daylong_etna)
  di
}

test "two rivals who have the same name have a row each" with scenarios, test_tabs {
  play(() => {
    tab = di_after_three_games().open_tab("/")
    expect tab.texts(css(".stats dd")) == ["3", "2", "0"]
    expect tab.texts(css("tbody th, tbody td")) == ["Sam", "2", "2", "0", "Sam", "1", "0", "1"]
  })
}

test "someone who is disabled and then enabled keeps their password and their record"
    with scenarios, test_tabs {
  play(() => {
    (_, admin, tab) = (di_after_three_games(), signed_in("admin"), open_tab("/"))
    admin.send(Server.people.set_disabled(id_of(admin, "di"), true))
    sign_in_by_form(tab, "di", "a-password")
    expect tab.is_visible("That account has been disabled.")

    admin.send(Server.people.set_disabled(id_of(admin, "di"), false))
    sign_in_by_form(tab, "di", "a-password")
    expect tab.texts(css(".stats dd")) == ["3", "2", "0"]
  })
}

test "visitors and players are shown how to play, with a worked example" with scenarios, test_tabs {
  play(() => {
    player = joined("ann").open_tab("/")
    player.click("How to play")
    for tab in [open_tab("/"), player] {
      expect tab.texts(css(".steps .area text")) == ["24", "8", "4", "12", "4", "4", "4"]
    }

    expect player.texts(css("figure .area text")) == ["8", "4", "12"]
    expect player.attribute(css("figure .glass"), "data-glass") == "F1–F4"
  })
}
