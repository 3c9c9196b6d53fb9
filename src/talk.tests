import test_tabs { css }
import server/scenarios { wait }
import ./account { joined, named }
import ./lobby
import ./main { play }
import ./scenes { daylong_etna, lake_with, refusal }

test "players talk at their own lake, and a watcher can only read" with scenarios, test_tabs {
  play(() => {
    (ann, bo, cy) = (joined("ann"), joined("bo"), joined("cy"))
    id = lake_with([ann, bo])
    ann.send(Server.talk.say(lake_with([ann]), "This is somewhere else."))
    (player, watcher) = (ann.open_tab("/lakes/{id}"), cy.open_tab("/lakes/{id}"))
    player.type("Say something", "a".repeat(201))
    player.click("Send")
    expect player.is_visible("Say something, in up to 200 characters.")

    player.type("Say something", "Leave the left alone?")
    player.click("Send")
    bo.send(Server.talk.say(id, "Never."))
    wait(1s)
    expect watcher.texts(css(".remarks p")) == ["ann Leave the left alone?", "bo Never."]
    expect player.value("Say something") == "" and not watcher.is_visible("Send")
    expect refusal(cy, Server.talk.say(id, "Try B2")) == "You don't have a seat at this lake."
  })
}

test "a remark outlasts its author's seat, and takes the color of the seat that they now have"
    with scenarios, test_tabs {
  play(() => {
    (ann, bo, cy) = (named("Ann"), named("Bo"), named("Cy"))
    id = lake_with([ann, bo, cy], daylong_etna)
    bo.send(Server.talk.say(id, "Back soon"))
    cy.send(Server.talk.say(id, "Bye"))
    bo.send(Server.lobby.leave(id))
    tab = ann.open_tab("/lakes/{id}")
    expect tab.texts(css(".remarks p")) == ["Bo Back soon", "Cy Bye"]
    expect ["Bo", "Cy"].map(name => tab.attribute(css(".remarks b", text: name), "class"))
      == [none, some("seat-1")]
  })
}

// The older remarks scroll out of sight, and not every browser lets Tab stop at a box that scrolls.
test "the keyboard can reach the box that table talk scrolls in" with scenarios, test_tabs {
  play(() => {
    ann = joined("ann")
    tab = ann.open_tab("/lakes/{lake_with([ann])}")
    expect tab.attribute(css(".remarks"), "tabindex") == "0"
  })
}

test "a lake keeps its last hundred remarks" with scenarios {
  play(() => {
    ann = joined("ann")
    id = lake_with([ann])
    for number in 1..=102 { ann.send(Server.talk.say(id, "{number}")) }
    kept = ann.send(Server.talk.remarks(id))
    expect kept.size == 100 and kept[0].text == "3" and kept[99].text == "102"
  })
}
