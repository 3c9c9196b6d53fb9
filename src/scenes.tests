// What the scenes share.
import calls { ExportCall }
import test_tabs { BrowserTab, css }
import server/scenarios { TestClient }
import ../share/plate { squares }
import ../share/setup { Setup }
import ./crystals
import ./lakes { ShownLake }
import ./lobby

pub const etna = Setup { name: "Etna", width: 4, height: 4 }

// The first of these people opens a lake, and the rest join it. Returns its id.
pub fn lake_with(people: [TestClient]) -> Text {
  id = people[0].send(Server.lobby.open(etna))
  for friend in people[1..] { friend.send(Server.lobby.join(id)) }
  id
}

pub fn hide_at(id: Str, names: Str) -> ExportCall<()> { Server.crystals.hide(id, squares(names)) }

pub fn seen_by(person: TestClient, id: Str) -> ShownLake { person.send(Server.lakes.show(id)) }

// What the person is told when the server refuses this call.
pub fn refusal<T: Owned>(person: TestClient, call: ExportCall<T>) -> Text {
  _ = person.send(call) catch error { return error.message }
  "It wasn't refused."
}

// The squares of Etna on which the tab draws crystals of this kind, in reading order.
pub fn squares_with(tab: BrowserTab, selector: Str) -> Text {
  names = etna.whole().squares().map(square => square.name())
  names.filter(name => tab.count(css("[data-square={name}]{selector}")) > 0).join(" ")
}
