// The sentences in which the page tells of a game.
import ../../share/game { min_players, Seat }
import ../../src/lakes { ShownLake }

pub fn listed(items: [Text]) -> Text {
  last = items.last() else return ""
  if items.size == 1 { last } else { "{items[..items.size - 1].join(", ")} and {last}" }
}

expect listed(["Ann"]) == "Ann"
expect listed(["Ann", "Bo", "Cy"]) == "Ann, Bo and Cy"

pub fn name_at(lake: ShownLake, seat: Seat) -> Text { lake.players[seat].name }

pub fn waiting_to_start(lake: ShownLake) -> Text {
  if lake.players.size < min_players { return "Waiting for a rival to take a seat." }
  choosing = lake.players.filter(player => not player.is_ready).map(player => player.name)
  if not choosing.is_empty() {
    return "Waiting for {listed(choosing)} to hide their crystals."
  }

  if lake.is_host { "Everyone is ready." } else { "Waiting for {name_at(lake, 0)} to start." }
}
