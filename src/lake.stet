// A lake as it's saved. Whoever has its link may know all of this.
import ../share/setup { Setup }

pub data Player { id: Text, name: Text }

pub data Lake {
  setup: Setup,
  host_id: Text,
  players: List<Player>,  // in the order that they sat down
}
