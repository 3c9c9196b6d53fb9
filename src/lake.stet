// A lake as it's saved. Whoever has its link may know all of this.
import ../share/game { Game, max_players, Seat }
import ../share/setup { Setup }

pub data Player { id: Text, name: Text }

pub data Lake {
  setup: Setup,
  host_id: Text,
  players: List<Player>,  // by seat
  game: Game? = none,     // none until the host starts it
} where players.size <= max_players

pub fn Lake.seat_of(self, player_id: Str) -> Seat? {
  @players.find_where(player => player.id == player_id)
}

pub fn Lake.has_player(self, player_id: Str) -> Bool {
  @players.any(player => player.id == player_id)
}

// The player whose turn it is.
pub fn Lake.cutter(self) -> Player? { @players.get(try (try @game).cutter()) }
