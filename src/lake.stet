// A lake as it's saved. Its hidden crystals are kept apart from it.
import ../share/game { Game, max_players, Seat }
import ../share/setup { Setup, UpheavalReasons }

pub data Player {
  id: Text,
  name: Text,
  is_away: Bool = false,
  cuts_at_return: Size = 0,  // how many cuts had been made when they last came back
}

// The computer's players. Each one's name is also its id, which no account can have.
pub const salamander_names: List<Text> = ["Ember", "Scoria", "Pumice", "Tuff", "Basalt"]

pub fn is_salamander(player_id: Str) -> Bool { salamander_names.has(player_id) }

pub fn Player.is_waited_for(self) -> Bool { not @is_away and not is_salamander(@id) }

pub data Lake {
  setup: Setup,
  host_id: Text,
  players: List<Player>,  // by seat
  game: Game? = none,     // none until the host starts it
  turn_began: Moment = Moment.epoch(),
  rematch_id: Text? = none,        // only for its players
  removed_ids: Set<Text> = Set(),  // whom the host keeps out, which only the host is shown
  opened_at: Moment? = none,       // none if it was saved before there were limits

  // How many upheavals it has had, which readiness.stet explains.
  upheavals: Size = 0,

  // The guests who haven't hidden or kept their crystals since the last, and all that they missed.
  asked_again: Map<Text, UpheavalReasons> = Map(),
} where players.size <= max_players

pub fn Lake.seat_of(self, player_id: Str) -> Seat? {
  claim (result is none) == every player in @players { player.id != player_id }
  claim if result is some(seat) { @players.get(seat)?.id == player_id }

  @players.find_where(player => player.id == player_id)
}

pub fn Lake.has_player(self, player_id: Str) -> Bool {
  // The rules and the mutations both call this, so a slip here would agree with itself.
  claim result == (@seat_of(player_id) is not none)

  @players.any(player => player.id == player_id)
}

// The player whose turn it is.
pub fn Lake.cutter(self) -> Player? {
  claim result
    == if @game is some(game)
        and game.order.size >= 2
        and game.order.get(game.turns.size) is some(seat) {
          @players.get(seat)
        } else {
          none
        }

  @players.get(try (try @game).cutter())
}

// When the server will cut for the player whose turn it is.
pub fn Lake.deadline(self) -> Moment? {
  if (try @cutter()).is_waited_for() { return @turn_began + @setup.pace.limit }

  // This is long enough for the others to see what has just happened.
  has_just_sunk = @game is some(game) and game.turns.is_empty()
  @turn_began + (if has_just_sunk { 4s } else { 2s })
}

pub fn Lake.is_due(self, now: Moment) -> Bool {
  // Nobody who is at the lake loses any of their time.
  claim if result and @cutter()?.is_waited_for() == true { now >= @turn_began + @setup.pace.limit }

  // Nor can anyone hold up a game. Those who aren't waited for get a few seconds at most.
  claim if @cutter() is some(player) {
    if player.is_away or salamander_names.has(player.id) {
      result or now < @turn_began + 4s
    } else {
      result == (now >= @turn_began + @setup.pace.limit)
    }
  } else {
    not result
  }

  @deadline() is some(deadline) and now >= deadline
}
