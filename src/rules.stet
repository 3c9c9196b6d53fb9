// The tests behind `State.rules`. Each is given a row as it was and as it is now, which are none
// before it's added and after it's removed.
import ./lake { is_salamander, Lake }

pub fn only_host_closes(was: Lake?, now: Lake?, user_id: Str) -> Bool {
  now is not none or (was?.host_id else user_id) == user_id
}

// The other rules trust whoever a lake calls its host.
pub fn keeps_its_host(was: Lake?, now: Lake?, user_id: Str) -> Bool {
  (some(earlier), some(lake)) = (was, now) else return true
  lake.host_id == earlier.host_id and (lake.setup == earlier.setup or earlier.host_id == user_id)
}

// Players choose where to hide by this.
pub fn keeps_its_quenches(was: Lake?, now: Lake?) -> Bool {
  (some(earlier), some(lake)) = (was, now) else return true
  lake.setup.quenches == earlier.setup.quenches
}

// The limit on a day's lakes goes by this.
pub fn keeps_its_date(was: Lake?, now: Lake?, time: Moment) -> Bool {
  lake = now else return true
  lake.opened_at == if was is some(earlier) { earlier.opened_at } else { some(time) }
}

// People sit down and hide crystals for themselves, and a host does so for their salamanders.
pub fn acts_for(user_id: Str, player_id: Str, lake: Lake?) -> Bool {
  player_id == user_id or (is_salamander(player_id) and lake?.host_id == user_id)
}

pub fn players_seat_themselves(was: Lake?, now: Lake?, user_id: Str) -> Bool {
  lake = now else return true
  lake.players.all(
    player => acts_for(user_id, player.id, now) or was?.has_player(player.id) == true
  )
}

// A second seat would give its player two cuts in each round.
pub fn nobody_sits_twice(was: Lake?, now: Lake?) -> Bool {
  claim if now?.players.size == 1 { result }  // The proof for a new lake needs this.

  has_distinct_players(now) or not has_distinct_players(was)
}

fn has_distinct_players(lake: Lake?) -> Bool {
  claim result == if lake is some(found) { found.players.all_distinct(player => player.id) }

  players = lake?.players else return true
  for seat, player in players {
    if players[..seat].any(earlier => earlier.id == player.id) { return false }
  }

  true
}

// The page takes whoever has the first seat to be the host. Here and in the next rule, a game that
// has started is left to `stays_as_it_started`.
pub fn host_sits_first(was: Lake?, now: Lake?) -> Bool {
  was?.game is not none or has_host_first(now) or not has_host_first(was)
}

fn has_host_first(lake: Lake?) -> Bool {
  found = lake else return true
  found.players.first()?.id == found.host_id
}

// Seats give the order of cuts. Those who stay keep theirs, and a newcomer sits behind them.
pub fn seats_keep_their_order(was: Lake?, now: Lake?) -> Bool {
  claim if was is some(shorter)
      and now is some(longer)
      and shorter.players.is_prefix_of(longer.players) {
    result
  }

  (some(earlier), some(lake)) = (was, now) else return true
  if earlier.game is not none { return true }
  stayed = earlier.players.filter(player => lake.has_player(player.id))
  stayed.size <= lake.players.size and lake.players[..stayed.size] == stayed
}

pub fn only_host_unseats(was: Lake?, now: Lake?, user_id: Str) -> Bool {
  (some(earlier), some(lake)) = (was, now) else return true
  earlier.host_id == user_id
    or earlier.players.all(player => player.id == user_id or lake.has_player(player.id))
}

// A person whose seat is taken from them is kept out, and nobody else ever is.
pub fn keeps_out_the_removed(was: Lake?, now: Lake?, user_id: Str) -> Bool {
  lake = now else return true
  earlier = was else return lake.removed_ids.is_empty()
  earlier.players.all(player => {
    not is_unseated(earlier, lake, player.id, user_id) or lake.removed_ids.has(player.id)
  })
    and lake.removed_ids.all(id => {
      earlier.removed_ids.has(id) or is_unseated(earlier, lake, id, user_id)
    })
}

fn is_unseated(earlier: Lake, lake: Lake, player_id: Str, user_id: Str) -> Bool {
  earlier.has_player(player_id)
    and not lake.has_player(player_id)
    and player_id != user_id
    and not is_salamander(player_id)
}

// A salamander is never kept out, which `keeps_out_the_removed` sees to.
pub fn removed_take_no_seat(was: Lake?, now: Lake?) -> Bool {
  (some(earlier), some(lake)) = (was, now) else return true
  lake.players.all(player => {
    earlier.has_player(player.id)
      or is_salamander(player.id)
      or not earlier.removed_ids.has(player.id)
  })
}

pub fn only_host_lets_back_in(was: Lake?, now: Lake?, user_id: Str) -> Bool {
  (some(earlier), some(lake)) = (was, now) else return true
  (earlier.host_id == user_id and earlier.game is none)
    or earlier.removed_ids.all(id => lake.removed_ids.has(id))
}

pub fn only_host_starts(was: Lake?, now: Lake?, user_id: Str) -> Bool {
  was?.game is not none or now?.game is none or now?.host_id == user_id
}

pub fn stays_as_it_started(was: Lake?, now: Lake?) -> Bool {
  earlier = was else return true
  if earlier.game is none { return true }
  lake = now else return false
  lake.game is not none
    and lake.setup == earlier.setup
    and lake.players.map(player => player.id) == earlier.players.map(player => player.id)
}

// The turn clock's changes have no user.
fn is_the_clock(lake: Lake, user_id: Str, time: Moment) -> Bool {
  user_id == "" and lake.is_due(time)
}

pub fn only_cutter_cuts(was: Lake?, now: Lake?, user_id: Str, time: Moment) -> Bool {
  (some(earlier), some(lake)) = (was, now) else return true
  if earlier.game is none or lake.game == earlier.game { return true }
  earlier.cutter()?.id == user_id or is_the_clock(earlier, user_id, time)
}

pub fn clock_starts_with_turn(was: Lake?, now: Lake?, time: Moment) -> Bool {
  (some(earlier), some(lake)) = (was, now) else return true
  lake.turn_began == if lake.game == earlier.game { earlier.turn_began } else { time }
}

pub fn players_step_away_themselves(was: Lake?, now: Lake?, user_id: Str, time: Moment) -> Bool {
  (some(earlier), some(lake)) = (was, now) else return true
  lake.players.all(player => {
    if not player.is_away or earlier.players.has(player) { return true }
    player.id == user_id
      or (is_the_clock(earlier, user_id, time) and earlier.cutter()?.id == player.id)
  })
}

pub fn cuts_only_add_up(was: Lake?, now: Lake?) -> Bool {
  earlier = was?.game?.all_turns() else []
  turns = now?.game?.all_turns() else []
  turns == earlier or (turns.size == earlier.size + 1 and turns[..earlier.size] == earlier)
}

// A player's remark can push out the oldest, and a host who closes their lake clears them all.
pub fn is_at_table(user_id: Str, lake: Lake?) -> Bool {
  lake?.has_player(user_id) == true or lake?.host_id == user_id
}
