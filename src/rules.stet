// The tests behind `State.rules`, which gives each one its words. They're in the same order here.
import ./lake { is_salamander, Lake }
import ./limits
import ./roles { Role }
import ./state { State }

// One change to the store. The turn clock's changes have "" for both ids.
pub data Change {
  before: read State,
  after: read State,
  user_id: Str,    // whom it's made for
  caller_id: Str,  // whose limit it counts toward
  role: Int,
  time: Moment,
}

// Tests each lake that changed, as it was and as it is now. Those are none before it's added and
// after it's removed.
inline fn Change.each_lake(self, test: fn(Lake?, Lake?) -> Bool) -> Bool {
  @after.lakes.all_changes(@before.lakes, (_, was, now) => test(was, now))
}

// The same, leaving out those that were added or removed.
inline fn Change.each_edited_lake(self, test: fn(Lake, Lake) -> Bool) -> Bool {
  @each_lake((was, now) => {
    earlier = was else return true
    test(earlier, now else return true)
  })
}

// ## Names

pub fn Change.only_staff_rename(self) -> Bool {
  @after.names.all_changes(@before.names, (member_id, _, _) => member_id == @user_id)
    or @role >= Role.staff.rank()
}

// ## Lakes and seats

pub fn Change.opener_is_host(self) -> Bool {
  @after.lakes.all_new_values(@before.lakes, lake => lake.host_id, id => id == @user_id)
}

// The other rules trust whoever a lake calls its host.
pub fn Change.host_stays(self) -> Bool {
  @each_edited_lake((was, now) => {
    now.host_id == was.host_id and (now.setup == was.setup or was.host_id == @user_id)
  })
}

// Players choose where to hide by this.
pub fn Change.quenches_stay(self) -> Bool {
  @each_edited_lake((was, now) => now.setup.quenches == was.setup.quenches)
}

pub fn Change.only_host_closes(self) -> Bool {
  @each_lake((was, now) => now is not none or (was?.host_id else @user_id) == @user_id)
}

pub fn Change.players_seat_themselves(self) -> Bool {
  @each_lake((was, now) => {
    lake = now else return true
    lake.players.all(
      player => acts_for(@user_id, player.id, now) or was?.has_player(player.id) == true
    )
  })
}

// People sit down and hide crystals for themselves, and a host does so for their salamanders.
fn acts_for(user_id: Str, player_id: Str, lake: Lake?) -> Bool {
  player_id == user_id or (is_salamander(player_id) and lake?.host_id == user_id)
}

// A second seat would give its player two cuts in each round.
pub fn Change.nobody_sits_twice(self) -> Bool { @each_lake(adds_no_second_seat) }

fn adds_no_second_seat(was: Lake?, now: Lake?) -> Bool {
  // The proofs for a new lake, and for the old one of a rematch, need this.
  claim if now?.players.size == 1 or now?.players == was?.players { result }

  has_distinct_players(now) or not has_distinct_players(was)
}

fn has_distinct_players(lake: Lake?) -> Bool {
  claim result == if lake is some(found) { found.players.all_distinct(player => player.id) }

  players = lake?.players else return true
  for seat, player in players {
    if players[..seat].any(earlier => earlier.id == player.id) { return false }
  }

  true
}

// The page takes whoever has the first seat to be the host. Here and in the next rule, a game that
// has started is left to `games_stay_as_started`.
pub fn Change.host_sits_first(self) -> Bool {
  @each_lake((was, now) => was?.game is not none or has_host_first(now) or not has_host_first(was))
}

fn has_host_first(lake: Lake?) -> Bool {
  found = lake else return true
  found.players.first()?.id == found.host_id
}

// Seats give the order of cuts. Those who stay keep theirs, and a newcomer sits behind them.
pub fn Change.seats_keep_their_order(self) -> Bool { @each_lake(keeps_seat_order) }

fn keeps_seat_order(was: Lake?, now: Lake?) -> Bool {
  claim if was is some(shorter)
      and now is some(longer)
      and shorter.players.is_prefix_of(longer.players) {
    result
  }

  (some(earlier), some(lake)) = (was, now) else return true
  if earlier.game is not none { return true }
  stayed = earlier.players.filter(player => lake.has_player(player.id))
  stayed.size <= lake.players.size and lake.players[..stayed.size] == stayed
}

pub fn Change.only_host_unseats(self) -> Bool {
  @each_edited_lake((was, now) => {
    was.host_id == @user_id
      or was.players.all(player => player.id == @user_id or now.has_player(player.id))
  })
}

// A person whose seat is taken from them is kept out, and nobody else ever is.
pub fn Change.keeps_out_removed(self) -> Bool {
  @each_lake((was, now) => {
    lake = now else return true
    earlier = was else return lake.removed_ids.is_empty()
    earlier.players.all(player => {
      not is_unseated(earlier, lake, player.id, @user_id) or lake.removed_ids.has(player.id)
    })
      and lake.removed_ids.all(id => {
        earlier.removed_ids.has(id) or is_unseated(earlier, lake, id, @user_id)
      })
  })
}

fn is_unseated(earlier: Lake, lake: Lake, player_id: Str, user_id: Str) -> Bool {
  earlier.has_player(player_id)
    and not lake.has_player(player_id)
    and player_id != user_id
    and not is_salamander(player_id)
}

// A salamander is never kept out, which `keeps_out_removed` sees to.
pub fn Change.removed_take_no_seat(self) -> Bool {
  @each_edited_lake((was, now) => now.players.all(player => {
    was.has_player(player.id) or is_salamander(player.id) or not was.removed_ids.has(player.id)
  }))
}

pub fn Change.only_host_admits(self) -> Bool {
  @each_edited_lake((was, now) => {
    (was.host_id == @user_id and was.game is none)
      or was.removed_ids.all(id => now.removed_ids.has(id))
  })
}

// Play again hands out the rematch's id, which is an invitation.
pub fn Change.rematches_are_new(self) -> Bool {
  @each_lake((was, now) => {
    next_id = now?.rematch_id else return true
    next_id == was?.rematch_id
      or (was?.has_player(@user_id) == true and not @before.lakes.has(next_id))
  })
}

// ## Limits

// The limit on a day's lakes goes by this.
pub fn Change.lakes_are_dated(self) -> Bool {
  @each_lake((was, now) => {
    lake = now else return true
    lake.opened_at == if was is some(earlier) { earlier.opened_at } else { some(@time) }
  })
}

// This and the next look only at new lakes, so that someone who is over a limit can play on.
pub fn Change.few_unfinished_lakes(self) -> Bool {
  @each_lake((was, _) => was is not none or limits.unfinished_lakes(@after, @user_id) <= 20)
}

pub fn Change.few_recent_lakes(self) -> Bool {
  @each_lake((was, _) => was is not none or limits.recent_lakes(@after, @user_id, @time) <= 100)
}

pub fn Change.few_recent_changes(self) -> Bool {
  @after.changes.count_under(@caller_id) <= limits.max_changes
}

pub fn Change.counts_for_a_day(self) -> Bool {
  @after.changes.all_changes(@before.changes, ((member_id, made_at, _), was, _) => {
    member_id == @caller_id and (was is none or made_at <= @time - 24h)
  })
}

// ## Crystals

pub fn Change.players_hide_their_own(self) -> Bool {
  @after.hoards.all_changes(@before.hoards, ((id, player_id), _, now) => {
    now is none or (now?.owner == player_id and acts_for(@user_id, player_id, @after.lakes.get(id)))
  })
}

pub fn Change.crystals_stay_in_play(self) -> Bool {
  @after.hoards.all_changes(@before.hoards, ((id, _), _, _) => @after.lakes.get(id)?.game is none)
}

pub fn Change.crystals_go_with_seats(self) -> Bool {
  @after.hoards.all_changes(@before.hoards, ((id, player_id), _, now) => {
    now is not none or @after.lakes.get(id)?.has_player(player_id) != true
  })
}

// ## Games

pub fn Change.only_host_starts(self) -> Bool {
  @each_lake((was, now) => was?.game is not none or now?.game is none or now?.host_id == @user_id)
}

pub fn Change.games_stay_as_started(self) -> Bool {
  @each_lake((was, now) => {
    earlier = was else return true
    if earlier.game is none { return true }
    lake = now else return false
    lake.game is not none
      and lake.setup == earlier.setup
      and lake.players.map(player => player.id) == earlier.players.map(player => player.id)
  })
}

pub fn Change.only_cutter_cuts(self) -> Bool {
  @each_edited_lake((was, now) => {
    if was.game is none or now.game == was.game { return true }
    was.cutter()?.id == @user_id or @is_the_clock_at(was)
  })
}

fn Change.is_the_clock_at(self, lake: Lake) -> Bool { @user_id == "" and lake.is_due(@time) }

pub fn Change.clock_starts_with_turn(self) -> Bool {
  @each_edited_lake((was, now) => {
    now.turn_began == if now.game == was.game { was.turn_began } else { @time }
  })
}

pub fn Change.players_step_away_themselves(self) -> Bool {
  @each_edited_lake((was, now) => now.players.all(player => {
    if not player.is_away or was.players.has(player) { return true }
    player.id == @user_id or (@is_the_clock_at(was) and was.cutter()?.id == player.id)
  }))
}

pub fn Change.cuts_only_add_up(self) -> Bool {
  @each_lake((was, now) => {
    earlier = was?.game?.all_turns() else []
    turns = now?.game?.all_turns() else []
    turns == earlier or (turns.size == earlier.size + 1 and turns[..earlier.size] == earlier)
  })
}

// ## Table talk

pub fn Change.only_players_talk(self) -> Bool {
  @after.remarks.all_changes(@before.remarks, ((id, _), _, now) => {
    now is none
      or (now?.author_id == @user_id and @after.lakes.get(id)?.has_player(@user_id) == true)
  })
}

pub fn Change.remarks_stand(self) -> Bool {
  @after.remarks.all_changes(@before.remarks, ((id, _), was, now) => {
    was is none or (now is none and is_at_table(@user_id, @before.lakes.get(id)))
  })
}

// A player's remark can push out the oldest, and a host who closes their lake clears them all.
fn is_at_table(user_id: Str, lake: Lake?) -> Bool {
  lake?.has_player(user_id) == true or lake?.host_id == user_id
}
