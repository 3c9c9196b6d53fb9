// What the server saves, and the rules that it follows. Rows are held in memory, and each change is
// synced to a log on disk before the reply is sent.
import server/members
import server/private_rows { Private }
import server/saved_state
import server/store
import ../share/game { Hoard }
import ./lake { Lake }
import ./limits
import ./referee
import ./roles { Role }
import ./rules { Change }
import ./soundness

// A form shows the message that follows each `where`.
pub type UserName = Text
  where not it.is_blank() and it.char_count() <= 100, "Enter a name of up to 100 characters."

pub type RemarkText = Text
  where not it.is_blank() and it.char_count() <= 200, "Say something, in up to 200 characters."

pub data Remark { author_id: Text, text: RemarkText }

pub data LakeIndexes {
  player: store.Index<Text>,
  deadline: store.Due,
  unfinished_host: store.Index<Text>,
  opening: store.Index<(Text, Moment)>,  // by host and time
}

pub LakeIndexes is store.Indexes<Text, Lake> {
  fn add_keys(edit self, _id: Text, lake: Lake) {
    claim every id: Text {
      @unfinished_host.has(id)
        == ((old self).unfinished_host.has(id)
          or (id == lake.host_id and lake.game?.is_over() != true))
    }

    for player in lake.players { @player.add(player.id) }
    @deadline.add(lake.deadline())
    if lake.game?.is_over() != true { @unfinished_host.add(lake.host_id) }
    if lake.opened_at is some(time) { @opening.add((lake.host_id, time)) }
  }
}

pub type State {
  // By user id. Show these to others, and not email addresses.
  pub names: store.Table<Text, UserName> = store.Table(),
  pub lakes: store.Table<Text, Lake, store.InMemory, LakeIndexes> = store.Table(),  // by id
  // By lake and player. These are the game's only secrets.
  pub hoards: store.Table<(Text, Text), Private<Hoard>> = store.Table(),
  pub remarks: store.Table<(Text, Text), Remark> = store.Table(),  // by lake and id
  pub changes: limits.Changes = store.Table(),
}

pub State is store.Tables

pub const database = saved_state.Database<State>.new()

// Users sign in with an email address that they've shown is theirs. Their session is in a cookie.
pub const store_options: saved_state.Options = saved_state.Options {
  // The library keeps a key for each change, but also for a while for a refusal. This bounds the
  // memory that those take, and leaves room for all of a member's changes. It can't stand in for
  // counting them, since a call needn't have a key.
  max_idempotency_keys_per_caller: 2 * limits.max_changes,
  members: members.Options {
    token_transport: :cookie,
    names: :confirmed_emails,
    // So that an admin who leaves can be removed by another. Any admin can then demote or disable
    // the rest, as README.md warns.
    top_role: Role.admin.rank(),
  },
}

pub State is saved_state.Stored {
  keeps_members = true
  keeps_jobs = true
  staff_role = Role.staff.rank()  // The lowest rank for an export that takes `Staff`.

  // Here no mutation can forget to count itself. The clock's cuts have no caller.
  fn add_to_change(_before: State, edit after: State, edit tx: saved_state.Tx) {
    if tx.caller_id != "" {
      limits.count_change(edit after.changes, tx.caller_id, tx.now)
    }
  }

  // This runs after every change, whichever mutation, job or sign-up made it. If a rule is broken,
  // nothing is saved. rules.stet has each one's test, and state.tests breaks each on purpose.
  //
  // `guard_rule` only checks a rule. `keeps_rule` and the `proved require` after it also prove that
  // no route or job can break it. Each rule needs that line of its own, since a failed proof is
  // reported by its line, and one in a helper wouldn't say which rule it was.
  //
  // The rules from soundness.stet are proved, but never run. Only a test skips a proof, which
  // package.stet sees to.
  fn rules(before: State, after: State, edit tx: saved_state.Tx) {
    // A new table won't compile until it's listed here. Give it a rule too.
    State { names: _, lakes: _, hoards: _, remarks: _, changes: _ } = after
    (user_id, caller_id) = (tx.user_id, tx.caller_id)
    change = Change { before, after, user_id, caller_id, role: tx.role, time: tx.now }

    // ## Names
    tx.guard_rule("only staff can set someone else's name", change.only_staff_rename())

    // ## Lakes and seats
    var kept = tx.keeps_rule("nobody opens a lake in someone else's name", change.opener_is_host())
    proved require kept
    kept =
      tx.keeps_rule("nobody takes over a lake, or changes its host's settings", change.host_stays())
    proved require kept
    kept = tx.keeps_rule("a lake's number of quenches never changes", change.quenches_stay())
    proved require kept
    kept = tx.keeps_rule("only the host closes a lake", change.only_host_closes())
    proved require kept
    kept = tx.keeps_rule("nobody is given a seat by someone else", change.players_seat_themselves())
    proved require kept
    kept = tx.keeps_rule("nobody takes a second seat", change.nobody_sits_twice())
    proved require kept
    kept = tx.keeps_rule("the host has the first seat", change.host_sits_first())
    proved require kept
    kept = tx.keeps_rule("players sit in the order that they came", change.seats_keep_their_order())
    proved require kept
    kept = tx.keeps_rule("only the host removes another player", change.only_host_unseats())
    proved require kept
    kept =
      tx.keeps_rule("a lake keeps out just those whom its host removed", change.keeps_out_removed())
    proved require kept
    kept = tx.keeps_rule("someone who was removed takes no seat", change.removed_take_no_seat())
    proved require kept
    kept = tx.keeps_rule(
      "only the host lets someone back in, before the game",
      change.only_host_admits(),
    )
    proved require kept
    kept = tx.keeps_rule("a rematch is a new lake, opened by a player", change.rematches_are_new())
    proved require kept

    // ## Limits
    kept = tx.keeps_rule("a lake is dated when it's opened", change.lakes_are_dated())
    proved require kept
    kept = tx.keeps_rule("nobody opens a 21st unfinished lake", change.few_unfinished_lakes())
    proved require kept

    // A proof can't follow a range of this table's index, since its `add_keys` has a loop.
    tx.guard_rule("nobody opens a 101st lake in 24 hours", change.few_recent_lakes())

    // No mutation tests this first, so the member is shown its message.
    tx.guard_rule(
      "nobody makes over 10,000 changes in 24 hours",
      change.few_recent_changes(),
      message: "You've made 10,000 changes in the last 24 hours, which is the limit. You can make more once the first of those is a day old.",
    )

    tx.guard_rule("a change counts against its maker for 24 hours", change.counts_for_a_day())

    // ## Crystals
    kept = tx.keeps_rule("a player hides only their own crystals", change.players_hide_their_own())
    proved require kept
    kept =
      tx.keeps_rule("no crystal moves once the game has started", change.crystals_stay_in_play())
    proved require kept
    kept =
      tx.keeps_rule("crystals are taken away only with their seat", change.crystals_go_with_seats())
    proved require kept

    // Only a lake's players have crystals there, and those lie on the lake.
    if not tx.skips_proof {
      proved require soundness.keeps_hoards(before, after)
    }

    // ## Games
    kept = tx.keeps_rule("only the host starts a game", change.only_host_starts())
    proved require kept
    kept = tx.keeps_rule("a game keeps its lake and its players", change.games_stay_as_started())
    proved require kept
    kept = tx.keeps_rule("a player cuts only on their own turn", change.only_cutter_cuts())
    proved require kept
    kept =
      tx.keeps_rule("a turn's clock runs from when the turn began", change.clock_starts_with_turn())
    proved require kept
    kept =
      tx.keeps_rule("nobody marks another player as away", change.players_step_away_themselves())
    proved require kept
    kept =
      tx.keeps_rule("cuts are made one at a time, and never taken back", change.cuts_only_add_up())
    proved require kept

    // A game starts on a whole lake, and then changes only by one fair turn at a time.
    if not tx.skips_proof {
      proved require every id: Text { soundness.moves_fairly(before, after, id) }
    }

    // ## Being ready
    if not tx.skips_proof {
      // A game starts only if everyone is ready. A guest becomes so only by their own call, and
      // doesn't stay so through an upheaval.
      proved require every id: Text { soundness.catches_nobody_out(before, after, id, tx.user_id) }

      // Each upheaval is counted, and the count never falls.
      proved require every id: Text { soundness.counts_upheavals(before, after, id) }
    }

    // ## Table talk
    kept = tx.keeps_rule("only players talk, and in their own names", change.only_players_talk())
    proved require kept
    kept =
      tx.keeps_rule("no remark is rewritten, or removed by an outsider", change.remarks_stand())
    proved require kept
  }

  // This runs after every change too, and on all the rows that another release has saved. So one
  // that plays by other rules won't start, where it would otherwise refuse every cut in old games.
  fn invariants(before: State, after: State, edit checks: saved_state.Checks) {
    is_fair = after.lakes.all_changes(before.lakes, (id, _, now) => {
      referee.is_fair(after, id, now else return true)
    })

    checks.guard_rule("a game is just what its cuts lead to", is_fair)
  }
}
