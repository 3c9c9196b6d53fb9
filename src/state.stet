// What the server saves, and the rules that it follows. Rows are held in memory, and each change is
// synced to a log on disk before the reply is sent.
import server/members
import server/private_rows { Private }
import server/saved_state
import server/store
import ../share/game { Hoard }
import ./lake { Lake }
import ./limits
import ./referee
import ./roles { Role }
import ./rules
import ./soundness

// A form shows the message that follows each `where`.
pub type UserName = Text
  where not it.is_blank() and it.char_count() <= 100, "Enter a name of up to 100 characters."

pub type RemarkText = Text
  where not it.is_blank() and it.char_count() <= 200, "Say something, in up to 200 characters."

pub data Remark { author_id: Text, text: RemarkText }

pub data LakeIndexes {
  player: store.Index<Text>,
  deadline: store.Due,
  unfinished_host: store.Index<Text>,
  opening: store.Index<(Text, Moment)>,  // by host and time
}

pub LakeIndexes is store.Indexes<Text, Lake> {
  fn add_keys(edit self, _id: Text, lake: Lake) {
    claim every id: Text {
      @unfinished_host.has(id)
        == ((old self).unfinished_host.has(id)
          or (id == lake.host_id and lake.game?.is_over() != true))
    }

    for player in lake.players { @player.add(player.id) }
    @deadline.add(lake.deadline())
    if lake.game?.is_over() != true { @unfinished_host.add(lake.host_id) }
    if lake.opened_at is some(time) { @opening.add((lake.host_id, time)) }
  }
}

pub type State {
  // By user id. Show these to others, and not email addresses.
  pub names: store.Table<Text, UserName> = store.Table(),
  pub lakes: store.Table<Text, Lake, store.InMemory, LakeIndexes> = store.Table(),  // by id
  // By lake and player. These are the game's only secrets.
  pub hoards: store.Table<(Text, Text), Private<Hoard>> = store.Table(),
  pub remarks: store.Table<(Text, Text), Remark> = store.Table(),  // by lake and id
  pub changes: limits.Changes = store.Table(),
}

pub State is store.Tables

pub const database = saved_state.Database<State>.new()

// Users sign in with an email address that they've shown is theirs. Their session is in a cookie.
pub const store_options: saved_state.Options = saved_state.Options {
  // The library keeps a key for each change, but also for a while for a refusal. This bounds the
  // memory that those take, and leaves room for all of a member's changes. It can't stand in for
  // counting them, since a call needn't have a key.
  max_idempotency_keys_per_caller: 2 * limits.max_changes,
  members: members.Options {
    token_transport: :cookie,
    names: :confirmed_emails,
    // So that an admin who leaves can be removed by another. Any admin can then demote or disable
    // the rest, so say that in your README.
    top_role: Role.admin.rank(),
  },
}

pub State is saved_state.Stored {
  keeps_members = true
  keeps_jobs = true
  staff_role = Role.staff.rank()  // The lowest rank for an export that takes `Staff`.

  // Here no mutation can forget to count itself. The clock's cuts have no caller.
  fn add_to_change(_before: State, edit after: State, edit tx: saved_state.Tx) {
    if tx.caller_id != "" {
      limits.count_change(edit after.changes, tx.caller_id, tx.now)
    }
  }

  // This runs after every change, whichever mutation, job or sign-up made it. If a rule is broken,
  // nothing is saved. state.tests breaks each one on purpose.
  fn rules(before: State, after: State, edit tx: saved_state.Tx) {
    // A new table won't compile until it's listed here. Give it a rule, or write `name: _`.
    State { names, lakes, hoards, remarks, changes } = after

    only_own_name = names.all_changes(before.names, (member_id, _, _) => member_id == tx.user_id)
    tx.guard_rule(
      "only staff can set someone else's name",
      only_own_name or tx.role >= Role.staff.rank(),
    )

    // ## Lakes and seats

    is_host = lakes.all_new_values(before.lakes, lake => lake.host_id, id => id == tx.user_id)
    kept_hosts = tx.keeps_rule("nobody opens a lake in someone else's name", is_host)
    proved require kept_hosts

    hosting =
      lakes.all_changes(before.lakes, (_, was, now) => rules.keeps_its_host(was, now, tx.user_id))
    kept_hosting =
      tx.keeps_rule("nobody takes over a lake, or changes its host's settings", hosting)
    proved require kept_hosting

    quenching = lakes.all_changes(before.lakes, (_, was, now) => rules.keeps_its_quenches(was, now))
    kept_quenching = tx.keeps_rule("a lake's number of quenches never changes", quenching)
    proved require kept_quenching

    closing =
      lakes.all_changes(before.lakes, (_, was, now) => rules.only_host_closes(was, now, tx.user_id))
    kept_closing = tx.keeps_rule("only the host closes a lake", closing)
    proved require kept_closing

    seating = lakes.all_changes(
      before.lakes,
      (_, was, now) => rules.players_seat_themselves(was, now, tx.user_id),
    )
    kept_seating = tx.keeps_rule("nobody is given a seat by someone else", seating)
    proved require kept_seating

    sitting = lakes.all_changes(before.lakes, (_, was, now) => rules.nobody_sits_twice(was, now))
    kept_sitting = tx.keeps_rule("nobody takes a second seat", sitting)
    proved require kept_sitting

    leading = lakes.all_changes(before.lakes, (_, was, now) => rules.host_sits_first(was, now))
    kept_leading = tx.keeps_rule("the host has the first seat", leading)
    proved require kept_leading

    queuing =
      lakes.all_changes(before.lakes, (_, was, now) => rules.seats_keep_their_order(was, now))
    kept_queuing = tx.keeps_rule("players sit in the order that they came", queuing)
    proved require kept_queuing

    unseating = lakes.all_changes(
      before.lakes,
      (_, was, now) => rules.only_host_unseats(was, now, tx.user_id),
    )
    kept_unseating = tx.keeps_rule("only the host removes another player", unseating)
    proved require kept_unseating

    barring = lakes.all_changes(
      before.lakes,
      (_, was, now) => rules.keeps_out_the_removed(was, now, tx.user_id),
    )
    kept_barring = tx.keeps_rule("a lake keeps out just those whom its host removed", barring)
    proved require kept_barring

    staying_out =
      lakes.all_changes(before.lakes, (_, was, now) => rules.removed_take_no_seat(was, now))
    kept_staying_out = tx.keeps_rule("someone who was removed takes no seat", staying_out)
    proved require kept_staying_out

    admitting = lakes.all_changes(
      before.lakes,
      (_, was, now) => rules.only_host_lets_back_in(was, now, tx.user_id),
    )
    kept_admitting = tx.keeps_rule("only the host lets someone back in, before the game", admitting)
    proved require kept_admitting

    // Play again hands out this id, which is an invitation.
    inviting = lakes.all_changes(before.lakes, (_, was, now) => {
      next_id = now?.rematch_id else return true
      next_id == was?.rematch_id
        or (was?.has_player(tx.user_id) == true and not before.lakes.has(next_id))
    })

    kept_inviting = tx.keeps_rule("a rematch is a new lake, opened by a player", inviting)
    proved require kept_inviting

    // ## Limits
    // Those on lakes look only at new ones, so that someone who is over a limit can play on.

    dating =
      lakes.all_changes(before.lakes, (_, was, now) => rules.keeps_its_date(was, now, tx.now))
    kept_dating = tx.keeps_rule("a lake is dated when it's opened", dating)
    proved require kept_dating

    few_unfinished = lakes.all_changes(before.lakes, (_, was, _) => {
      was is not none or limits.unfinished_lakes(after, tx.user_id) <= 20
    })

    kept_few_unfinished = tx.keeps_rule("nobody opens a 21st unfinished lake", few_unfinished)
    proved require kept_few_unfinished

    few_recent = lakes.all_changes(before.lakes, (_, was, _) => {
      was is not none or limits.recent_lakes(after, tx.user_id, tx.now) <= 100
    })

    // A proof can't follow a range of this table's index, since its `add_keys` has a loop.
    tx.guard_rule("nobody opens a 101st lake in 24 hours", few_recent)

    // No mutation tests this first, so the member is shown its message.
    tx.guard_rule(
      "nobody makes over 10,000 changes in 24 hours",
      changes.count_under(tx.caller_id) <= limits.max_changes,
      message: "You've made 10,000 changes in the last 24 hours, which is the limit. You can make more once the first of those is a day old.",
    )

    counting = changes.all_changes(before.changes, ((member_id, time, _), was, _) => {
      member_id == tx.caller_id and (was is none or time <= tx.now - 24h)
    })

    tx.guard_rule("a change counts against its maker for 24 hours", counting)

    // ## Crystals

    hiding = hoards.all_changes(before.hoards, ((id, player_id), _, now) => {
      now is none
        or (now?.owner == player_id and rules.acts_for(tx.user_id, player_id, lakes.get(id)))
    })

    kept_hiding = tx.keeps_rule("a player hides only their own crystals", hiding)
    proved require kept_hiding

    unmoved = hoards.all_changes(before.hoards, ((id, _), _, _) => lakes.get(id)?.game is none)
    kept_unmoved = tx.keeps_rule("no crystal moves once the game has started", unmoved)
    proved require kept_unmoved

    removing = hoards.all_changes(before.hoards, ((id, player_id), _, now) => {
      now is not none or lakes.get(id)?.has_player(player_id) != true
    })

    kept_removing = tx.keeps_rule("crystals are taken away only with their seat", removing)
    proved require kept_removing

    // Only a test skips a proof, which package.stet sees to.
    if not tx.skips_proof {
      proved require soundness.keeps_hoards(before, after)
    }

    // ## Games

    starting =
      lakes.all_changes(before.lakes, (_, was, now) => rules.only_host_starts(was, now, tx.user_id))
    kept_starting = tx.keeps_rule("only the host starts a game", starting)
    proved require kept_starting

    settled = lakes.all_changes(before.lakes, (_, was, now) => rules.stays_as_it_started(was, now))
    kept_settled = tx.keeps_rule("a game keeps its lake and its players", settled)
    proved require kept_settled

    cutting = lakes.all_changes(
      before.lakes,
      (_, was, now) => rules.only_cutter_cuts(was, now, tx.user_id, tx.now),
    )
    kept_cutting = tx.keeps_rule("a player cuts only on their own turn", cutting)
    proved require kept_cutting

    timing = lakes.all_changes(
      before.lakes,
      (_, was, now) => rules.clock_starts_with_turn(was, now, tx.now),
    )
    kept_timing = tx.keeps_rule("a turn's clock runs from when the turn began", timing)
    proved require kept_timing

    resting = lakes.all_changes(
      before.lakes,
      (_, was, now) => rules.players_step_away_themselves(was, now, tx.user_id, tx.now),
    )
    kept_resting = tx.keeps_rule("nobody marks another player as away", resting)
    proved require kept_resting

    adding_up = lakes.all_changes(before.lakes, (_, was, now) => rules.cuts_only_add_up(was, now))
    kept_adding_up = tx.keeps_rule("cuts are made one at a time, and never taken back", adding_up)
    proved require kept_adding_up

    if not tx.skips_proof {
      proved require every id: Text { soundness.moves_fairly(before, after, id) }
      proved require every id: Text { soundness.catches_nobody_out(before, after, id, tx.user_id) }
      proved require every id: Text { soundness.counts_upheavals(before, after, id) }
    }

    // ## Table talk

    talking = remarks.all_changes(before.remarks, ((id, _), _, now) => {
      now is none
        or (now?.author_id == tx.user_id and lakes.get(id)?.has_player(tx.user_id) == true)
    })

    kept_talking = tx.keeps_rule("only players talk, and in their own names", talking)
    proved require kept_talking

    erasing = remarks.all_changes(before.remarks, ((id, _), was, now) => {
      was is none or (now is none and rules.is_at_table(tx.user_id, before.lakes.get(id)))
    })

    kept_erasing = tx.keeps_rule("no remark is rewritten, or removed by an outsider", erasing)
    proved require kept_erasing
  }

  // This runs after every change too, and on all the rows that another release has saved. So one
  // that plays by other rules won't start, where it would otherwise refuse every cut in old games.
  fn invariants(before: State, after: State, edit checks: saved_state.Checks) {
    is_fair = after.lakes.all_changes(before.lakes, (id, _, now) => {
      referee.is_fair(after, id, now else return true)
    })

    checks.guard_rule("a game is just what its cuts lead to", is_fair)
  }
}
