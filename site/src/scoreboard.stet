// The players, in the order that they cut this round, with the crystals and quenches that each has
// left.
import icons { Icon }
import ../../share/game { crystals_each, Game }
import ../../src/lakes { ShownPlayer }
import ../../src/turn_clock
import ./gem { Gem }
import ./seats { PlayerName }
import ./shown_game { ShownGame }
import ./words

pub view Scoreboard(shown: ShownGame) {
  ShownGame { lake, game, phase } = shown
  players = lake.players.sorted_by(player => game.order.find(player.seat) else game.order.size)

  <section class="card stack">
    <h3>
      if game.is_over() {
        "After {game.rounds.size.with_noun("round", "rounds")}"
      } else {
        "Round {game.rounds.size + 1}"
      }
    </h3>
    <ol class="players">
      for player in players {
        <Score shown={shown} player={player}/>
      }
    </ol>
    if phase is :cutting(_) and lake.own_seat is some(seat) and game.order.has(seat) {
      <AwayButton id={lake.id} is_away={lake.players[seat].is_away}/>
    }
    if lake.is_removed {
      <p class="muted">"The host removed you before this game started, so you can only watch."</p>
    }
  </section>
}

view AwayButton(id: Str, is_away: Bool) {
  <div class="away" class.muted={not is_away} class.warning={is_away}>
    <small>
      if is_away { "You're away, so the lake cuts for you." } else { "The lake can cut for you." }
    </small>
    <button
      class="small"
      class.primary={is_away}
      on.click={await Server.turn_clock.set_away(id, not is_away)}
    >
      if is_away { "I'm back" } else { "Step away" }
    </button>
  </div>
}

view Score(shown: ShownGame, player: ShownPlayer) {
  ShownGame { lake, game, phase } = shown
  seat = player.seat
  left = game.crystals_left(seat)

  <li class="seat-{seat}" class.cutting={phase == :cutting(seat)} class.muted={left == 0}>
    <span class="gems" role="img" aria-label="{left.with_noun("crystal", "crystals")} afloat">
      for i in 0..crystals_each { <Gem seat={seat} is_lost={i >= left}/> }
    </span>
    <PlayerName lake={lake} player={player}/>
    if lake.setup.quenches > 0 {
      unspent = game.quenches_left(seat)
      label: Text = "{words.quenches(unspent)} left"
      <span class="quenches" role="img" aria-label={label} data-tip={label}>
        <Icon name={icons.snowflake}/>{unspent}
      </span>
    }
    <small class="standing">{standing(shown, player)}</small>
  </li>
}

fn standing(shown: ShownGame, player: ShownPlayer) -> Str {
  match shown.phase {
    :cutting(_) => standing_in_round(shown.game, player)
    :finale if shown.game.order.has(player.seat) => "Afloat"
    :over(:won(winner)) if winner == player.seat => "Winner"
    :over(:drawn(seats)) if seats.has(player.seat) => "Drew"
    :finale | :over(_) => "Out"
  }
}

fn standing_in_round(game: Game, player: ShownPlayer) -> Str {
  place = game.order.find(player.seat) else return "Out"
  if player.is_away { return "Away" }
  if place < game.turns.size { return "Has cut" }
  if place == game.turns.size { return "Cutting" }
  if place == game.order.size - 1 { "Cuts last" } else { "Waiting" }
}
