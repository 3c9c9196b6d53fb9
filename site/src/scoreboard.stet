// The players, in the order that they cut this round, with the crystals and quenches that each has
// left.
import icons { Icon }
import ../../share/game { crystals_each, Game }
import ../../src/lakes { ShownLake, ShownPlayer }
import ../../src/turn_clock
import ./gem { Gem }
import ./seats { PlayerName }
import ./words

// In a finale nobody has a turn, and nobody has won or drawn yet.
pub view Scoreboard(lake: ShownLake, game: Game, is_finale: Bool) {
  players = lake.players.sorted_by(player => game.order.find(player.seat) else game.order.size)

  <section class="card stack">
    <h3>
      if game.is_over() {
        "After {game.rounds.size.with_noun("round", "rounds")}"
      } else {
        "Round {game.rounds.size + 1}"
      }
    </h3>
    <ol class="players">
      for player in players {
        <Score lake={lake} game={game} player={player} is_finale={is_finale}/>
      }
    </ol>
    if lake.own_seat is some(seat)
        and game.order.has(seat)
        and not game.is_over()
        and not is_finale {
      <AwayButton id={lake.id} is_away={lake.players[seat].is_away}/>
    }
    if lake.is_removed {
      <p class="muted">"The host removed you before this game started, so you can only watch."</p>
    }
  </section>
}

view AwayButton(id: Str, is_away: Bool) {
  <div class="away" class.muted={not is_away} class.warning={is_away}>
    <small>
      if is_away { "You're away, so the lake cuts for you." } else { "The lake can cut for you." }
    </small>
    <button
      class="small"
      class.primary={is_away}
      on.click={await Server.turn_clock.set_away(id, not is_away)}
    >
      if is_away { "I'm back" } else { "Step away" }
    </button>
  </div>
}

view Score(lake: ShownLake, game: Game, player: ShownPlayer, is_finale: Bool) {
  seat = player.seat
  left = game.crystals_left(seat)

  <li
    class="seat-{seat}"
    class.cutting={not is_finale and game.cutter() == seat}
    class.muted={left == 0}
  >
    <span class="gems" role="img" aria-label="{left.with_noun("crystal", "crystals")} afloat">
      for i in 0..crystals_each { <Gem seat={seat} is_lost={i >= left}/> }
    </span>
    <PlayerName lake={lake} player={player}/>
    if lake.setup.quenches > 0 {
      unspent = game.quenches_left(seat)
      label: Text = "{words.quenches(unspent)} left"
      <span class="quenches" role="img" aria-label={label} data-tip={label}>
        <Icon name={icons.snowflake}/>{unspent}
      </span>
    }
    <small class="standing">{standing(game, player, is_finale)}</small>
  </li>
}

fn standing(game: Game, player: ShownPlayer, is_finale: Bool) -> Str {
  seat = player.seat
  if is_finale {
    return if game.order.has(seat) { "Afloat" } else { "Out" }
  }

  if game.outcome() is some(:drawn(seats)) and seats.has(seat) { return "Drew" }
  place = game.order.find(seat) else return "Out"
  if game.is_over() { return "Winner" }
  if player.is_away { return "Away" }
  if place < game.turns.size { return "Has cut" }
  if place == game.turns.size { return "Cutting" }
  if place == game.order.size - 1 { "Cuts last" } else { "Waiting" }
}
