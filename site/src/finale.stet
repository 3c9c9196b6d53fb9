// A game can end with several plates sinking in a row. The server sinks them all in one change, and
// the page then shows them one at a time.
import browser
import ../../share/game { Game }
import ../../src/lakes { ShownLake }
import ./history
import ./shown_game { ShownGame }

// This is as long as position.css takes to sink a plate.
const sinking_time = 1.8s
const longest = 9s

// Follows a lake's game, and plays its finale if it ends with one.
pub helper playback(lake: ShownLake) {
  // Someone who opens a finished game gets its result at once.
  var may_tell_result = lake.game?.is_over() == true
  var sunk = 0

  pub live shown = if not @may_tell_result and stage(lake, @sunk) is some(game) {
    some(ShownGame.in_finale(lake, game))
  } else {
    ShownGame.latest(lake)
  }

  pub fn skip_to_result() { @may_tell_result = true }

  task sink_in_turn {
    run while not @may_tell_result and sinkings(lake) is not none

    if sinkings(lake) is some(count)
        and not Window.matches_media("(prefers-reduced-motion: reduce)") {
      began = Clock.monotonic()
      for gone in 0..=count {
        // This goes by the clock, so that a slow device or a hidden tab doesn't run over.
        left = end_of_stage(gone, count) - (Clock.monotonic() - began)
        if left <= 0s { continue }
        @sunk = gone
        await sleep(left)
      }
    }

    @may_tell_result = true
  }
}

// How many plates sank after the last cut of a finished game, if there were several.
fn sinkings(lake: ShownLake) -> Int? {
  game = try lake.game
  if not game.is_over() { return none }
  count = game.rounds.size - (try game.rounds.find_last_where(round => not round.turns.is_empty()))
  if count > 1 { count } else { none }
}

// The game as it stood when just `sunk` of those had gone. It's none if there's no finale.
fn stage(lake: ShownLake, sunk: Int) -> Game? {
  still_to_sink = (try sinkings(lake)) - sunk
  moves = history.moves(try lake.game)
  history.board_after(lake.setup, lake.players.size, moves[..moves.size - still_to_sink])
}

// When the stage with `sunk` of `count` plates gone is over, from the start of the finale. Many
// plates go faster, but the last always has time to go right under.
fn end_of_stage(sunk: Int, count: Int) -> Duration {
  pause = min(sinking_time, (longest - sinking_time) / count)
  pause * sunk + (if sunk < count { pause } else { sinking_time })
}

test "each stage of a finale has its own time, and all are over in nine seconds" {
  for count in 2..=144 {
    ends = List.filled_by(count + 1, sunk => end_of_stage(sunk, count))
    expect ends[0] > 0s and ends[count] <= 9s
    for sunk in 1..=count { expect ends[sunk] > ends[sunk - 1] }
  }
}
