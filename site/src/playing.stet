// The board once the game has started.
import ../../share/game { Game }
import ../../src/lakes { ShownLake }
import ./board { Board }
import ./position { Position }
import ./words

pub view Playing(lake: ShownLake, game: Game) {
  whole = lake.setup.whole()

  <div class="stage">
    <hgroup role="status">
      <h2>{words.headline(lake, game)}</h2>
      <p>{words.latest_news(lake, game)}</p>
    </hgroup>
    <Board whole={whole}>
      <Position
        whole={whole}
        game={game}
        own_seat={lake.own_seat}
        own_crystals={lake.own_crystals}
      />
    </Board>
    if not game.is_over() {
      <div class="controls"><p>"As things stand, {words.forecast(lake, game.crust)}."</p></div>
    }
  </div>
}
