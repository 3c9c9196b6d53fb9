// The first screen has someone's lakes, and their record against each rival.
import icons { Icon }
import extra/data_table
import ../../share/writing { isolated }
import ../../src/home { ListedLake, Overview, Stage }
import ./board { Thumbnail }
import ./layout { Shell }
import ./words

const games_at_a_time = 6

view HomeScreen(edit shown: Size = games_at_a_time) at "/" in Shell {
  live overview = await Server.home.overview(@shown)

  <main class="flow">
    <header>
      <h1>"Your lakes"</h1>
      <a class="button primary" href="/new"><Icon name={icons.plus}/>"Open a lake"</a>
    </header>
    if @overview.current.is_empty() {
      <p class="empty">
        "You have no game going. Open a lake to play friends or the computer, or ask a friend for the link to theirs."
      </p>
    } else {
      <LakeCards class="current" lakes={@overview.current}/>
    }
    if @overview.played > 0 {
      <section>
        <h2>"Finished games"</h2>
        <LakeCards class="finished" lakes={@overview.finished}/>
        if @overview.played > @shown {
          <button on.click={@shown += games_at_a_time}>"Show older games"</button>
        }
      </section>
      <Record overview={@overview}/>
    }
  </main>
}

view LakeCards(lakes: [ListedLake], ...ul) {
  <ul class="lakes" ...>
    for lake in lakes {
      (label, tone) = badge(lake.stage)
      <li class="card" class.urgent={lake.stage is :own_turn}>
        <Thumbnail whole={lake.setup.whole()} crust={lake.crust}/>
        <div>
          <h3><a href="/lakes/{lake.id}">{isolated(lake.setup.name)}</a></h3>
          <small>
            if lake.rivals.is_empty() {
              "No rivals yet"
            } else {
              "With {words.listed(lake.rivals.map(name => isolated(name)))}"
            }
          </small>
          <span class="badge {tone}">{label}</span>
        </div>
      </li>
    }
  </ul>
}

table badge(stage: Stage) -> (Str, Literal) {
  :own_turn    => ("Your cut", "primary")
  :must_hide   => ("Hide your crystals", "warning")
  :asked_again => ("Changed: waiting for you", "warning")
  :playing     => ("A rival's cut", "")
  :gathering   => ("Not started", "")
  :out         => ("You're out", "")
  :won         => ("Won", "success")
  :drawn       => ("Drew", "")
  :lost        => ("Lost", "")
}

view Record(overview: Overview) {
  live columns = [
    data_table.column("name", "Rival"),
    data_table.column("games", "Games", numeric: true),
    data_table.column("own_wins", "You won", numeric: true),
    data_table.column("their_wins", "They won", numeric: true),
  ]
  live rivals =
    data_table.table(overview.rivalries, rivalry => rivalry.id, @columns, is_paged: false)

  <section>
    <h2>"Your record"</h2>
    <dl class="stats">
      <div><dt>"Played"</dt><dd>{overview.played}</dd></div>
      <div><dt>"Won"</dt><dd>{overview.won}</dd></div>
      <div><dt>"Drawn"</dt><dd>{overview.drawn}</dd></div>
    </dl>
    <data_table.Table table={@rivals} label="Rivals" cards={false} style.max-height="30rem">
      view cell(rivalry, field) { {isolated(@rivals.cell_text(rivalry, field))} }
    </data_table.Table>
  </section>
}
