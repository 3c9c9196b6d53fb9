// One lake, from the gathering of its players to the end of its game.
import tab
import ../../src/lakes
import ../../src/talk
import ./gathering { Gathering }
import ./layout { Shell }
import ./playing { Playing }
import ./replay { MoveList, Replay }
import ./scoreboard { Scoreboard }
import ./seats { Invitation, RemovedPeople, Seats }
import ./table_talk { TableTalk }
import ./words

view LakeScreen(id: Text) at "/lakes/{id}" in Shell {
  live lake = await Server.lakes.show(id)
  live remarks = await Server.talk.remarks(id)
  var replaying: Int? = none

  // A hidden tab isn't sent changes, but its title should still say when it's this player's cut.
  task refresh_while_hidden {
    run while not tab.visible and @lake.game?.is_over() != true

    loop {
      await sleep(5s)
      Server.refresh()
    }
  }

  fn replay_from(position: Int?) {
    @replaying = position
    await next_draw()
    Window.scroll_into_view("replay")
  }

  if @lake.game is some(game) {
    <title>"{words.headline(@lake, game)} · {@lake.setup.name}"</title>
  } else {
    <title>{@lake.setup.name}</title>
  }
  <main class="flow">
    <div class="lakeside">
      if @lake.game is some(game) {
        if @replaying is some(position) {
          <Replay lake={@lake} game={game} position={position} on.go={@replaying = value}/>
        } else {
          <Playing lake={@lake} game={game}/>
        }
      } else {
        <Gathering lake={@lake}/>
      }
      <aside class="stack">
        <hgroup>
          <h1>{@lake.setup.name}</h1>
          <p>
            "{@lake.setup.width} × {@lake.setup.height} squares · {@lake.setup.pace.label} a cut"
            if @lake.setup.quenches > 0 { " · {words.quenches(@lake.setup.quenches)} each" }
          </p>
        </hgroup>
        if @lake.game is some(game) {
          <Scoreboard lake={@lake} game={game}/>
        } else {
          <Seats lake={@lake}/>
          <RemovedPeople lake={@lake}/>
          <Invitation/>
        }
        <TableTalk lake={@lake} remarks={@remarks}/>
        if @lake.game is some(game) {
          <MoveList
            lake={@lake}
            game={game}
            position={@replaying}
            on.go={await replay_from(value)}
          />
        }
      </aside>
    </div>
  </main>
}
