// One lake, from the gathering of its players to the end of its game.
import ../../share/writing { isolated }
import ../../src/lakes
import ../../src/talk
import ./finale
import ./gathering { Gathering }
import ./hidden_tab { RefreshWhileHidden }
import ./layout { Shell }
import ./playing { Playing }
import ./replay { MoveList, Replay }
import ./scoreboard { Scoreboard }
import ./seats { Invitation, RemovedPeople, Seats }
import ./settings_form { ChangeLake }
import ./table_talk { TableTalk }
import ./words

view LakeScreen(id: Text) at "/lakes/{id}" in Shell {
  live lake = await Server.lakes.show(id)
  live remarks = await Server.talk.remarks(id)
  live name = isolated(@lake.setup.name)
  live replaying = replay.cursor()
  live playback = finale.playback(@lake)

  if @lake.game?.is_over() != true { <RefreshWhileHidden/> }
  if @playback.shown is some(shown) {
    <title>"{words.headline(shown)} · {@name}"</title>
  } else {
    <title>{@name}</title>
  }
  <main class="flow">
    <div class="lakeside">
      if @playback.shown is some(shown) {
        if @replaying.position is some(position) {
          <Replay shown={shown} position={position} on.go={@replaying.go_to(value)}/>
        } else {
          <Playing shown={shown} on.skip={@playback.skip_to_result()}/>
        }
      } else {
        <Gathering lake={@lake}/>
      }
      <aside class="stack">
        <hgroup>
          <h1>{@name}</h1>
          <p>
            "{@lake.setup.width} × {@lake.setup.height} squares · {@lake.setup.pace.label} a cut"
            if @lake.setup.quenches > 0 { " · {words.quenches(@lake.setup.quenches)} each" }
          </p>
        </hgroup>
        if @playback.shown is some(shown) {
          <Scoreboard shown={shown}/>
        } else {
          if @lake.is_host { <ChangeLake lake={@lake}/> }
          <Seats lake={@lake}/>
          <RemovedPeople lake={@lake}/>
          <Invitation/>
        }
        <TableTalk lake={@lake} remarks={@remarks}/>
        if @playback.shown is some(shown) {
          <MoveList
            shown={shown}
            position={@replaying.position}
            on.go={await @replaying.scroll_to(value)}
          />
        }
      </aside>
    </div>
  </main>
}
