// One lake, from the gathering of its players to the end of its game.
import ../../share/writing { isolated }
import ../../src/lakes
import ../../src/talk
import ./finale
import ./gathering { Gathering }
import ./hidden_tab { RefreshWhileHidden }
import ./layout { Shell }
import ./playing { Playing }
import ./replay { MoveList, Replay }
import ./scoreboard { Scoreboard }
import ./seats { Invitation, RemovedPeople, Seats }
import ./settings_form { ChangeLake }
import ./table_talk { TableTalk }
import ./words

view LakeScreen(id: Text) at "/lakes/{id}" in Shell {
  live lake = await Server.lakes.show(id)
  live remarks = await Server.talk.remarks(id)
  live name = isolated(@lake.setup.name)
  live replaying = replay.cursor()

  // Someone who opens a finished game gets its result at once.
  var may_tell_result = @lake.game?.is_over() == true
  var seen_sinking = 0
  live finale_size = if @may_tell_result { none } else { finale.sinkings(@lake) }
  live is_finale = @finale_size is not none
  live game = if @is_finale { finale.stage(@lake, @seen_sinking) } else { @lake.game }

  task show_finale {
    run while @is_finale

    if @finale_size is some(count)
        and not Window.matches_media("(prefers-reduced-motion: reduce)") {
      began = Clock.monotonic()
      for sunk in 0..=count {
        // This goes by the clock, so that a slow device or a hidden tab doesn't run over.
        left = finale.end_of_stage(sunk, count) - (Clock.monotonic() - began)
        if left <= 0s { continue }
        @seen_sinking = sunk
        await sleep(left)
      }
    }

    @may_tell_result = true
  }

  if @lake.game?.is_over() != true { <RefreshWhileHidden/> }
  if @game is some(game) {
    <title>"{words.headline(@lake, game, @is_finale)} · {@name}"</title>
  } else {
    <title>{@name}</title>
  }
  <main class="flow">
    <div class="lakeside">
      if @game is some(game) {
        if @replaying.position is some(position) {
          <Replay lake={@lake} game={game} position={position} on.go={@replaying.go_to(value)}/>
        } else {
          <Playing
            lake={@lake}
            game={game}
            is_finale={@is_finale}
            on.skip={@may_tell_result = true}
          />
        }
      } else {
        <Gathering lake={@lake}/>
      }
      <aside class="stack">
        <hgroup>
          <h1>{@name}</h1>
          <p>
            "{@lake.setup.width} × {@lake.setup.height} squares · {@lake.setup.pace.label} a cut"
            if @lake.setup.quenches > 0 { " · {words.quenches(@lake.setup.quenches)} each" }
          </p>
        </hgroup>
        if @game is some(game) {
          <Scoreboard lake={@lake} game={game} is_finale={@is_finale}/>
        } else {
          if @lake.is_host { <ChangeLake lake={@lake}/> }
          <Seats lake={@lake}/>
          <RemovedPeople lake={@lake}/>
          <Invitation/>
        }
        <TableTalk lake={@lake} remarks={@remarks}/>
        if @game is some(game) {
          <MoveList
            lake={@lake}
            game={game}
            position={@replaying.position}
            on.go={await @replaying.scroll_to(value)}
          />
        }
      </aside>
    </div>
  </main>
}
