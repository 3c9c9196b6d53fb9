// Who has sat down at a lake that hasn't started, and how to invite more.
import browser
import icons { Icon }
import router
import widgets/dialog
import widgets/toasts
import ../../share/game { max_players }
import ../../share/writing { isolated }
import ../../src/lakes { ShownLake, ShownPlayer }
import ../../src/lobby
import ../../src/salamanders
import ./gem { Gem }

pub view Seats(lake: ShownLake) {
  // Each press adds one, however quickly they come.
  action add_salamander() {
    queue if running

    await Server.salamanders.add(lake.id)
  }

  fn close() {
    detail = "Its link will stop working for everyone."
    if await dialog.confirm("Close this lake?", detail, accept: "Close it", is_destructive: true) {
      await Server.lobby.close(lake.id)
      router.push("/")
    }
  }

  <section class="card stack">
    <h3 class="row">"Players" <small class="end">"{lake.players.size} of {max_players}"</small></h3>
    <ul class="players" tabindex="-1">
      for player in lake.players { <SeatRow lake={lake} player={player}/> }
    </ul>
    if lake.is_host {
      <div class="row">
        <button
          class="small"
          disabled={lake.players.size >= max_players}
          on.click={add_salamander()}
        >
          "Add a computer player"
        </button>
        <button class="ghost small end" on.click={await close()}>"Close the lake"</button>
      </div>
    } else if lake.own_seat is not none {
      <button class="small" on.click={await Server.lobby.leave(lake.id)}>"Give up my seat"</button>
    }
  </section>
}

view SeatRow(lake: ShownLake, player: ShownPlayer) {
  <li>
    <Gem seat={player.seat}/>
    <PlayerName lake={lake} player={player}/>
    if player.is_ready {
      <span class="badge success">"Ready"</span>
    } else {
      <span class="badge">"Choosing"</span>
    }
    if lake.is_host and player.seat != lake.own_seat {
      <button
        class="ghost icon small"
        aria-label="Remove {isolated(player.name)}"
        on.click={await Server.lobby.remove_player(lake.id, player.id)}
      >
        <Icon name={icons.x}/>
      </button>
    }
  </li>
}

// Only the host is sent anyone to list here.
pub view RemovedPeople(lake: ShownLake) {
  if not lake.removed.is_empty() {
    <section class="card stack">
      <h3>"Removed"</h3>
      <p class="muted">"They can watch, but can't take a seat. Only you see this list."</p>
      <ul class="players removed">
        for person in lake.removed {
          <li>
            <span class="player-name">{isolated(person.name)}</span>
            <button
              class="small"
              aria-label="Let back in: {isolated(person.name)}"
              on.click={await Server.lobby.let_back_in(lake.id, person.id)}
            >
              "Let back in"
            </button>
          </li>
        }
      </ul>
    </section>
  }
}

pub view PlayerName(lake: ShownLake, player: ShownPlayer) {
  <span class="player-name">
    {isolated(player.name)}
    if player.seat == lake.own_seat { <small>" (you)"</small> }
    if player.is_salamander { <small>" (salamander)"</small> }
  </span>
}

pub view Invitation() {
  fn copy_link() {
    if await Clipboard.write("{window.origin}{router.url}") {
      toasts.show("The link has been copied.", kind: :success)
    } else {
      toasts.show("This browser wouldn't copy it. Copy this page's address instead.", kind: :error)
    }
  }

  <section class="card stack">
    <h3>"Invite your friends"</h3>
    <p class="muted">"Anyone who has this page's link can sign in and take a seat, or watch."</p>
    <button on.click={await copy_link()}><Icon name={icons.link}/>"Copy the link"</button>
  </section>
}
