// One lake, from the gathering of its players to the end of its game.
import ../../src/lakes
import ./gathering { Gathering }
import ./layout { Shell }
import ./seats { Invitation, Seats }

view LakeScreen(id: Text) at "/lakes/{id}" in Shell {
  live lake = await Server.lakes.show(id)

  <title>{@lake.setup.name}</title>
  <main class="flow">
    <div class="lakeside">
      <Gathering lake={@lake}/>
      <aside class="stack">
        <hgroup>
          <h1>{@lake.setup.name}</h1>
          <p>"{@lake.setup.width} × {@lake.setup.height}"</p>
        </hgroup>
        <Seats lake={@lake}/>
        <Invitation/>
      </aside>
    </div>
  </main>
}
