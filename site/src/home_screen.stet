// The first screen lists someone's lakes.
import icons { Icon }
import ../../src/home
import ./layout { Shell }

view HomeScreen() at "/" in Shell {
  live lakes = await Server.home.my_lakes()

  <main class="flow">
    <header>
      <h1>"Your lakes"</h1>
      <a class="button primary" href="/new"><Icon name={icons.plus}/>"Open a lake"</a>
    </header>
    if @lakes.is_empty() {
      <p class="empty">
        "You have no lakes yet. Open one, or ask a friend for the link to theirs."
      </p>
    }
    <ul class="list">
      for lake in @lakes {
        <li>
          <a href="/lakes/{lake.id}">
            "{lake.setup.name}, {lake.setup.width} × {lake.setup.height}"
          </a>
        </li>
      }
    </ul>
  </main>
}
