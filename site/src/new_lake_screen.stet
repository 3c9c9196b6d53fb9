// The form with which a host opens a lake.
import router
import ../../share/setup { max_side, min_side, Side }
import ../../src/lobby
import ./layout { Field, Shell }

view NewLakeScreen() at "/new" in Shell {
  var width: Side = 8
  var height: Side = 6

  <title>"Open a lake"</title>
  <main class="flow">
    <h1>"Open a lake"</h1>
    <form
      class="card"
      on.submit={
        _ = await Server.lobby.open(form)
        router.push("/")
      }
    >
      <Field label="Name" name="name" value="Cinder Lake" required autocomplete="off"/>
      <label>
        "Columns"
        <input type="range" name="width" min={min_side} max={max_side} value={edit @width}/>
      </label>
      <label>
        "Rows"
        <input type="range" name="height" min={min_side} max={max_side} value={edit @height}/>
      </label>
      <button class="primary">"Open the lake"</button>
    </form>
  </main>
}
