// The form with which a host opens a lake, beside a picture of it.
import router
import ../../share/plate { Plate }
import ../../share/setup { max_quenches, Side }
import ../../src/lobby
import ./board { Board, Drawing, Rock }
import ./layout { Field, Shell }
import ./setup_fields { PaceSelect, SideSlider }

view NewLakeScreen() at "/new" in Shell {
  var width: Side = 8
  var height: Side = 6
  live whole = Plate { left: 0, top: 0, right: @width, bottom: @height }

  <title>"Open a lake"</title>
  <main class="flow">
    <hgroup>
      <h1>"Open a lake"</h1>
      <p>"You'll get a link to send to your friends."</p>
    </hgroup>
    <div class="lakeside">
      <Board whole={@whole}>
        <Drawing whole={@whole} aria-hidden="true"><Rock plate={@whole}/></Drawing>
      </Board>
      <form
        class="card"
        on.submit={
          id = await Server.lobby.open(form)
          router.push("/lakes/{id}")
        }
      >
        <Field label="Name" name="name" value="Cinder Lake" required autocomplete="off"/>
        <SideSlider label="Columns" name="width" shown="{@width}" value={edit @width}/>
        <SideSlider label="Rows" name="height" shown="{@height}" value={edit @height}/>
        <p class="muted">"{@whole.area()} squares. A bigger lake makes a longer game."</p>
        <PaceSelect name="pace" value="steady"/>
        <label>
          "Quenches for each player"
          <select name="quenches" aria-label="Quenches for each player" value="2">
            for count in 0..=max_quenches { <option value="{count}">{count}</option> }
          </select>
          <small>"A quench turns a small plate to glass, which can't be cut."</small>
        </label>
        <button class="primary">"Open the lake"</button>
      </form>
    </div>
  </main>
}
