// The form with which a host opens a lake, beside a picture of it.
import router
import ../../share/plate { Plate }
import ../../share/setup { max_quenches, max_side, min_side, Pace, Side }
import ../../src/lobby
import ./board { Board, Drawing, Rock }
import ./layout { Field, Shell }

view NewLakeScreen() at "/new" in Shell {
  var width: Side = 8
  var height: Side = 6
  live whole = Plate { left: 0, top: 0, right: @width, bottom: @height }

  <title>"Open a lake"</title>
  <main class="flow">
    <hgroup>
      <h1>"Open a lake"</h1>
      <p>"You'll get a link to send to your friends."</p>
    </hgroup>
    <div class="lakeside">
      <Board whole={@whole}>
        <Drawing whole={@whole} aria-hidden="true"><Rock plate={@whole}/></Drawing>
      </Board>
      <form
        class="card"
        on.submit={
          id = await Server.lobby.open(form)
          router.push("/lakes/{id}")
        }
      >
        <Field label="Name" name="name" value="Cinder Lake" required autocomplete="off"/>
        <SideSlider label="Columns" name="width" side={edit @width}/>
        <SideSlider label="Rows" name="height" side={edit @height}/>
        <p class="muted">"{@whole.area()} squares. A bigger lake makes a longer game."</p>
        <label>
          "Time for each cut"
          <select name="pace" aria-label="Time for each cut" value="steady">
            for pace in Pace.all { <option value={pace.name}>{pace.label}</option> }
          </select>
          <small>"If it runs out, the lake cuts for that player."</small>
        </label>
        <label>
          "Quenches for each player"
          <select name="quenches" aria-label="Quenches for each player" value="2">
            for count in 0..=max_quenches { <option value="{count}">{count}</option> }
          </select>
          <small>"A quench turns a small plate to glass, which can't be cut."</small>
        </label>
        <button class="primary">"Open the lake"</button>
      </form>
    </div>
  </main>
}

view SideSlider(label: Str, edit side: Side, ...input) {
  <label>
    <span class="row">{label} <b class="end">{@side}</b></span>
    <input type="range" aria-label={label} min={min_side} max={max_side} value={edit @side} .../>
  </label>
}
