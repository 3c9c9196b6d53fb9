// How a host changes their lake before its game starts.
import editing { Draft }
import icons { Icon }
import notices { Notices }
import widgets/dialog
import ../../share/writing { isolated }
import ../../src/lake_settings
import ../../src/lakes { ShownLake }
import ./layout { Field }
import ./setup_fields { PaceSelect, SideSlider }

pub view ChangeLake(lake: ShownLake) {
  var is_open = false

  <button on.click={@is_open = true}><Icon name={icons.pencil}/>"Change the lake"</button>
  if @is_open {
    <dialog.Dialog aria-label="Lake settings" on.close={@is_open = false}>
      <SettingsForm lake={lake} on.done={@is_open = false}/>
    </dialog.Dialog>
  }
}

view SettingsForm(lake: ShownLake, on.done) {
  var draft = Draft.of(lake.setup.settings())
  live has_rival_hidden =
    lake.players.any(player => player.has_hidden and player.seat != lake.own_seat)

  <form
    edits={edit @draft}
    key={lake.id}
    on.submit={
      await Server.lake_settings.change(lake.id, form)
      await on.done()
    }
  >
    <h2>"Lake settings"</h2>
    <div>
      <Field label="Name" name="name" value={edit @draft.name} required autocomplete="off"/>
      <NameNotices saved_name={lake.setup.name}/>
    </div>
    <SideSlider label="Columns" shown={@draft.width.text()} value={edit @draft.width}/>
    <SideSlider label="Rows" shown={@draft.height.text()} value={edit @draft.height}/>
    if @has_rival_hidden {
      <p class="muted">
        "Another player has hidden their crystals, so the lake can grow but not shrink. If it grows or the time gets shorter, your friends will have to say again that they're ready."
      </p>
    }
    <PaceSelect value={edit @draft.pace}/>
    <footer>
      <button type="button" on.click={on.done()}>"Cancel"</button>
      <button class="primary">"Save"</button>
    </footer>
  </form>
}

// If the lake was renamed on another device, the usual notice would quote that name as it is.
view NameNotices(saved_name: Str) {
  <Notices field="name" class="field-error">
    view show(notice) {
      if notice.kind is :changed_elsewhere {
        "This changed to “{isolated(saved_name)}” while you were editing."
      } else {
        {notice.text}
      }
      <notices.Buttons notice={notice}/>
    }
  </Notices>
}
