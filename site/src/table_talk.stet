// What the players say to each other.
import icons { Icon }
import ../../share/writing { isolated }
import ../../src/lakes { ShownLake }
import ../../src/talk { ShownRemark }

pub view TableTalk(lake: ShownLake, remarks: [ShownRemark]) {
  <section class="card stack">
    <h3>"Table talk"</h3>
    <div class="remarks" role="log" aria-label="Table talk" tabindex="0">
      <div>
        if remarks.is_empty() { <span class="muted">"No bargains or bluffs so far."</span> }
        for remark in remarks {
          <p>
            if remark.seat is some(seat) {
              <b class="seat-{seat}">{isolated(remark.author)}</b>
            } else {
              <b>{isolated(remark.author)}</b>
            }
            " {isolated(remark.text)}"
          </p>
        }
      </div>
    </div>
    if lake.own_seat is not none {
      <form
        on.submit={
          await Server.talk.say(lake.id, form)
          form.reset()
        }
      >
        <div>
          <input
            name="text"
            aria-label="Say something"
            placeholder="Say something"
            required
            autocomplete="off"
          />
        </div>
        <button class="icon" aria-label="Send"><Icon name={icons.send_horizontal}/></button>
      </form>
    }
  </section>
}
