// A hidden tab isn't sent changes, but its title should still say when it's this player's cut.
import browser
import tab

// This draws nothing. While the tab is hidden, it runs the screen's queries every few seconds.
pub view RefreshWhileHidden() {
  task refresh {
    run while not tab.visible

    loop {
      await sleep(5s)
      Server.refresh()
      await break_timer_chain()
    }
  }
}

// In a hidden tab, Chromium slows a chain of timers, each set by the last, to once a minute. One
// that's set after a message has come begins a new chain.
fn break_timer_chain() {
  channel = MessageChannel()
  channel.port1.start()
  channel.port2.post_message(none)
  _ = await channel.port1.next_message()
  channel.port1.close()
}
