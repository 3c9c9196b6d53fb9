// No name or remark reorders the text around it.
import test_tabs { BrowserTab, css }
import server/scenarios { wait }
import ../share/setup { Setup }
import ../share/writing
import ./account { joined, joined_as, signed_in }
import ./lobby
import ./main { play }
import ./rematch
import ./scenes { change_to, etna, hide_at, hide_from, lake_with, make_cuts, refusal, seen_by }
import ./talk
import ./turns

// The lines that a browser might draw out of order, by the rules of Unicode's annex 9. Whatever can
// move its neighbors has to be in an isolate, which has to end before the game's own words go on.
// Those all have small letters, and the names here have none.
fn scrambled(text: Str) -> List<Text> {
  text.lines().filter(line => not is_in_order(line)).map(line => Text(line))
}

fn is_in_order(line: Str) -> Bool {
  var depth = 0
  for c in line.chars {
    match c {
      '\u{2066}'..='\u{2068}' => depth += 1
      '\u{2069}' => depth = max(0, depth - 1)
      '\u{85}' | '\u{2029}' => if depth > 0 { return false }
      '\u{590}'..='\u{8ff}' | '\u{200f}' | '\u{202a}'..='\u{202e}' => if depth == 0 { return false }
      'a'..='z' => if depth > 0 { return false }
      else => {}
    }
  }

  depth == 0
}

fn expect_in_order(tab: BrowserTab, words: Str) {
  wait(1s)
  expect tab.screen().contains(words)
  expect scrambled(tab.screen()) + scrambled(tab.title()) == []
}

test "nothing that people call themselves or a lake, or say, reorders any screen"
    with scenarios, test_tabs {
  set_time_limit(5m)
  name = each("שרה 12", "٣", "M\u{202e}", "\u{2069}م\u{2029}\u{202e}\u{2067}\n\u{200f}")
  play(() => {
    (ann, bo, cy) = (joined_as("ann", name), joined_as("bo", name), joined_as("cy", name))
    setup = Setup { ..etna, name }
    id = lake_with([ann, bo, cy], setup)
    address: Text = "/lakes/{id}"
    ann.send(Server.lobby.remove_player(id, seen_by(ann, id).players[2].id))
    ann.send(hide_at(id, "A1 A2 A3"))
    bo.send(Server.talk.say(id, name))
    (anns, bos) = (ann.open_tab(address), bo.open_tab("/"))
    expect_in_order(anns, "to hide their crystals")
    expect_in_order(bos, "With")
    expect_in_order(cy.open_tab(address), "has opened a lake")
    expect scrambled(refusal(ann, Server.turns.start(id))) == []

    bo.send(hide_at(id, "B2 C3 D4"))
    anns.click("Change the lake")
    anns.type("Name", "Hekla")
    change_to(ann, id, Setup { ..setup, name: "{name}!", pace: :quick })
    wait(1s)
    anns.click("Save")
    expect_in_order(anns, "while you were editing")
    anns.click("Use theirs")
    expect anns.value("Name").ends_with("!")
    anns.click("Cancel")
    expect_in_order(anns, "still ready")

    bo.send(hide_from(seen_by(bo, id), "B2 C3 D4"))
    bos.visit(address)
    expect_in_order(bos, "to start")
    ann.send(Server.turns.start(id))
    expect_in_order(bos, "is cutting")
    make_cuts([ann, bo], id, ["A1:D4 A", "B1:D4 1"])
    _ = ann.send(Server.rematch.play_again(id))
    expect_in_order(bos, "has opened a rematch")
    bos.click(css(".moves li:first-child button"))
    expect_in_order(bos, "Move 3 of 3")
    bos.visit("/")
    expect_in_order(bos, "They won")
    expect_in_order(signed_in("admin").open_tab("/people"), "bo@example.com")
  })
}

const tricks = "ש\u{200f}م٣1 M\n\u{85}\u{2029}\u{202a}\u{202b}\u{202c}\u{202d}\u{202e}\u{2066}\u{2067}\u{2068}\u{2069}"

test "no mix of letters and controls gets out of its isolate, or loses a letter" (picks: List<u8>) {
  choices = tricks.chars.list()
  text = picks.map(pick => "{choices[Int(pick) % choices.size]}").join("")
  shown = writing.isolated(text)
  expect scrambled("with {shown} and {shown} too") == []
  expect letters(shown) == letters(text)
}

fn letters(text: Str) -> List<Char> { text.chars.list().filter(c => "שم٣1M".contains("{c}")) }
