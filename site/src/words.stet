// The sentences in which the page tells of a game.
import ../../share/crust { Crust }
import ../../share/game { Game, min_players, Round, Seat, Turn }
import ../../share/plate { Plate }
import ../../share/setup { Setup, UpheavalReasons }
import ../../share/writing { isolated }
import ../../src/lakes { ShownLake }
import ./shown_game { ShownGame }

pub fn listed(items: [Text]) -> Text {
  last = items.last() else return ""
  if items.size == 1 { last } else { "{items[..items.size - 1].join(", ")} and {last}" }
}

expect listed(["Ann"]) == "Ann"
expect listed(["Ann", "Bo", "Cy"]) == "Ann, Bo and Cy"

pub fn quenches(count: Int) -> Text {
  if count == 0 { "no quenches" } else { count.with_noun("quench", "quenches") }
}

pub fn name_at(lake: ShownLake, seat: Seat) -> Text { isolated(lake.players[seat].name) }

pub fn waiting_to_start(lake: ShownLake) -> Text {
  if lake.players.size < min_players { return "Waiting for a rival to take a seat." }
  choosing =
    lake.players.filter(player => not player.has_hidden).map(player => isolated(player.name))
  if not choosing.is_empty() {
    return "Waiting for {listed(choosing)} to hide their crystals."
  }

  asked = lake.players.filter(player => not player.is_ready).map(player => isolated(player.name))
  if not asked.is_empty() {
    return "Waiting for {listed(asked)} to say that they're still ready."
  }

  if lake.is_host { "Everyone is ready." } else { "Waiting for {name_at(lake, 0)} to start." }
}

// The host may have undone the change, so this ends with how things stand.
pub fn why_asked_again(setup: Setup, reasons: UpheavalReasons) -> Text {
  var changes = List<Text>()
  if reasons.has_grown { changes.push("made the lake bigger") }
  if reasons.has_less_time { changes.push("shortened the time for each cut") }
  "The host {listed(changes)} after you hid your crystals. The lake is now {setup.width} × {setup.height} squares, with {setup.pace.label} for each cut."
}

pub fn headline(shown: ShownGame) -> Text {
  lake = shown.lake
  match shown.phase {
    :cutting(_) if shown.is_own_turn() => "Your cut"
    :cutting(seat) => "{name_at(lake, seat)} is cutting"
    :finale => "The last plates are sinking"
    :over(:won(seat)) if seat == lake.own_seat => "You win!"
    :over(:won(seat)) => "{name_at(lake, seat)} wins"
    :over(:drawn(seats)) => "A draw between {listed(seats.map(seat => name_at(lake, seat)))}"
  }
}

pub fn latest_news(shown: ShownGame) -> Text {
  ShownGame { lake, game, phase } = shown
  if game.turns.last() is some(turn) { return of_turn(lake, turn) }
  round = game.rounds.last() else return "When everyone has cut, the biggest plate sinks."
  if phase is :over(_) and round.turns.is_empty() {
    of_last_sinkings(lake, game, round)
  } else {
    of_sinking(lake, round)
  }
}

// Sums up the rounds that had no cuts, of which `last` ended the game.
fn of_last_sinkings(lake: ShownLake, game: Game, last: Round) -> Text {
  is_any_glass = game.rounds.any(it => it.turns.is_empty() and it.sunk.area() > 1)
  how = if is_any_glass {
    "plates went under, biggest first,"
  } else {
    "squares went under in reading order"
  }

  "With nothing left to cut, {how} until {of_sinking(lake, last)}"
}

pub fn of_turn(lake: ShownLake, turn: Turn) -> Text {
  (name, cut) = (name_at(lake, turn.seat), turn.cut.name())
  if turn.is_missed { return "The lake cut {cut} for {name}." }
  if turn.quench is some(plate) { return "{name} cut {cut}, and quenched {plate.name()}." }
  "{name} cut {cut}."
}

pub fn of_sinking(lake: ShownLake, round: Round) -> Text {
  losses = lake.players.filter_map(player => {
    lost = round.exposed.filter(crystal => crystal.seat == player.seat)
    squares = listed(lost.map(crystal => crystal.square.name()))
    if lost.is_empty() { none } else { some("{isolated(player.name)} lost {squares}.") }
  })

  "{round.sunk.name()} sank. {if losses.is_empty() { "It was empty." } else { losses.join(" ") }}"
}

// Which plate sinks if the round ends with this crust, and what that costs the reader.
pub fn forecast(lake: ShownLake, crust: Crust) -> Text {
  doomed = crust.biggest() else panic("a game ends before its crust runs out")
  others = crust.plates.filter(plate => plate != doomed)
  tie = if others.any(plate => plate.area() == doomed.area()) { " on a tie" } else { "" }
  sinks: Text = "{doomed.name()} sinks{tie}{cost(lake, crust, doomed)}"
  if others.is_empty() or crust.cuttable().any(plate => plate != doomed) { return sinks }
  if others.any(plate => plate.area() > 1) {
    return "{sinks}, and then the rest, biggest first and with no more cuts, until the game is decided"
  }

  "{sinks}, and then single squares in reading order until the game is decided"
}

fn cost(lake: ShownLake, crust: Crust, doomed: Plate) -> Text {
  afloat = lake.own_crystals.filter(square => crust.carries(square))
  if afloat.is_empty() { return "" }

  match afloat.count(square => doomed.carries(square)) {
    0 => ", with none of your crystals"
    count if count == afloat.size => ", with every crystal that you have left"
    count => ", with {count} of your crystals"
  }
}
