// Sets up lakes and plays on them, in the same notation as src/scenes.tests.

export const etna = { name: "Etna", width: 4, height: 4, pace: "slow" };

const columnOf = (letter) => "ABCDEFGHIJKL".indexOf(letter);
const square = (name) => ({ column: columnOf(name[0]), row: name.slice(1) - 1 });

// As in "A1 B2 C3".
export const squares = (names) => names.split(" ").map(square);

// "A1:D4 B" cuts to the right of column B, and "A1:D4 2" cuts below row 2.
export function cutAt(name) {
  const [corners, line] = name.split(" ");
  const [first, last] = corners.split(":").map(square);
  const plate = { left: first.column, top: first.row, right: last.column + 1, bottom: last.row + 1 };
  if (/\d/.test(line)) return { plate, direction: "across", line: Number(line) };
  return { plate, direction: "down", line: columnOf(line) + 1 };
}

// One of four hoards on Etna, so that a flood can keep moving its crystals.
export const hoardNumber = (i) => [0, 1, 2].map((row) => ({ column: i % 4, row }));

export const seenBy = (person, id) => person.ask("lakes/show", { id });

// The first of these people opens a lake, and the rest join it. Returns its id.
export async function lakeWith([host, ...guests], setup = etna) {
  const id = await host.ask("lobby/open", { setup });
  for (const guest of guests) await guest.call("lobby/join", { id });
  return id;
}

export const hideAt = (person, id, names) => person.call("crystals/hide", { id, squares: squares(names) });

// The same as `lakeWith`, but each hides their crystals.
export async function readyLakeWith(people, hoards, setup = etna) {
  const id = await lakeWith(people, setup);
  for (const [seat, person] of people.entries()) await hideAt(person, id, hoards[seat]);
  return id;
}

// The same, and the game starts.
export async function gameWith(people, hoards, setup = etna) {
  const id = await readyLakeWith(people, hoards, setup);
  await people[0].call("turns/start", { id });
  return id;
}

export async function gameWithSalamander(host) {
  const id = await readyLakeWith([host], ["A1 A2 A3"]);
  await host.call("salamanders/add", { id });
  await host.call("turns/start", { id });
  return id;
}

export const cutAlong = (person, id, cutsSeen, name) =>
  person.call("turns/cut", { id, cuts_seen: cutsSeen, chosen: cutAt(name) });
