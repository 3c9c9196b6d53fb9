#!/usr/bin/env node
// Six people play the largest lake through the built server, down to its very last square. Each
// cut makes the server replay the whole game, so this prints how long the slowest took.
import assert from "node:assert/strict";
import { call, join, server } from "./built_server.mjs";

async function startGame(people) {
  const setup = { name: "Caldera", width: 12, height: 12, pace: "slow" };
  const id = await (await call(people[0], "lobby/open", { setup })).json();
  for (const [seat, person] of people.entries()) {
    await call(person, "lobby/join", { id });
    const squares = [0, 5, 11].map((row) => ({ column: 6 + seat, row }));
    await call(person, "crystals/hide", { id, squares });
  }
  await call(people[0], "turns/start", { id });
  return id;
}

// Halving the biggest plate sinks the least crust, which makes for a long game.
function halveBiggest(plates) {
  const area = (plate) => (plate.right - plate.left) * (plate.bottom - plate.top);
  const [plate] = plates.toSorted((a, b) => area(b) - area(a) || b.top - a.top || b.left - a.left);
  const isWide = plate.right - plate.left > plate.bottom - plate.top;
  const line = (isWide ? plate.left + plate.right : plate.top + plate.bottom) >> 1;
  return { plate, direction: isWide ? "down" : "across", line };
}

try {
  const people = [];
  for (const name of ["ann", "bo", "cy", "di", "ed", "flo"]) people.push(await join(name));
  const id = await startGame(people);
  const look = async () => (await (await call(people[0], "lakes/show", { id })).json()).game;

  let [game, cuts, slowest] = [await look(), 0, 0];
  while (game.order.length > 1) {
    const [cutter, began] = [people[game.order[game.turns.length]], Date.now()];
    await call(cutter, "turns/cut", { id, cuts_seen: cuts++, chosen: halveBiggest(game.crust.plates) });
    slowest = Math.max(slowest, Date.now() - began);
    game = await look();
  }

  assert.deepEqual(game.order, [5]);
  assert.deepEqual(game.crust.plates, [{ left: 11, top: 11, right: 12, bottom: 12 }]);
  console.log(`${cuts} cuts in ${game.rounds.length} rounds. The slowest took ${slowest} ms.`);
} finally {
  server.kill();
}
