#!/usr/bin/env node
// Six people play the largest lake through the built server, down to its very last square, first
// with no quenches and then with the most. Each cut makes the server replay the whole game, so this
// prints how long the slowest took.
import assert from "node:assert/strict";
import { isDeepStrictEqual } from "node:util";
import { withServer } from "./built_server.mjs";
import { gameWith, seenBy } from "./games.mjs";

const area = (plate) => (plate.right - plate.left) * (plate.bottom - plate.top);

// Halving the biggest plate sinks the least crust, which makes for a long game.
function halveBiggest(plates) {
  const [plate] = plates.toSorted((a, b) => area(b) - area(a) || b.top - a.top || b.left - a.left);
  const isWide = plate.right - plate.left > plate.bottom - plate.top;
  const line = (isWide ? plate.left + plate.right : plate.top + plate.bottom) >> 1;
  return { plate, direction: isWide ? "down" : "across", line };
}

// Each player spends their quenches on plates of two squares, clear of the bottom row's crystals.
async function playOut(people, quenches) {
  const hoards = [..."GHIJKL"].map((column) => `${column}1 ${column}6 ${column}12`);
  const id = await gameWith(people, hoards, { name: "Caldera", width: 12, height: 12, pace: "slow", quenches });
  const look = async () => (await seenBy(people[0], id)).game;
  const unspent = people.map(() => quenches);

  let [game, cuts, slowest] = [await look(), 0, 0];
  while (game.order.length > 1) {
    const { plates, quenched } = game.crust;
    const rock = plates.filter((plate) => !quenched.some((glass) => isDeepStrictEqual(glass, plate)));
    const [seat, chosen, began] = [game.order[game.turns.length], halveBiggest(rock), Date.now()];
    const fits = (plate) => plate !== chosen.plate && area(plate) === 2 && plate.bottom < 12;
    const quench = unspent[seat] > 0 ? rock.find(fits) : undefined;
    if (quench) unspent[seat]--;
    await people[seat].call("turns/cut", { id, cuts_seen: cuts++, chosen, quench });
    slowest = Math.max(slowest, Date.now() - began);
    game = await look();
  }

  assert.deepEqual(game.order, [5]);
  assert.deepEqual(game.crust.plates, [{ left: 11, top: 11, right: 12, bottom: 12 }]);
  assert.equal(game.crust.quenched.length, 6 * quenches);
  console.log(`${cuts} cuts in ${game.rounds.length} rounds. The slowest took ${slowest} ms.`);
}

await withServer({}, async (server) => {
  const people = [];
  for (const name of ["ann", "bo", "cy", "di", "ed", "flo"]) people.push(await server.join(name));
  for (const quenches of [0, 3]) await playOut(people, quenches);
});
