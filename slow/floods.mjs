#!/usr/bin/env node
// Members flood a server that has 256 MB. Run `stet build` and then this, from the project's top.
// It reads the server's memory from /proc, so it needs Linux.
import assert from "node:assert/strict";
import { readFileSync } from "node:fs";
import { flood, withServer } from "../test/built_server.mjs";
import { cutAt, gameWithSalamander, hoardNumber, lakeWith, seenBy } from "../test/games.mjs";

const megabytes = (server) =>
  readFileSync(`/proc/${server.pid}/status`, "utf8").match(/RssAnon:\s+(\d+)/)[1] * 1024e-6;

async function sixHideAgainAndAgain(server) {
  const six = [];
  for (let i = 0; i < 6; i++) {
    const member = await server.join(`flooder${i}`);
    six.push({ member, id: await lakeWith([member]) });
  }
  for (const { member, id } of six) {
    const hide = (i) => member.post("crystals/hide", { id, squares: hoardNumber(i) });
    assert.deepEqual(await flood(100_000, hide), { 200: 9_999, 409: 90_001 });
  }

  const seventh = await server.join("seventh");
  const id = await gameWithSalamander(seventh);
  await seventh.call("turn_clock/set_away", { id, is_away: true });
  while ((await seenBy(seventh, id)).game.order.length > 1) {
    await new Promise((resolve) => setTimeout(resolve, 500));
  }

  for (const { member, id } of six) await seenBy(member, id);
  console.log(`After 600,000 changes a seventh member played, in ${megabytes(server).toFixed(0)} MB.`);
}

// The heaviest day that we know of is all the refusals that are kept, and then the longest remarks.
// The average of several leaves out the ups and downs of the server's own working memory.
async function heaviestDays(server, count) {
  const before = megabytes(server);
  for (let i = 0; i < count; i++) {
    const [member, ids] = [await server.join(`talker${i}`), []];
    for (let friend = 0; friend < 5; friend++) {
      const host = await server.join(`host${i}-${friend}`);
      for (let lake = 0; lake < 20; lake++) ids.push(await lakeWith([host]));
    }
    for (const id of ids) await member.call("lobby/join", { id });

    // A cut from a screen that's out of date gets a long refusal, which is kept.
    const [id, chosen] = [await gameWithSalamander(member), cutAt("A1:D4 A")];
    const cut = () => member.post("turns/cut", { id, cuts_seen: 1, chosen });
    assert.deepEqual(await flood(10_000, cut), { 400: 10_000 });
    const say = (n) => member.post("talk/say", { id: ids[n % 100], text: "🌋".repeat(200) });
    assert.deepEqual(await flood(9_896, say), { 200: 9_896 });
  }

  const each = (megabytes(server) - before) / count;
  console.log(`The heaviest day adds ${each.toFixed(1)} MB.`);
  assert.ok(each <= 20);
}

await withServer({}, async (server) => {
  await sixHideAgainAndAgain(server);
  await heaviestDays(server, 5);
});
