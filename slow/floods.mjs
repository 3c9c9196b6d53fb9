#!/usr/bin/env node
// Members flood a server that has 256 MB. Run `stet build` and then this, from the project's top.
// It reads the server's memory from /proc, so it needs Linux.
import assert from "node:assert/strict";
import { readFileSync } from "node:fs";
import { call, etna, flood, inColumn, join, openLake, post, server } from "../test/built_server.mjs";

const megabytes = () =>
  readFileSync(`/proc/${server.pid}/status`, "utf8").match(/RssAnon:\s+(\d+)/)[1] * 1024e-6;

async function sixHideAgainAndAgain() {
  const six = [];
  for (let i = 0; i < 6; i++) {
    const member = await join(`flooder${i}`);
    six.push({ member, id: await openLake(member) });
  }
  for (const { member, id } of six) {
    const hide = (i) => post(member, "crystals/hide", { id, squares: inColumn(i % 4) });
    assert.deepEqual(await flood(100_000, hide), { 200: 9_999, 409: 90_001 });
  }

  const seventh = await join("seventh");
  const id = await openLake(seventh);
  await call(seventh, "salamanders/add", { id });
  await call(seventh, "crystals/hide", { id, squares: inColumn(0) });
  await call(seventh, "turns/start", { id });
  await call(seventh, "turn_clock/set_away", { id, is_away: true });
  while ((await (await call(seventh, "lakes/show", { id })).json()).game.order.length > 1) {
    await new Promise((resolve) => setTimeout(resolve, 500));
  }

  for (const { member, id } of six) await call(member, "lakes/show", { id });
  console.log(`After 600,000 changes a seventh member played, in ${megabytes().toFixed(0)} MB.`);
}

// The heaviest day that we know of is all the refusals that are kept, and then the longest remarks.
// The average of several leaves out the ups and downs of the server's own working memory.
async function heaviestDays(count) {
  const before = megabytes();
  for (let i = 0; i < count; i++) {
    const [member, ids] = [await join(`talker${i}`), []];
    for (let friend = 0; friend < 5; friend++) {
      const host = await join(`host${i}-${friend}`);
      for (let lake = 0; lake < 20; lake++) ids.push(await openLake(host));
    }
    for (const id of ids) await call(member, "lobby/join", { id });

    // A cut from a screen that's out of date gets a long refusal, which is kept.
    const id = await openLake(member);
    await call(member, "salamanders/add", { id });
    await call(member, "crystals/hide", { id, squares: inColumn(0) });
    await call(member, "turns/start", { id });
    const chosen = { plate: { left: 0, top: 0, right: 4, bottom: 4 }, direction: "down", line: 1 };
    const cut = () => post(member, "turns/cut", { id, cuts_seen: 1, chosen });
    assert.deepEqual(await flood(10_000, cut), { 400: 10_000 });
    const say = (n) => post(member, "talk/say", { id: ids[n % 100], text: "🌋".repeat(200) });
    assert.deepEqual(await flood(9_896, say), { 200: 9_896 });
  }

  const each = (megabytes() - before) / count;
  console.log(`The heaviest day adds ${each.toFixed(1)} MB.`);
  assert.ok(each <= 20);
}

try {
  await sixHideAgainAndAgain();
  await heaviestDays(5);
} finally {
  server.kill();
}
