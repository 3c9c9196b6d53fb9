#!/usr/bin/env node
// A member gets exactly 10,000 changes from the built server, however many they send at once,
// whether or not those have idempotency keys, and however many refusals came first.
import assert from "node:assert/strict";
import { call, etna, flood, inColumn, join, openLake, post, server } from "./built_server.mjs";

try {
  for (const [name, key] of [["ann", undefined], ["bo", null]]) {
    const member = await join(name);
    const id = await openLake(member);
    const hide = (at) => (i) => post(member, "crystals/hide", { id: at, squares: inColumn(i % 4) }, key);
    assert.deepEqual(await flood(11_000, hide("nowhere")), { 404: 11_000 });
    assert.deepEqual(await flood(10_100, hide(id)), { 200: 9_999, 409: 101 });
    await call(member, "lakes/show", { id });
  }

  // Changing a lake is one of those, and isn't held to the 100 lakes that they may open.
  const largest = { ...etna, name: "🌋".repeat(40), width: 12, height: 12 };
  const host = await join("cy");
  const id = await openLake(host);
  await call(host, "lake_settings/change", { id, edited: { was: etna, now: largest } });
  const change = (now) => post(host, "lake_settings/change", { id, edited: { was: largest, now } });
  assert.deepEqual(await flood(10_100, () => change(largest)), { 200: 9_998, 409: 102 });
  assert.equal((await change(etna)).status, 409);
  const { setup } = await (await call(host, "lakes/show", { id })).json();
  assert.deepEqual(setup, { ...largest, quenches: 0 });
} finally {
  server.kill();
}
