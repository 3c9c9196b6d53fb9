#!/usr/bin/env node
// A member gets exactly 10,000 changes from the built server, however many they send at once,
// whether or not those have idempotency keys, and however many refusals came first.
import assert from "node:assert/strict";
import { flood, withServer } from "./built_server.mjs";
import { etna, hoardNumber, lakeWith, seenBy } from "./games.mjs";

await withServer({}, async (server) => {
  for (const [name, key] of [["ann", undefined], ["bo", null]]) {
    const member = await server.join(name);
    const id = await lakeWith([member]);
    const hide = (at) => (i) => member.post("crystals/hide", { id: at, squares: hoardNumber(i) }, key);
    assert.deepEqual(await flood(11_000, hide("nowhere")), { 404: 11_000 });
    assert.deepEqual(await flood(10_100, hide(id)), { 200: 9_999, 409: 101 });
    await seenBy(member, id);
  }

  // Changing a lake is one of those, and isn't held to the 100 lakes that they may open.
  const largest = { ...etna, name: "🌋".repeat(40), width: 12, height: 12 };
  const host = await server.join("cy");
  const id = await lakeWith([host]);
  await host.call("lake_settings/change", { id, edited: { was: etna, now: largest } });
  const change = (now) => host.post("lake_settings/change", { id, edited: { was: largest, now } });
  assert.deepEqual(await flood(10_100, () => change(largest)), { 200: 9_998, 409: 102 });
  assert.equal((await change(etna)).status, 409);
  const { setup } = await seenBy(host, id);
  assert.deepEqual(setup, { ...largest, quenches: 0 });
});
