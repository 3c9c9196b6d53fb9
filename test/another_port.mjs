#!/usr/bin/env node
// On a local network with no proxy, a page on another port of the server's name can change nothing,
// though Chromium sends its calls with the player's cookie. The game's own page still works.
import assert from "node:assert/strict";
import { once } from "node:events";
import { createServer } from "node:http";
import { withServer } from "./built_server.mjs";
import { until, withChromium } from "./chromium.mjs";
import { cutAlong, hideAt, lakeWith, seenBy, squares } from "./games.mjs";

const admin = { email: "admin@example.com", password: "a-password" };
const settings = {
  HOSTS: "nas.lan",
  STET_BEHIND_PROXY: "none",
  ADMIN_EMAIL: admin.email,
  ADMIN_PASSWORD: admin.password,
};

const webShare = createServer((_, reply) => reply.end("Holiday photos"));
await once(webShare.listen(0, "127.0.0.1").unref(), "listening");

async function forge(browser, game, calls) {
  const tab = await browser.open(`http://nas.lan:${webShare.address().port}`);
  for (const [name, args] of Object.entries(calls)) {
    const options = { method: "POST", mode: "no-cors", credentials: "include", body: JSON.stringify(args) };
    await tab.run(async (...sent) => void (await fetch(...sent)), `${game}/_calls/${name}`, options);
  }
}

await withServer(settings, (server) => withChromium([], async (chromium) => {
  const game = `http://nas.lan:${server.port}`;
  const bo = await server.join("bo");
  const id = await lakeWith([bo]);
  const anns = await chromium.newBrowser();
  const details = { email: "ann@example.com", password: "a-password" };
  let tab = await anns.open(`${game}/lakes/${id}`);
  await tab.click("Create an account");
  await tab.shows("Back");
  for (const field of Object.entries({ ...details, name: "Ann" })) await tab.type(...field);
  await tab.type("code", await server.mailedCode(() => tab.click("Join")));
  for (const label of ["Join", "Take a seat", "A1", "A2", "A3", "Hide my crystals"]) await tab.click(label);
  await tab.shows("Your crystals are hidden");

  const ann = await server.signIn(details);
  const look = () => seenBy(ann, id);
  const hiding = { id, squares: squares("D2 D3 D4") };
  await forge(anns, game, { "crystals/hide": hiding, "talk/say": { id, text: "I give up" }, sign_out: {} });
  assert.deepEqual((await look()).own_crystals, squares("A1 A2 A3"));
  assert.deepEqual(await ann.ask("talk/remarks", { id }), []);

  const [admins, asAdmin] = [await chromium.newBrowser(), await server.signIn(admin)];
  const people = await asAdmin.ask("people/list");
  await admins.signIn(game, asAdmin);
  await forge(admins, game, { "people/set_role": { id: (await look()).players[0].id, role: "admin" } });
  assert.deepEqual(await asAdmin.ask("people/list"), people);

  tab = await anns.open(`${game}/lakes/${id}`);
  for (const label of ["B1", "Hide my crystals"]) await tab.click(label);
  await until("the move", async () => (await look()).own_crystals[2].column === 1);
  await tab.click("Sign out");
  await tab.shows("Create an account");

  await hideAt(bo, id, "D2 D3 D4");
  await bo.call("turns/start", { id });
  await cutAlong(bo, id, 0, "A1:D4 B");
  tab = await anns.open(`${game}/lakes/${id}`);
  for (const field of Object.entries(details)) await tab.type(...field);
  await tab.click("Sign in");
  await tab.shows("Your cut");
  await until("a cut to be chosen", () => tab.run(() => {
    const cuts = document.querySelector(".controls select");
    cuts.selectedIndex = 1;
    for (const kind of ["input", "change"]) cuts.dispatchEvent(new Event(kind, { bubbles: true }));
    return !document.querySelector(".controls .primary").disabled;
  }));
  await tab.click("Crack it");
  await until("the cut", async () => (await look()).game.rounds.length === 1);
}));
