#!/usr/bin/env node
// On a local network with no proxy, a page on another port of the server's name can change nothing,
// though Chromium sends its calls with the player's cookie. The game's own page still works.
import assert from "node:assert/strict";
import { once } from "node:events";
import { createServer } from "node:http";
import { newBrowser, quit, until } from "./chromium.mjs";

const admin = { email: "admin@example.com", password: "a-password" };
Object.assign(process.env, {
  HOSTS: "nas.lan",
  STET_BEHIND_PROXY: "none",
  ADMIN_EMAIL: admin.email,
  ADMIN_PASSWORD: admin.password,
});
const { call, cookieOf, inColumn, join, mailedCode, openLake, PORT, server } =
  await import("./built_server.mjs");

const game = `http://nas.lan:${PORT}`;
const webShare = createServer((_, reply) => reply.end("Holiday photos"));
await once(webShare.listen(0, "127.0.0.1").unref(), "listening");

async function forge(browser, calls) {
  const tab = await browser.open(`http://nas.lan:${webShare.address().port}`);
  for (const [name, args] of Object.entries(calls)) {
    const options = { method: "POST", mode: "no-cors", credentials: "include", body: JSON.stringify(args) };
    await tab.run(async (...sent) => void (await fetch(...sent)), `${game}/_calls/${name}`, options);
  }
}

const ask = async (cookie, name, args = {}) => (await call(cookie, name, args)).json();
const signIn = async (details) => cookieOf(await call("", "account/sign_in", details));

try {
  const bo = await join("bo");
  const id = await openLake(bo);
  const anns = await newBrowser();
  const details = { email: "ann@example.com", password: "a-password" };
  let tab = await anns.open(`${game}/lakes/${id}`);
  await tab.click("Create an account");
  await tab.shows("Back");
  for (const field of Object.entries({ ...details, name: "Ann" })) await tab.type(...field);
  await tab.type("code", await mailedCode(() => tab.click("Join")));
  for (const label of ["Join", "Take a seat", "A1", "A2", "A3", "Hide my crystals"]) await tab.click(label);
  await tab.shows("Your crystals are hidden");

  const ann = await signIn(details);
  const look = () => ask(ann, "lakes/show", { id });
  const squares = [1, 2, 3].map((row) => ({ column: 3, row }));
  await forge(anns, { "crystals/hide": { id, squares }, "talk/say": { id, text: "I give up" }, sign_out: {} });
  assert.deepEqual((await look()).own_crystals, inColumn(0));
  assert.deepEqual(await ask(ann, "talk/remarks", { id }), []);

  const [admins, adminCookie] = [await newBrowser(), await signIn(admin)];
  const people = await ask(adminCookie, "people/list");
  await admins.signIn(game, adminCookie);
  await forge(admins, { "people/set_role": { id: (await look()).players[0].id, role: "admin" } });
  assert.deepEqual(await ask(adminCookie, "people/list"), people);

  tab = await anns.open(`${game}/lakes/${id}`);
  for (const label of ["B1", "Hide my crystals"]) await tab.click(label);
  await until("the move", async () => (await look()).own_crystals[2].column === 1);
  await tab.click("Sign out");
  await tab.shows("Create an account");

  await call(bo, "crystals/hide", { id, squares });
  await call(bo, "turns/start", { id });
  const chosen = { plate: { left: 0, top: 0, right: 4, bottom: 4 }, direction: "down", line: 2 };
  await call(bo, "turns/cut", { id, cuts_seen: 0, chosen });
  tab = await anns.open(`${game}/lakes/${id}`);
  for (const field of Object.entries(details)) await tab.type(...field);
  await tab.click("Sign in");
  await tab.shows("Your cut");
  await until("a cut to be chosen", () => tab.run(() => {
    const cuts = document.querySelector(".controls select");
    cuts.selectedIndex = 1;
    for (const kind of ["input", "change"]) cuts.dispatchEvent(new Event(kind, { bubbles: true }));
    return !document.querySelector(".controls .primary").disabled;
  }));
  await tab.click("Crack it");
  await until("the cut", async () => (await look()).game.rounds.length === 1);
} finally {
  quit();
  server.kill();
}
