#!/usr/bin/env node
// However long a player has waited in a background tab of Chromium, its title tells of their turn
// within 10 seconds. Run `stet build` and then this, from the project's top. It takes 7 minutes.
import { setTimeout as sleep } from "node:timers/promises";
import { call, etna, inColumn, join, openLake, server, URL } from "../test/built_server.mjs";
import { newBrowser, quit, until } from "../test/chromium.mjs";

async function turnAfter(seconds, ann, bo) {
  const id = await openLake(ann, { ...etna, pace: "quick" });
  await call(bo, "lobby/join", { id });
  for (const player of [ann, bo]) await call(player, "crystals/hide", { id, squares: inColumn(0) });

  const browser = await newBrowser();
  await browser.signIn(URL, bo);
  const tab = await browser.open(`${URL}/lakes/${id}`);
  await tab.shows("Your crystals are hidden");
  await sleep(5000); // Chromium spares a tab that it hid while it seemed to be loading.
  await browser.open(`${URL}/healthz`);
  await until("the tab to be hidden", () => tab.run(() => document.hidden));
  await sleep(seconds * 1000);

  await call(ann, "turns/start", { id });
  const chosen = { plate: { left: 0, top: 0, right: 4, bottom: 4 }, direction: "down", line: 2 };
  await call(ann, "turns/cut", { id, cuts_seen: 0, chosen });
  const began = Date.now();
  await until(`"Your cut" (hidden for ${seconds} s)`, async () => (await tab.title()).startsWith("Your cut"), 10);
  console.log(`After ${seconds} s in the background, the title took ${Date.now() - began} ms.`);
}

try {
  const [ann, bo] = [await join("ann"), await join("bo")];

  // A page that wakes once a minute could be lucky with one of these, but not with all.
  await Promise.all([100, 120, 140, 360].map((seconds) => turnAfter(seconds, ann, bo)));
} finally {
  quit();
  server.kill();
}
