#!/usr/bin/env node
// Once Chromium has slowed a hidden tab's timers, its title still follows every turn within 10
// seconds. This has it do so as soon as it will, where slow/hidden_tab.mjs waits the usual time.
import { setTimeout as sleep } from "node:timers/promises";
import { call, inColumn, join, openLake, server, URL } from "./built_server.mjs";

process.env.MORE_FLAGS = "--enable-features=IntensiveWakeUpThrottling:grace_period_seconds/1";
const { newBrowser, quit, until } = await import("./chromium.mjs");

try {
  const [ann, bo] = [await join("ann"), await join("bo")];
  const id = await openLake(ann);
  await call(bo, "lobby/join", { id });
  for (const player of [ann, bo]) await call(player, "crystals/hide", { id, squares: inColumn(0) });

  const browser = await newBrowser();
  await browser.signIn(URL, bo);
  const tab = await browser.open(`${URL}/lakes/${id}`);
  await tab.shows("Your crystals are hidden");
  await browser.open(`${URL}/healthz`);
  await until("the tab to be hidden", () => tab.run(() => document.hidden));
  await sleep(35_000); // It spares the first few timers of a chain.

  // A page that wakes once a minute can't be lucky with both of these.
  const titleSays = (words) => until(`"${words}"`, async () => (await tab.title()).startsWith(words), 10);
  await call(ann, "turns/start", { id });
  await titleSays("ann is cutting");
  const chosen = { plate: { left: 0, top: 0, right: 4, bottom: 4 }, direction: "down", line: 1 };
  await call(ann, "turns/cut", { id, cuts_seen: 0, chosen });
  await titleSays("Your cut");
} finally {
  quit();
  server.kill();
}
