// What slowed_timers.mjs and slow/hidden_tab.mjs share.
import { setTimeout as sleep } from "node:timers/promises";
import { until } from "./chromium.mjs";
import { cutAlong, etna, readyLakeWith } from "./games.mjs";

// Bo looks at a lake for `shownFor` seconds, and leaves its tab hidden for `hiddenFor`. Ann then
// starts the game and cuts, and the title has to tell of each within 10 seconds. A page that wakes
// once a minute can't be lucky with both.
export async function expectTitleToFollow(server, chromium, [ann, bo], { shownFor, hiddenFor }) {
  const id = await readyLakeWith([ann, bo], ["A1 A2 A3", "A1 A2 A3"], { ...etna, pace: "quick" });
  const browser = await chromium.newBrowser();
  await browser.signIn(server.url, bo);
  const tab = await browser.open(`${server.url}/lakes/${id}`);
  await tab.shows("Your crystals are hidden");
  await sleep(shownFor * 1000);
  await browser.open(`${server.url}/healthz`);
  await until("the tab to be hidden", () => tab.run(() => document.hidden));
  await sleep(hiddenFor * 1000);

  async function titleSays(words) {
    const [what, began] = [`"${words}" (hidden for ${hiddenFor} s)`, Date.now()];
    await until(what, async () => (await tab.title()).startsWith(words), 10);
    console.log(`${what} took ${Date.now() - began} ms.`);
  }

  await ann.call("turns/start", { id });
  await titleSays("ann is cutting");
  await cutAlong(ann, id, 0, "A1:D4 A");
  await titleSays("Your cut");
}
