#!/usr/bin/env node
// However long a player has waited in a background tab of Chromium, its title tells of their turn
// within 10 seconds. Run `stet build` and then this, from the project's top. It takes 7 minutes.
import { expectTitleToFollow } from "../test/background_tab.mjs";
import { withServer } from "../test/built_server.mjs";
import { withChromium } from "../test/chromium.mjs";

await withServer({}, (server) => withChromium([], async (chromium) => {
  const people = [await server.join("ann"), await server.join("bo")];

  // Chromium spares a tab that it hid while it seemed to be loading, so each is shown for a while.
  const wait = (hiddenFor) => expectTitleToFollow(server, chromium, people, { shownFor: 5, hiddenFor });
  await Promise.all([100, 120, 140, 360].map(wait));
}));
