#!/usr/bin/env node
// Once Chromium has slowed a hidden tab's timers, its title still follows every turn within 10
// seconds. This has it do so as soon as it will, where slow/hidden_tab.mjs waits the usual time.
import { expectTitleToFollow } from "./background_tab.mjs";
import { withServer } from "./built_server.mjs";
import { withChromium } from "./chromium.mjs";

const slowingAtOnce = "--enable-features=IntensiveWakeUpThrottling:grace_period_seconds/1";

await withServer({}, (server) => withChromium([slowingAtOnce], async (chromium) => {
  const people = [await server.join("ann"), await server.join("bo")];

  // It spares the first few timers of a chain.
  await expectTitleToFollow(server, chromium, people, { shownFor: 0, hiddenFor: 35 });
}));
