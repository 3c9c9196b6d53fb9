#!/usr/bin/env node
// Reads names and remarks as Chromium draws them, letter by letter from the left.
import assert from "node:assert/strict";
import { withServer } from "./built_server.mjs";
import { withChromium } from "./chromium.mjs";
import { cutAlong, etna, gameWith, lakeWith } from "./games.mjs";

// This runs in the page. It leaves out spaces, and whatever has no width.
function drawn(selector) {
  return [...document.querySelectorAll(selector)].map((element) => {
    element.style.whiteSpace = "nowrap";
    const [walker, letters] = [document.createTreeWalker(element, NodeFilter.SHOW_TEXT), []];
    while (walker.nextNode()) {
      for (const { 0: letter, index } of walker.currentNode.data.matchAll(/[^\s\p{Cf}\p{Cc}]/gu)) {
        const range = new Range();
        range.setStart(walker.currentNode, index);
        range.setEnd(walker.currentNode, index + letter.length);
        const { left, right } = range.getBoundingClientRect();
        letters.push({ letter, x: left + right });
      }
    }
    return letters.sort((a, b) => a.x - b.x).map(({ letter }) => letter).join("");
  });
}

const backward = (text) => [...text].reverse().join("");
const unspaced = (text) => text.replaceAll(" ", "");

await withServer({}, (server) => withChromium([], async (chromium) => {
  async function expectDrawn(viewer, id, expected) {
    const browser = await chromium.newBrowser();
    await browser.signIn(server.url, viewer);
    const tab = await browser.open(`${server.url}/lakes/${id}`);
    await tab.shows("Table talk");
    for (const [selector, lines] of Object.entries(expected)) {
      assert.deepEqual(await tab.run(drawn, selector), lines.map(unspaced));
    }
  }

  const [muhammad, sarah] = [await server.join("muhammad", "محمد"), await server.join("sarah", "שרה")];
  const talk = await lakeWith([muhammad, sarah]);
  await muhammad.call("talk/say", { id: talk, text: "12 squares is too big" });
  await sarah.call("talk/say", { id: talk, text: "אל תחתכו את B3 בבקשה" });
  await expectDrawn(sarah, talk, {
    ".remarks p": [
      `${backward("محمد")} 12 squares is too big`,
      `${backward("שרה")} ${backward("בבקשה")} B3 ${backward("אל תחתכו את")}`,
    ],
  });

  // The later names would break out of a <bdi>.
  const ann = await server.join("ann", "Ann");
  for (const [i, name] of ["Mal\u202e", "Mal\u2069\u202e", "Mal\u2029\u202e", "Mal\u2067"].entries()) {
    const mal = await server.join(`mal${i}`, name);
    const id = await gameWith([mal, ann], ["A1 H1 H2", "B2 C3 H6"], { ...etna, width: 8, height: 6 });
    await cutAlong(mal, id, 0, "A1:H6 G");
    await cutAlong(ann, id, 1, "A1:G6 F");

    const news = "A1–F6 sank. Mal lost A1. Ann lost B2 and C3.";
    await expectDrawn(ann, id, {
      ".stage hgroup p": [news],
      ".moves span": [news, "Ann cut A1–G6 between F and G.", "Mal cut A1–H6 between G and H."],
    });
  }
}));
