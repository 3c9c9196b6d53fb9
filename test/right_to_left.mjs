#!/usr/bin/env node
// Reads names and remarks as Chromium draws them, letter by letter from the left.
import assert from "node:assert/strict";
import { call, etna, join, openLake, server, URL } from "./built_server.mjs";
import { newBrowser, quit } from "./chromium.mjs";

// This runs in the page. It leaves out spaces, and whatever has no width.
function drawn(selector) {
  return [...document.querySelectorAll(selector)].map((element) => {
    element.style.whiteSpace = "nowrap";
    const [walker, letters] = [document.createTreeWalker(element, NodeFilter.SHOW_TEXT), []];
    while (walker.nextNode()) {
      for (const { 0: letter, index } of walker.currentNode.data.matchAll(/[^\s\p{Cf}\p{Cc}]/gu)) {
        const range = new Range();
        range.setStart(walker.currentNode, index);
        range.setEnd(walker.currentNode, index + letter.length);
        const { left, right } = range.getBoundingClientRect();
        letters.push({ letter, x: left + right });
      }
    }
    return letters.sort((a, b) => a.x - b.x).map(({ letter }) => letter).join("");
  });
}

const backward = (text) => [...text].reverse().join("");
const unspaced = (text) => text.replaceAll(" ", "");
const at = (names) => names.split(" ").map(([letter, row]) => ({ column: "ABCDEFGH".indexOf(letter), row: row - 1 }));

async function expectDrawn(viewer, id, expected) {
  const browser = await newBrowser();
  await browser.signIn(URL, viewer);
  const tab = await browser.open(`${URL}/lakes/${id}`);
  await tab.shows("Table talk");
  for (const [selector, lines] of Object.entries(expected)) {
    assert.deepEqual(await tab.run(drawn, selector), lines.map(unspaced));
  }
}

try {
  const [muhammad, sarah] = [await join("muhammad", "محمد"), await join("sarah", "שרה")];
  const talk = await openLake(muhammad);
  await call(sarah, "lobby/join", { id: talk });
  await call(muhammad, "talk/say", { id: talk, text: "12 squares is too big" });
  await call(sarah, "talk/say", { id: talk, text: "אל תחתכו את B3 בבקשה" });
  await expectDrawn(sarah, talk, {
    ".remarks p": [
      `${backward("محمد")} 12 squares is too big`,
      `${backward("שרה")} ${backward("בבקשה")} B3 ${backward("אל תחתכו את")}`,
    ],
  });

  // The later names would break out of a <bdi>.
  const ann = await join("ann", "Ann");
  for (const [i, name] of ["Mal\u202e", "Mal\u2069\u202e", "Mal\u2029\u202e", "Mal\u2067"].entries()) {
    const mal = await join(`mal${i}`, name);
    const id = await openLake(mal, { ...etna, width: 8, height: 6 });
    await call(ann, "lobby/join", { id });
    await call(mal, "crystals/hide", { id, squares: at("A1 H1 H2") });
    await call(ann, "crystals/hide", { id, squares: at("B2 C3 H6") });
    await call(mal, "turns/start", { id });
    for (const [cuts_seen, player] of [mal, ann].entries()) {
      const plate = { left: 0, top: 0, right: 8 - cuts_seen, bottom: 6 };
      await call(player, "turns/cut", { id, cuts_seen, chosen: { plate, direction: "down", line: plate.right - 1 } });
    }

    const news = "A1–F6 sank. Mal lost A1. Ann lost B2 and C3.";
    await expectDrawn(ann, id, {
      ".stage hgroup p": [news],
      ".moves span": [news, "Ann cut A1–G6 between F and G.", "Mal cut A1–H6 between G and H."],
    });
  }
} finally {
  quit();
  server.kill();
}
