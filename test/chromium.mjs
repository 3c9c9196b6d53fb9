// Drives a real Chromium, for what a scene can't show: two origins, a throttled tab, or where each
// letter is drawn. It finds nas.lan on this machine.
import assert from "node:assert/strict";
import { spawn } from "node:child_process";
import { mkdtempSync } from "node:fs";
import { rm } from "node:fs/promises";
import { tmpdir } from "node:os";
import { setTimeout as sleep } from "node:timers/promises";

const usualFlags = [
  "--headless",
  "--no-sandbox", // It opens only the pages that these scripts serve.
  "--no-proxy-server",
  "--host-resolver-rules=MAP nas.lan 127.0.0.1",
  "--remote-debugging-pipe",
  "--window-size=1280,900",
];

// Starts Chromium with these extra flags, passes it to `scene`, and then quits it.
export async function withChromium(extraFlags, scene) {
  // `stet test` starts play.sh at the same moment, which takes about 3 seconds. While other Chromiums
  // are starting, it often fails to remove its own one's folder, so this lets it finish first.
  if (process.env.PROGRAM) await sleep(10_000);

  const profile = mkdtempSync(`${tmpdir()}/chromium-`);
  const flags = [...usualFlags, `--user-data-dir=${profile}`, ...extraFlags];
  const stdio = ["ignore", "ignore", "ignore", "pipe", "pipe"];
  const chromium = spawn(process.env.CHROME_PATH ?? "chromium", flags, { stdio, timeout: 900_000 });
  chromium.on("close", () => rm(profile, { recursive: true, force: true, maxRetries: 10 }));
  const send = senderOver(chromium.stdio[3], chromium.stdio[4]);
  try {
    await scene({ newBrowser: () => newBrowser(send) });
  } finally {
    chromium.stdio[3].end(); // It quits when its pipe is closed.
  }
}

// Returns a function that sends a DevTools command, and waits for its result.
function senderOver(commands, replies) {
  const waiting = new Map();
  let [lastId, unread] = [0, ""];
  replies.setEncoding("utf8").on("data", (text) => {
    const messages = (unread + text).split("\0");
    unread = messages.pop();
    for (const message of messages.map((json) => JSON.parse(json))) waiting.get(message.id)?.(message);
  });

  return async (method, params = {}, sessionId) => {
    const id = ++lastId;
    commands.write(`${JSON.stringify({ id, method, params, sessionId })}\0`);
    const { result, error } = await new Promise((resolve) => waiting.set(id, resolve));
    return error ? assert.fail(`${method}: ${error.message}`) : result;
  };
}

// A check that throws is tried again too, since its page may be loading.
export async function until(what, check, seconds = 30) {
  const deadline = Date.now() + seconds * 1000;
  while (!(await check().catch(() => false))) {
    if (Date.now() > deadline) assert.fail(`After ${seconds} seconds, still waiting for ${what}.`);
    await sleep(100);
  }
}

// One person's browser, with cookies of its own. Each new tab hides the one before.
async function newBrowser(send) {
  const { browserContextId } = await send("Target.createBrowserContext");
  return {
    open: (url) => openTab(send, browserContextId, url),
    signIn(url, { cookie }) {
      const [, name, value] = cookie.match(/^(.*?)=([^;]*)/);
      return send("Storage.setCookies", { browserContextId, cookies: [{ url, name, value }] });
    },
  };
}

async function openTab(send, browserContextId, url) {
  const { targetId } = await send("Target.createTarget", { url, browserContextId });
  const { sessionId } = await send("Target.attachToTarget", { targetId, flatten: true });

  // Calls a function in the page.
  async function run(code, ...args) {
    const expression = `(${code})(...${JSON.stringify(args)})`;
    const options = { expression, awaitPromise: true, returnByValue: true };
    const { result, exceptionDetails } = await send("Runtime.evaluate", options, sessionId);
    return exceptionDetails ? assert.fail(exceptionDetails.exception.description) : result.value;
  }

  // Waits for an enabled button with this label, and presses it.
  const click = (label) => until(label, () => run(press, label));

  await until(url, () => run(() => location.host !== "" && document.readyState === "complete"));
  return {
    run,
    click,
    async type(name, text) {
      await until(name, () => run((it) => !document.querySelector(`input[name=${it}]`).focus(), name));
      await send("Input.insertText", { text }, sessionId);
    },
    shows: (text) => until(text, () => run((it) => document.body.innerText.includes(it), text)),

    // This doesn't wake the page.
    title: async () => (await send("Target.getTargetInfo", { targetId })).targetInfo.title,
  };
}

// This runs in the page. It takes its time, since the page drops a press that comes too soon.
async function press(label) {
  await new Promise((resolve) => setTimeout(resolve, 800));
  const fits = (it) => !it.disabled && (it.ariaLabel ?? it.innerText).trim() === label;
  [...document.querySelectorAll("button")].find(fits).click();
  return true;
}
