// What the scripts here and in slow/ share. Importing this starts the built server.
import assert from "node:assert/strict";
import { spawn } from "node:child_process";
import { mkdtempSync, rmSync } from "node:fs";
import { tmpdir } from "node:os";
import { setTimeout as sleep } from "node:timers/promises";

const { PROGRAM = "tmp/main", PORT = "8099", URL = `http://127.0.0.1:${PORT}` } = process.env;
const DATA = mkdtempSync(`${tmpdir()}/lakes-`);
const env = { ...process.env, PORT, DATA, SMTP: "log", STET_MEMORY: "256M" };
export const server = spawn(PROGRAM, { env, timeout: 900_000 });
server.on("exit", () => rmSync(DATA, { recursive: true }));
process.on("exit", () => server.kill());
let log = "";
for (const stream of [server.stdout, server.stderr]) {
  stream.on("data", (text) => (log = log.slice(-10_000) + text));
}

async function logged(pattern) {
  for (let tries = 0; tries < 600 && !pattern.test(log); tries++) await sleep(50);
  return log.match(pattern) ?? assert.fail(`The server never logged ${pattern}:\n${log}`);
}

export function post(cookie, name, args, key = crypto.randomUUID()) {
  return fetch(`${URL}/_calls/${name}`, {
    method: "POST",
    headers: { cookie, "content-type": "application/json", ...(key && { "idempotency-key": key }) },
    body: JSON.stringify(args),
  });
}

export async function call(cookie, name, args) {
  const reply = await post(cookie, name, args);
  if (!reply.ok) assert.fail(`${name} was refused: ${await reply.text()}`);
  return reply;
}

// Sends `count` requests, 16 at a time, and returns how many got each status.
export async function flood(count, send) {
  let sent = 0;
  const statuses = {};
  const sender = async () => {
    while (sent < count) {
      const reply = await send(sent++);
      await reply.text();
      statuses[reply.status] = (statuses[reply.status] ?? 0) + 1;
    }
  };
  await Promise.all(Array.from({ length: 16 }, sender));
  return statuses;
}

export const etna = { name: "Etna", width: 4, height: 4, pace: "slow" };

export async function openLake(host, setup = etna) {
  return (await call(host, "lobby/open", { setup })).json();
}

export const inColumn = (column) => [0, 1, 2].map((row) => ({ column, row }));

export async function join(name, shownName = name) {
  const details = { name: shownName, email: `${name}@example.com`, password: "a-password" };
  log = "";
  await call("", "account/join", { ...details, code: null });
  const [, code] = await logged(/mail: +(\w{4}-\w{4}-\w{4})\n/);
  const reply = await call("", "account/join", { ...details, code });
  return reply.headers.getSetCookie().map((cookie) => cookie.split(";")[0]).join("; ");
}

await logged(/ready \d+/);
