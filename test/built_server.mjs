// What the scripts here and in slow/ share. Importing this starts the built server.
import assert from "node:assert/strict";
import { spawn } from "node:child_process";
import { once } from "node:events";
import { mkdtempSync, rmSync } from "node:fs";
import { createServer } from "node:net";
import { tmpdir } from "node:os";
import { createInterface } from "node:readline";
import { setTimeout as sleep } from "node:timers/promises";

let log = "";
const record = (text) => (log = log.slice(-10_000) + text);

// A server that has HOSTS won't print its mail, so this relay takes it and adds it to the log.
const relay = createServer((socket) => {
  let isInMail = false;
  socket.write("220 relay\r\n");
  createInterface(socket).on("error", () => {}).on("line", (line) => {
    if (isInMail && line !== ".") return record(`mail: ${line}\n`);
    isInMail = line === "DATA";
    socket.write(isInMail ? "354 go on\r\n" : line === "QUIT" ? "221 bye\r\n" : "250 ok\r\n");
  });
});
await once(relay.listen(0, "127.0.0.1").unref(), "listening");

export const { PROGRAM = "tmp/main", PORT = "8099", URL = `http://127.0.0.1:${PORT}` } = process.env;
const mail = { SMTP: `127.0.0.1:${relay.address().port}`, MAIL_FROM: "app@example.com", SITE_URL: URL };
const DATA = mkdtempSync(`${tmpdir()}/lakes-`);
const env = { ...process.env, PORT, DATA, ...mail, STET_MEMORY: "256M" };
export const server = spawn(PROGRAM, { env, timeout: 900_000 });
server.on("exit", () => rmSync(DATA, { recursive: true }));
process.on("exit", () => server.kill());
for (const stream of [server.stdout, server.stderr]) stream.on("data", record);

async function logged(pattern) {
  for (let tries = 0; tries < 600 && !pattern.test(log); tries++) await sleep(50);
  return log.match(pattern) ?? assert.fail(`The server never logged ${pattern}:\n${log}`);
}

export function post(cookie, name, args, key = crypto.randomUUID()) {
  return fetch(`${URL}/_calls/${name}`, {
    method: "POST",
    headers: { cookie, "content-type": "application/json", ...(key && { "idempotency-key": key }) },
    body: JSON.stringify(args),
  });
}

export async function call(cookie, name, args) {
  const reply = await post(cookie, name, args);
  if (!reply.ok) assert.fail(`${name} was refused: ${await reply.text()}`);
  return reply;
}

// Sends `count` requests, 16 at a time, and returns how many got each status.
export async function flood(count, send) {
  let sent = 0;
  const statuses = {};
  const sender = async () => {
    while (sent < count) {
      const reply = await send(sent++);
      await reply.text();
      statuses[reply.status] = (statuses[reply.status] ?? 0) + 1;
    }
  };
  await Promise.all(Array.from({ length: 16 }, sender));
  return statuses;
}

export const etna = { name: "Etna", width: 4, height: 4, pace: "slow" };

export async function openLake(host, setup = etna) {
  return (await call(host, "lobby/open", { setup })).json();
}

export const inColumn = (column) => [0, 1, 2].map((row) => ({ column, row }));

export const cookieOf = (reply) =>
  reply.headers.getSetCookie().map((cookie) => cookie.split(";")[0]).join("; ");

// The code in the mail that `ask` has the server send.
export async function mailedCode(ask) {
  log = "";
  await ask();
  return (await logged(/mail: +(\w{4}-\w{4}-\w{4})\n/))[1];
}

export async function join(name, shownName = name) {
  const details = { name: shownName, email: `${name}@example.com`, password: "a-password" };
  const code = await mailedCode(() => call("", "account/join", { ...details, code: null }));
  return cookieOf(await call("", "account/join", { ...details, code }));
}

await logged(/ready \d+/);
