// Runs the built server for the scripts here and in slow/, and makes calls as its members.
import assert from "node:assert/strict";
import { spawn } from "node:child_process";
import { once } from "node:events";
import { mkdtempSync, rmSync } from "node:fs";
import { createServer } from "node:net";
import { tmpdir } from "node:os";
import { createInterface } from "node:readline";
import { setTimeout as sleep } from "node:timers/promises";

const { PROGRAM = "tmp/main", PORT = "8099", URL = `http://127.0.0.1:${PORT}` } = process.env;

// Starts the server with these extra settings, passes it to `scene`, and then stops it.
export async function withServer(settings, scene) {
  let log = "";
  const record = (text) => (log = log.slice(-10_000) + text);
  async function logged(pattern) {
    for (let tries = 0; tries < 600 && !pattern.test(log); tries++) await sleep(50);
    return log.match(pattern) ?? assert.fail(`The server never logged ${pattern}:\n${log}`);
  }

  // The code in the mail that `ask` has the server send.
  async function mailedCode(ask) {
    log = "";
    await ask();
    return (await logged(/mail: +(\w{4}-\w{4}-\w{4})\n/))[1];
  }

  async function join(name, shownName = name) {
    const details = { name: shownName, email: `${name}@example.com`, password: "a-password" };
    const code = await mailedCode(() => visitor.call("account/join", { ...details, code: null }));
    return signedInBy(await visitor.call("account/join", { ...details, code }));
  }

  const signIn = async (details) => signedInBy(await visitor.call("account/sign_in", details));

  const mail = { SMTP: await startRelay(record), MAIL_FROM: "app@example.com", SITE_URL: URL };
  const DATA = mkdtempSync(`${tmpdir()}/lakes-`);
  const env = { ...process.env, PORT, DATA, ...mail, STET_MEMORY: "256M", ...settings };
  const server = spawn(PROGRAM, { env, timeout: 900_000 });
  server.on("exit", () => rmSync(DATA, { recursive: true }));
  process.on("exit", () => server.kill());
  for (const stream of [server.stdout, server.stderr]) stream.on("data", record);
  try {
    await logged(/ready \d+/);
    await scene({ url: URL, port: PORT, pid: server.pid, join, signIn, mailedCode });
  } finally {
    server.kill();
  }
}

// A server that has HOSTS won't print its mail, so this takes it. Returns the relay's address.
async function startRelay(record) {
  const relay = createServer((socket) => {
    let isInMail = false;
    socket.write("220 relay\r\n");
    createInterface(socket).on("error", () => {}).on("line", (line) => {
      if (isInMail && line !== ".") return record(`mail: ${line}\n`);
      isInMail = line === "DATA";
      socket.write(isInMail ? "354 go on\r\n" : line === "QUIT" ? "221 bye\r\n" : "250 ok\r\n");
    });
  });
  await once(relay.listen(0, "127.0.0.1").unref(), "listening");
  return `127.0.0.1:${relay.address().port}`;
}

// `post` returns any reply, `call` fails on a refusal, and `ask` also reads the result.
function person(cookie) {
  const post = (name, args = {}, key = crypto.randomUUID()) =>
    fetch(`${URL}/_calls/${name}`, {
      method: "POST",
      headers: { cookie, "content-type": "application/json", ...(key && { "idempotency-key": key }) },
      body: JSON.stringify(args),
    });

  async function call(name, args) {
    const reply = await post(name, args);
    if (!reply.ok) assert.fail(`${name} was refused: ${await reply.text()}`);
    return reply;
  }

  return { cookie, post, call, ask: async (name, args) => (await call(name, args)).json() };
}

const visitor = person("");

const signedInBy = (reply) =>
  person(reply.headers.getSetCookie().map((cookie) => cookie.split(";")[0]).join("; "));

// Sends `count` requests, 16 at a time, and returns how many got each status.
export async function flood(count, send) {
  let sent = 0;
  const statuses = {};
  const sender = async () => {
    while (sent < count) {
      const reply = await send(sent++);
      await reply.text();
      statuses[reply.status] = (statuses[reply.status] ?? 0) + 1;
    }
  };
  await Promise.all(Array.from({ length: 16 }, sender));
  return statuses;
}
