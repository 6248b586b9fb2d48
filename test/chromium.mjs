// Drives the built site in Chromium, for the scripts that check what a page test can't.
import assert from "node:assert/strict";
import { spawn } from "node:child_process";
import { once } from "node:events";
import { mkdtemp, readFile, rm, writeFile } from "node:fs/promises";
import { createServer } from "node:http";
import { tmpdir } from "node:os";
import { extname, join } from "node:path";
import { setTimeout as sleep } from "node:timers/promises";

const types = { ".html": "text/html", ".js": "text/javascript", ".css": "text/css" };

async function serveSite() {
  const server = createServer(async (request, response) => {
    const path = new URL(request.url, "http://127.0.0.1").pathname.replace(/\/$/, "/index.html");
    const body = await readFile(join(process.env.SITE, path)).catch(() => null);
    response.writeHead(body ? 200 : 404, { "content-type": types[extname(path)] ?? "text/plain" });
    response.end(body);
  });
  await once(server.listen(0, "127.0.0.1"), "listening");
  return server;
}

function startChromium(profile) {
  const flags = ["--headless", "--remote-debugging-pipe", "--disable-background-networking"];
  // Chromium has no sandbox for root, and is shown nothing but this site.
  if (process.getuid?.() === 0) flags.push("--no-sandbox");
  return spawn(
    process.env.CHROME_PATH ?? process.env.CHROME ?? "chromium",
    [...flags, `--user-data-dir=${profile}`, "about:blank"],
    { stdio: ["ignore", "ignore", "ignore", "pipe", "pipe"], timeout: 240_000 },
  );
}

// Returns a function that sends a DevTools command, and waits for its result.
function connect(chromium) {
  const waiting = new Map();
  let unread = "";
  chromium.stdio[4].setEncoding("utf8").on("data", (chunk) => {
    const messages = (unread + chunk).split("\0");
    unread = messages.pop();
    for (const reply of messages.map((text) => JSON.parse(text))) waiting.get(reply.id)?.(reply);
  });
  chromium.on("exit", () => waiting.forEach((answer) => answer({ error: "Chromium has stopped" })));

  return async (method, params = {}, sessionId) => {
    const id = waiting.size + 1;
    const answered = new Promise((answer) => waiting.set(id, answer));
    chromium.stdio[3].write(JSON.stringify({ id, method, params, sessionId }) + "\0");
    const { result, error } = await answered;
    assert.equal(error, undefined, `${method}: ${JSON.stringify(error)}`);
    return result;
  };
}

export async function openWindow(send, url) {
  const { targetId } = await send("Target.createTarget", { url, newWindow: true });
  const { sessionId } = await send("Target.attachToTarget", { targetId, flatten: true });
  const command = (method, params) => send(method, params, sessionId);
  const ask = async (expression) => (await command("Runtime.evaluate", { expression })).result.value;
  const until = async (expression) => {
    for (const deadline = Date.now() + 30_000; !(await ask(expression)); await sleep(50)) {
      assert.ok(Date.now() < deadline, `This never came true: ${expression}`);
    }
  };
  return { command, ask, until };
}

export const button = (label) =>
  `[...document.querySelectorAll("button")].find((it) => it.textContent.trim() === "${label}")`;

// Calls `check` with a way to send commands, and the address of the day that the tests know.
export async function withChromium(check) {
  const server = await serveSite();
  const profile = await mkdtemp(join(tmpdir(), "shrew-"));
  const chromium = startChromium(profile);
  try {
    if (chromium.pid === undefined) {
      await once(chromium, "error");
      await writeFile(process.env.SKIP_FILE, "Chromium isn't on the PATH, or in CHROME_PATH.");
    } else {
      const stopped = once(chromium, "close");
      const address = `http://127.0.0.1:${server.address().port}/?seed=5`;
      await check(connect(chromium), address).finally(() => chromium.kill() && stopped);
    }
  } finally {
    server.close();
    await rm(profile, { recursive: true, force: true, maxRetries: 10 });
  }
}
