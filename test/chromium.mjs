// Opens the built site in Chromium, for what a page test can't see: pixels, the pages of a PDF, the
// real service worker, and what's left after a crash. The scripts beside this file share it. It
// speaks the DevTools protocol over a pipe.
import { spawn } from "node:child_process";
import { once } from "node:events";
import { mkdtemp, readFile, rm } from "node:fs/promises";
import { createServer } from "node:http";
import { tmpdir } from "node:os";
import { extname, join } from "node:path";
import { setTimeout as sleep } from "node:timers/promises";

const lifetimeMs = 300_000;
const patienceMs = 60_000;
const contentTypes = {
  ".html": "text/html",
  ".css": "text/css",
  ".js": "text/javascript",
  ".svg": "image/svg+xml",
};

// The site is served from a folder, as a host may do, and the browser's cache may keep none of it.
async function serveSite() {
  const server = createServer(async (request, response) => {
    try {
      const [, path] = new URL(request.url, "http://127.0.0.1").pathname.match(/^\/survey\/(.*)/);
      const name = path || "index.html";
      const body = await readFile(join(process.env.SITE, name));
      const type = contentTypes[extname(name)] ?? "application/octet-stream";
      response.writeHead(200, { "content-type": type, "cache-control": "no-store" }).end(body);
    } catch {
      response.writeHead(404).end();
    }
  });

  await once(server.listen(0, "127.0.0.1"), "listening");
  return {
    address: `http://127.0.0.1:${server.address().port}/survey/`,
    stop: () => server.close().closeAllConnections(),
  };
}

function startChromium(profile) {
  const flags = [
    "--headless",
    "--remote-debugging-pipe",
    "--disable-background-networking",
    "--hide-scrollbars",
    `--user-data-dir=${profile}`,
  ];

  // Chromium has no sandbox for root.
  if (process.getuid?.() === 0) flags.push("--no-sandbox");
  const child = spawn(process.env.CHROME_PATH ?? "chromium", flags, {
    stdio: ["ignore", "ignore", "ignore", "pipe", "pipe"],
    timeout: lifetimeMs,
    detached: true, // Its processes get a group of their own, so that `kill` can end just those.
  });

  const ended = once(child, "close");
  const awaited = [];
  let unread = "";
  child.stdio[4].setEncoding("utf8").on("data", (text) => {
    const messages = (unread + text).split("\0");
    unread = messages.pop();
    for (const reply of messages.map((message) => JSON.parse(message))) awaited[reply.id]?.(reply);
  });

  async function send(method, params, sessionId) {
    const id = awaited.length;
    const replied = new Promise((resolve) => awaited.push(resolve));
    child.stdio[3].write(JSON.stringify({ id, method, params, sessionId }) + "\0");
    const reply = await Promise.race([replied, ended]);
    if (!reply.result) throw new Error(`${method}: ${reply.error?.message ?? "Chromium ended"}`);
    return reply.result;
  }

  // Chromium shuts down when its pipe is closed.
  async function stop() {
    child.stdio[3].end();
    await ended;
  }

  async function kill() {
    process.kill(-child.pid, "SIGKILL");
    await ended;
  }

  return { send, stop, kill };
}

class Tab {
  constructor(send, server) {
    this.send = send;
    this.server = server;
  }

  // Runs a function inside the page, so it can only use its arguments.
  async run(code, ...values) {
    const { result, exceptionDetails } = await this.send("Runtime.evaluate", {
      expression: `(${code})(...${JSON.stringify(values)})`,
      awaitPromise: true,
      returnByValue: true,
    });

    if (exceptionDetails) throw new Error(result.description);
    return result.value;
  }

  texts(selector) {
    return this.run(
      (selector) => [...document.querySelectorAll(selector)].map((it) => it.textContent),
      selector,
    );
  }

  async waitUntil(condition, ...values) {
    const deadline = Date.now() + patienceMs;
    while (!(await this.run(condition, ...values))) {
      if (Date.now() > deadline) throw new Error(`This never came true: ${condition}`);
      await sleep(50);
    }
  }

  async open() {
    const { errorText } = await this.send("Page.navigate", { url: this.server.address });
    if (errorText) throw new Error(`The page didn't open: ${errorText}`);
    await this.waitUntil(() => document.querySelector("#sheet") !== null);
  }

  // Clicks each button, choice, tree or stop in turn, by its whole text.
  async click(...labels) {
    await this.run(async (labels) => {
      for (const label of labels) {
        const controls = [...document.querySelectorAll("button, label, [role=tab] span")];
        const control = controls.find((it) => it.textContent.trim() === label);
        if (!control) throw new Error(`There's no "${label}" to click`);
        control.click();
        await new Promise(requestAnimationFrame);
      }
    }, labels);
  }

  // Headless Chromium has no print dialog, so the script does the printing once the page has asked.
  // Returns the heading of the last sheet that was drawn by then.
  async pressPrint(label) {
    await this.run(() => {
      window.askedToPrint = null;
      window.print = () => {
        window.askedToPrint = [...document.querySelectorAll(".sheet h2 small")].at(-1).textContent;
      };
    });

    await this.click(label);
    await this.waitUntil(() => window.askedToPrint !== null);
    return this.run(() => window.askedToPrint);
  }
}

export async function withBrowser(steps) {
  const profile = await mkdtemp(join(tmpdir(), "survey-"));
  const server = await serveSite();
  let chromium = startChromium(profile);

  async function openTab() {
    const { targetId } = await chromium.send("Target.createTarget", { url: "about:blank" });
    const { sessionId } = await chromium.send("Target.attachToTarget", { targetId, flatten: true });
    const tab = new Tab((method, params) => chromium.send(method, params, sessionId), server);
    await tab.open();
    return tab;
  }

  // The new Chromium has whatever the last one had written to disk, and no tabs.
  async function restart({ isKilled }) {
    await (isKilled ? chromium.kill() : chromium.stop());
    chromium = startChromium(profile);
  }

  try {
    await steps({ openTab, restart });
  } finally {
    server.stop();
    await chromium.stop();
    await rm(profile, { recursive: true, maxRetries: 5 });
  }
}

export const withTab = (steps) => withBrowser(async (browser) => steps(await browser.openTab()));
