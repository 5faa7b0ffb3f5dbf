// Drives a real Chromium on the built site, for what a page test can't do: run tabs at the same
// instant, and kill the browser.
import { spawn } from "node:child_process";
import { once } from "node:events";
import { mkdtempSync, readFile, rmSync } from "node:fs";
import { createServer } from "node:http";
import { tmpdir } from "node:os";
import { extname, join } from "node:path";
import { setTimeout as sleep } from "node:timers/promises";

const types = { ".html": "text/html", ".js": "text/javascript", ".css": "text/css" };

// Serves a folder on the loopback address until the script ends, and gives its origin.
export async function serve(folder) {
  const server = createServer((request, response) => {
    const { pathname } = new URL(request.url, "http://127.0.0.1");
    const file = join(folder, pathname === "/" ? "index.html" : pathname);
    readFile(file, (error, body) => {
      response.writeHead(error ? 404 : 200, {
        "content-type": types[extname(file)] ?? "application/octet-stream",
        connection: "close",
      });
      response.end(body);
    });
  });
  await once(server.listen(0, "127.0.0.1").unref(), "listening");
  return `http://127.0.0.1:${server.address().port}`;
}

// Gives `steps` a function that starts a browser. Each one that it starts has the same profile.
export async function withProfile(steps) {
  const profile = mkdtempSync(join(tmpdir(), "tapes-"));
  const started = [];
  try {
    await steps(() => started[started.push(new Browser(profile)) - 1]);
  } finally {
    for (const browser of started) await browser.kill();
    rmSync(profile, { recursive: true, maxRetries: 10 });
  }
}

class Browser {
  #child;
  #exited;
  #waiting = new Map();
  #calls = 0;

  constructor(profile) {
    this.#child = spawn(
      process.env.CHROME_PATH ?? process.env.CHROME ?? "chromium",
      ["--headless", "--no-sandbox", "--remote-debugging-pipe", `--user-data-dir=${profile}`],
      { stdio: ["ignore", "ignore", "ignore", "pipe", "pipe"], detached: true },
    );
    this.#exited = once(this.#child, "exit");

    let unread = "";
    this.#child.stdio[4].setEncoding("utf8").on("error", () => {}).on("data", text => {
      const messages = (unread + text).split("\0");
      unread = messages.pop();
      for (const message of messages.map(JSON.parse)) this.#waiting.get(message.id)?.(message);
    });
  }

  async call(method, params = {}, sessionId) {
    const id = ++this.#calls;
    this.#child.stdio[3].write(`${JSON.stringify({ id, method, params, sessionId })}\0`);
    const { result, error } = await new Promise(answer => this.#waiting.set(id, answer));
    if (error) throw new Error(`${method}: ${error.message}`);
    return result;
  }

  async open(url) {
    const { targetId } = await this.call("Target.createTarget", { url });
    const { sessionId } = await this.call("Target.attachToTarget", { targetId, flatten: true });
    const tab = new Tab(this, targetId, sessionId);
    await tab.waitFor(`document.querySelector("#deal-name") && !location.hash`);
    return tab;
  }

  async quit() {
    this.call("Browser.close");
    await this.#exited;
  }

  // Ends all of its processes, with no chance to write anything.
  async kill() {
    if (this.#child.exitCode === null && this.#child.signalCode === null) {
      process.kill(-this.#child.pid, "SIGKILL");
    }
    await this.#exited;
  }
}

class Tab {
  constructor(browser, targetId, sessionId) {
    this.call = (method, params) => browser.call(method, params, sessionId);
    this.close = () => browser.call("Target.closeTarget", { targetId });
  }

  async run(expression) {
    const answer = await this.call("Runtime.evaluate", { expression, returnByValue: true });
    if (answer.exceptionDetails) throw new Error(`${expression}: ${answer.result.description}`);
    return answer.result.value;
  }

  // A page that's still loading can refuse the question, which counts as a no.
  async waitFor(condition) {
    for (let tries = 0; tries < 1200; tries++) {
      if (await this.run(`Boolean(${condition})`).catch(() => false)) return;
      await sleep(50);
    }
    throw new Error(`a minute passed, and still not: ${condition}`);
  }

  texts(selector) {
    return this.run(`[...document.querySelectorAll(${JSON.stringify(selector)})]
      .map(element => element.textContent.trim())`);
  }

  async click(selector) {
    const element = `document.querySelector(${JSON.stringify(selector)})`;
    await this.waitFor(element);
    await this.run(`${element}.click()`);
  }
}
