// Drives the built site in Chromium, for what a page test can't do: killing the browser, and
// forcing its colors.
import { spawn } from "node:child_process";
import { cpSync, mkdtempSync, readFileSync, rmSync } from "node:fs";
import { createServer } from "node:http";
import { tmpdir } from "node:os";
import { extname, join } from "node:path";
import { setTimeout as sleep } from "node:timers/promises";

const types = { ".html": "text/html", ".js": "text/javascript", ".css": "text/css", ".svg": "image/svg+xml" };

const server = createServer((request, response) => {
  const path = new URL(request.url, "http://site").pathname.replace(/\/$/, "/index.html");
  try {
    const body = readFileSync(join(process.env.SITE, path));
    response.writeHead(200, { "content-type": types[extname(path)] ?? "application/octet-stream" }).end(body);
  } catch {
    response.writeHead(404).end();
  }
});
await new Promise(resolve => server.listen(0, "127.0.0.1", resolve));
server.on("connection", socket => socket.unref()).unref();

// Runs `use` with a browser in a new profile, or in a copy of another, and leaves nothing behind.
export async function withBrowser(use, profile) {
  const browser = new Browser();
  try {
    if (profile) cpSync(profile, browser.profile, { recursive: true, filter: path => !path.includes("Singleton") });
    await browser.start();
    await use(browser);
  } finally {
    await browser.kill();
    rmSync(browser.profile, { recursive: true, force: true, maxRetries: 10 });
  }
}

// A Chromium with one tab.
class Browser {
  profile = mkdtempSync(join(tmpdir(), "floor-"));
  #process;
  #session;
  #replies = new Map();
  #lastId = 0;

  async start() {
    const flags = ["--headless", "--no-sandbox", "--remote-debugging-pipe", "--window-size=1280,1000"];
    this.#process = spawn(process.env.CHROME_PATH || "chromium", [...flags, `--user-data-dir=${this.profile}`], {
      detached: true,
      stdio: ["ignore", "ignore", "ignore", "pipe", "pipe"],
    });

    let unread = "";
    this.#process.stdio[4].setEncoding("utf8").on("data", text => {
      const messages = (unread + text).split("\0");
      unread = messages.pop();
      for (const message of messages.map(JSON.parse)) this.#replies.get(message.id)?.(message);
    });

    this.#session = undefined;
    const { targetId } = await this.send("Target.createTarget", { url: "about:blank" });
    this.#session = (await this.send("Target.attachToTarget", { targetId, flatten: true })).sessionId;
  }

  // Kills all of its processes at once, as a crash would.
  async kill() {
    if (this.#process.exitCode !== null || this.#process.signalCode !== null) return;
    const exited = new Promise(resolve => this.#process.on("exit", resolve));
    process.kill(-this.#process.pid, "SIGKILL");
    await exited;
  }

  // Sends a command of the DevTools protocol.
  async send(method, params = {}) {
    const id = ++this.#lastId;
    this.#process.stdio[3].write(JSON.stringify({ id, method, params, sessionId: this.#session }) + "\0");
    const { result, error } = await new Promise(resolve => this.#replies.set(id, resolve));
    if (error) throw new Error(`${method}: ${error.message}`);
    return result;
  }

  // Calls a function in the page.
  async run(code, ...values) {
    const expression = `(${code})(...${JSON.stringify(values)})`;
    const { result, exceptionDetails } = await this.send("Runtime.evaluate", { expression, returnByValue: true, awaitPromise: true });
    if (exceptionDetails) throw new Error(result.description);
    return result.value;
  }

  async open(query = "") {
    await this.send("Page.navigate", { url: `http://127.0.0.1:${server.address().port}/${query}` });
    await this.waitFor("main", "Your tiles");
  }

  texts(selector) {
    return this.run(selector => [...document.querySelectorAll(selector)].map(found => found.textContent), selector);
  }

  async waitFor(selector, words) {
    const deadline = Date.now() + 30_000;
    while (!(await this.texts(selector)).some(text => text.includes(words))) {
      if (Date.now() > deadline) throw new Error(`${selector} never said "${words}"`);
      await sleep(20);
    }
  }

  // Waits until the page has done all that it had in hand with IndexedDB.
  finishWithDisk() {
    return this.run(async () => {
      const result = request => new Promise(resolve => (request.onsuccess = () => resolve(request.result)));
      for (const { name } of await indexedDB.databases()) {
        const database = await result(indexedDB.open(name));
        for (const store of database.objectStoreNames) await result(database.transaction(store).objectStore(store).count());
        database.close();
      }
    });
  }

  // A picture of each match: how bright its pixels are, from 0 to 255.
  async look(selector) {
    await this.run(selector => document.querySelector(selector).scrollIntoView({ block: "center", behavior: "instant" }), selector);
    const { data } = await this.send("Page.captureScreenshot");
    return this.run(async (selector, data) => {
      const screen = await createImageBitmap(new Blob([Uint8Array.from(atob(data), byte => byte.charCodeAt())]));
      const pen = new OffscreenCanvas(screen.width, screen.height).getContext("2d");
      pen.filter = "grayscale(1)";
      pen.drawImage(screen, 0, 0);
      return [...document.querySelectorAll(selector)].map(element => {
        const { x, y, width, height } = element.getBoundingClientRect();
        return [...pen.getImageData(...[x, y, width, height].map(Math.round)).data].filter((_, at) => at % 4 === 0);
      });
    }, selector, data);
  }

  // Presses the button that has this label or this text.
  click(name) {
    return this.run(async name => {
      [...document.querySelectorAll("button")].find(button => [button.ariaLabel, button.textContent].includes(name)).click();
      await new Promise(requestAnimationFrame);
    }, name);
  }
}
