// Serves the built site and drives Chromium, since a page test can't print to a PDF, or count work.
import { spawn } from "node:child_process";
import { once } from "node:events";
import { mkdtemp, readFile, rm } from "node:fs/promises";
import { createServer } from "node:http";
import { tmpdir } from "node:os";
import { extname, join } from "node:path";
import { setTimeout as sleep } from "node:timers/promises";

const types = { ".html": "text/html", ".css": "text/css", ".js": "text/javascript" };

async function serve(site) {
  const server = createServer(async (request, response) => {
    const { pathname } = new URL(request.url, "http://127.0.0.1");
    const file = join(site, pathname === "/" ? "index.html" : pathname);
    const body = await readFile(file).catch(() => null);
    response.writeHead(body ? 200 : 404, { "content-type": types[extname(file)] ?? "text/plain" });
    response.end(body ?? "Not found");
  });
  await once(server.listen(0, "127.0.0.1"), "listening");
  return server;
}

// Returns a function that sends a DevTools command, and waits for its answer.
function connect(browser) {
  const waiting = [];
  let unread = "";
  browser.stdio[4].setEncoding("utf8").on("data", (text) => {
    const messages = (unread + text).split("\0");
    unread = messages.pop();
    for (const message of messages.map((json) => JSON.parse(json))) waiting[message.id]?.(message);
  });

  return async (method, params = {}, sessionId) => {
    const { result, error } = await new Promise((resolve) => {
      const id = waiting.push(resolve) - 1;
      browser.stdio[3].write(`${JSON.stringify({ id, method, params, sessionId })}\0`);
    });
    if (error) throw new Error(`${method}: ${error.message}`);
    return result;
  };
}

class Tab {
  constructor(send, address) {
    Object.assign(this, { send, address });
  }

  async run(expression) {
    const options = { expression, returnByValue: true, awaitPromise: true };
    const reply = await this.send("Runtime.evaluate", options);
    if (reply.exceptionDetails) throw new Error(reply.exceptionDetails.exception.description);
    return reply.result.value;
  }

  async waitFor(expression) {
    for (let tries = 0; tries < 1200; tries++) {
      if (await this.run(`Boolean(${expression})`)) return;
      await sleep(50);
    }
    throw new Error(`This never came true: ${expression}`);
  }

  // Opens the page on a sheet that was saved earlier, or else on the example.
  async open(sheet) {
    await this.send("Page.navigate", { url: `${this.address}/blank` });
    await this.waitFor(`location.pathname === "/blank"`);
    await this.run("localStorage.clear()");
    if (sheet) await this.run(`localStorage.sheet = ${JSON.stringify(JSON.stringify(sheet))}`);
    await this.send("Page.navigate", { url: this.address });
    await this.waitFor(`document.querySelector(".preview")`);
  }

  // Clicks the first button whose text begins with these words.
  async click(words) {
    const button = `[...document.querySelectorAll("button")]
      .find((button) => button.textContent.trim().startsWith(${JSON.stringify(words)}))`;
    await this.waitFor(button);
    await this.run(`${button}.click()`);
  }

  // Types one character where the cursor is, and waits until the page has been drawn.
  async press(key) {
    await this.send("Input.dispatchKeyEvent", { type: "keyDown", key, text: key });
    await this.send("Input.dispatchKeyEvent", { type: "keyUp", key });
    await this.drawn();
  }

  async drawn() {
    await this.run("new Promise((done) => requestAnimationFrame(() => setTimeout(done)))");
  }

  // Only a page that's opened after this has all its calls counted.
  async startCounting() {
    await this.send("Profiler.enable");
    await this.send("Profiler.startPreciseCoverage", { callCount: true });
  }

  // Returns how many calls of functions the page has made since this was last asked.
  async takeCalls() {
    const { result } = await this.send("Profiler.takePreciseCoverage");
    const functions = result.flatMap((script) => script.functions);
    return functions.reduce((calls, { ranges }) => calls + ranges[0].count, 0);
  }

  async print() {
    const { data } = await this.send("Page.printToPDF", { paperWidth: 8.27, paperHeight: 11.7 });
    return Buffer.from(data, "base64");
  }
}

export async function withTab(site, steps) {
  const server = await serve(site);
  const profile = await mkdtemp(join(tmpdir(), "charge-sheet-"));
  const flags = ["--headless", "--remote-debugging-pipe", `--user-data-dir=${profile}`];
  if (process.getuid() === 0) flags.push("--no-sandbox"); // As root, it won't start otherwise.
  const browser = spawn(process.env.CHROME_PATH || process.env.CHROME || "chromium", flags, {
    stdio: ["ignore", "ignore", "ignore", "pipe", "pipe"],
    timeout: 300_000,
  });
  const exited = once(browser, "exit");
  const send = connect(browser);

  async function inTab() {
    const { targetId } = await send("Target.createTarget", { url: "about:blank" });
    const { sessionId } = await send("Target.attachToTarget", { targetId, flatten: true });
    const address = `http://127.0.0.1:${server.address().port}`;
    await steps(new Tab((method, params) => send(method, params, sessionId), address));
  }

  try {
    await Promise.race([inTab(), exited.then(() => Promise.reject(new Error("Chromium ended")))]);
  } finally {
    browser.stdio[3].end(); // That tells it to quit.
    await exited;
    server.close();
    await rm(profile, { recursive: true, force: true, maxRetries: 5 });
  }
}
