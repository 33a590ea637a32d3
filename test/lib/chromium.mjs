// Opens the built site in Chromium, and drives it through DevTools. The scripts use this for what a
// page test can't do, such as using an input method.
import { spawn } from "node:child_process";
import { once } from "node:events";
import { mkdtemp, readFile, rm } from "node:fs/promises";
import { createServer } from "node:http";
import { tmpdir } from "node:os";
import { extname, join } from "node:path";

const contentTypes = { ".html": "text/html", ".js": "text/javascript" };

async function serve(site) {
  const server = createServer(async (request, response) => {
    const path = join(site, new URL(request.url, "http://site").pathname);
    const body = await readFile(path).catch(() => null);
    response.writeHead(body ? 200 : 404, { "content-type": contentTypes[extname(path)] ?? "" });
    response.end(body);
  });
  await once(server.listen(0, "127.0.0.1"), "listening");
  return server;
}

// DevTools' messages are JSON, and each ends with a zero byte.
function connect(browser) {
  const waiting = new Map();
  let lastId = 0, unread = "";
  browser.stdio[4].setEncoding("utf8").on("data", (chunk) => {
    const messages = (unread + chunk).split("\0");
    unread = messages.pop();
    for (const reply of messages.map((message) => JSON.parse(message))) waiting.get(reply.id)?.(reply);
  });

  return async (method, params = {}, sessionId) => {
    const id = ++lastId;
    browser.stdio[3].write(JSON.stringify({ id, method, params, sessionId }) + "\0");
    const { result, error } = await new Promise((resolve) => waiting.set(id, resolve));
    waiting.delete(id);
    if (error) throw new Error(`${method}: ${error.message}`);
    return result;
  };
}

const keyCodes = { Backspace: 8, End: 35, Home: 36, ArrowLeft: 37, ArrowRight: 39, Delete: 46 };

class Tab {
  constructor(send, address) {
    this.send = send;
    this.address = address;
  }

  // Calls a function in the page, and returns its result.
  async run(code, ...values) {
    const expression = `(${code})(...${JSON.stringify(values)})`;
    const { result, exceptionDetails } =
      await this.send("Runtime.evaluate", { expression, awaitPromise: true, returnByValue: true });
    if (exceptionDetails) throw new Error(result.description);
    return result.value;
  }

  // Waits for the page to draw what has changed, and to run the tasks that follow from that.
  settle() {
    return this.run(async () => {
      for (let frame = 0; frame < 2; frame++) await new Promise(requestAnimationFrame);
    });
  }

  async resize(width, height, { hasScrollBars = true, isPhone = false } = {}) {
    await this.send("Emulation.setScrollbarsHidden", { hidden: !hasScrollBars });
    await this.send("Emulation.setDeviceMetricsOverride", { width, height, deviceScaleFactor: 1, mobile: isPhone });
  }

  async load() {
    await this.send("Page.navigate", { url: this.address });
    await this.run(async () => {
      while (!document.querySelector("#own .screen")) await new Promise(requestAnimationFrame);
    });
    await this.settle();
  }

  // A key is a letter, or one of `keyCodes`.
  async press(key, { shift = false } = {}) {
    const event = { key, modifiers: shift ? 8 : 0, windowsVirtualKeyCode: keyCodes[key] };
    await this.send("Input.dispatchKeyEvent", { ...event, type: "keyDown", text: keyCodes[key] ? "" : key });
    await this.send("Input.dispatchKeyEvent", { ...event, type: "keyUp" });
  }

  // Enters text all at once and with no key, as an emoji picker does.
  insert(text) {
    return this.send("Input.insertText", { text });
  }

  // Replaces what's in a field, and leaves the focus there.
  async fill(selector, text) {
    await this.run((selector) => {
      const field = document.querySelector(selector);
      field.focus();
      field.select();
    }, selector);
    await this.insert(text);
    await this.settle();
  }
}

export async function withTab(steps) {
  const { SITE, CHROME, CHROME_PATH, STET_NO_BROWSER_SANDBOX } = process.env;
  const server = await serve(SITE ?? "site/tmp/site");
  const profile = await mkdtemp(join(tmpdir(), "garbage-"));
  const flags = [
    "--headless",
    "--remote-debugging-pipe",
    "--disable-background-networking",
    "--disable-partial-raster", // Otherwise a picture depends a little on what was painted before.
    `--user-data-dir=${profile}`,
  ];
  if (STET_NO_BROWSER_SANDBOX === "1") flags.push("--no-sandbox");
  const stdio = ["ignore", "ignore", "ignore", "pipe", "pipe"];
  const browser = spawn(CHROME ?? CHROME_PATH ?? "chromium", flags, { stdio });
  const ended = once(browser, "exit");
  const send = connect(browser);
  const drive = async () => {
    const { targetId } = await send("Target.createTarget", { url: "about:blank" });
    const { sessionId } = await send("Target.attachToTarget", { targetId, flatten: true });
    const address = `http://127.0.0.1:${server.address().port}/index.html`;
    const tab = new Tab((method, params) => send(method, params, sessionId), address);
    await tab.send("Emulation.setFocusEmulationEnabled", { enabled: true });
    await steps(tab);
  };

  try {
    await Promise.race([drive(), ended.then(() => Promise.reject(new Error("Chromium has ended")))]);
  } finally {
    browser.kill();
    await ended;
    server.close();
    await rm(profile, { recursive: true, force: true, maxRetries: 10 });
  }
}
