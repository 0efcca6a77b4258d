// Opens the built site in Chromium, for checks that need the pixels on the screen.
import { spawn } from "node:child_process";
import { once } from "node:events";
import { existsSync, mkdtempSync, readFileSync, rmSync } from "node:fs";
import { createServer } from "node:http";
import { tmpdir } from "node:os";
import { extname, join } from "node:path";

const types = { ".html": "text/html", ".js": "text/javascript", ".css": "text/css" };

function serveSite() {
  return createServer((request, response) => {
    const path = new URL(request.url, "http://127.0.0.1").pathname;
    const file = join(process.env.SITE, path === "/" ? "index.html" : path);
    if (!existsSync(file)) return response.writeHead(404).end();
    response.writeHead(200, { "content-type": types[extname(file)] ?? "application/octet-stream" });
    response.end(readFileSync(file));
  }).listen(0, "127.0.0.1");
}

// Returns a function that sends a DevTools command. Messages on the pipes end with a zero byte.
function connect(browser) {
  const waiting = new Map();
  let lastId = 0, unread = "";
  browser.stdio[4].setEncoding("utf8").on("data", text => {
    const messages = (unread + text).split("\0");
    unread = messages.pop();
    for (const reply of messages.map(message => JSON.parse(message))) waiting.get(reply.id)?.(reply);
  });

  return (method, params, sessionId) => new Promise((resolve, reject) => {
    waiting.set(++lastId, ({ error, result }) =>
      error ? reject(new Error(`${method}: ${error.message}`)) : resolve(result));
    browser.stdio[3].write(JSON.stringify({ id: lastId, method, params, sessionId }) + "\0");
  });
}

export async function withTab(steps) {
  const server = serveSite();
  await once(server, "listening");
  const origin = `http://127.0.0.1:${server.address().port}`;
  const profile = mkdtempSync(join(tmpdir(), "elephant-"));

  // A phone's scrollbars take no room, and these would.
  const flags = ["--headless", "--no-sandbox", "--hide-scrollbars", "--remote-debugging-pipe"];
  const browser = spawn(
    process.env.CHROME_PATH ?? "chromium",
    [...flags, `--user-data-dir=${profile}`],
    { stdio: ["ignore", "ignore", "ignore", "pipe", "pipe"], timeout: 300_000 },
  );
  const closed = once(browser, "close");
  const tell = connect(browser);

  try {
    const { targetId } = await tell("Target.createTarget", { url: "about:blank" });
    const { sessionId } = await tell("Target.attachToTarget", { targetId, flatten: true });
    const send = (method, params) => tell(method, params, sessionId);

    // Calls a function in the page, where it sees nothing of the script but its arguments.
    async function run(action, ...values) {
      const { result, exceptionDetails } = await send("Runtime.evaluate", {
        expression: `(${action})(...${JSON.stringify(values)})`,
        awaitPromise: true,
        returnByValue: true,
      });
      if (exceptionDetails) throw new Error(result.description);
      return result.value;
    }

    async function open(width, height, defaultFont = 16) {
      await send("Page.setFontSizes", { fontSizes: { standard: defaultFont } });
      await send("Emulation.setDeviceMetricsOverride", { width, height, deviceScaleFactor: 1, mobile: false });
      await send("Emulation.setEmulatedMedia", { features: [{ name: "prefers-reduced-motion", value: "reduce" }] });
      await send("Storage.clearDataForOrigin", { origin, storageTypes: "local_storage" });
      await reload();
    }

    async function reload() {
      await send("Page.navigate", { url: origin });
      await run(async () => {
        while (!document.querySelector(".relative")) await new Promise(requestAnimationFrame);
      });
    }

    const click = (selector, text = "") => run(async (selector, text) => {
      [...document.querySelectorAll(selector)].find(it => it.textContent.includes(text)).click();
      await new Promise(requestAnimationFrame);
    }, selector, text);

    const fill = (selector, value) => run((selector, value) => {
      const field = Object.assign(document.querySelector(selector), { value });
      for (const type of ["input", "change"]) field.dispatchEvent(new Event(type, { bubbles: true }));
    }, selector, value);

    async function pressTab() {
      for (const type of ["keyDown", "keyUp"]) {
        await send("Input.dispatchKeyEvent", { type, key: "Tab", code: "Tab", windowsVirtualKeyCode: 9 });
      }
    }

    const screenshot = async clip =>
      (await send("Page.captureScreenshot", { clip: { ...clip, scale: 1 }, optimizeForSpeed: true })).data;

    await steps({ open, reload, run, click, fill, pressTab, screenshot });
  } finally {
    tell("Browser.close");
    await closed;
    server.close();
    rmSync(profile, { recursive: true, force: true, maxRetries: 5 });
  }
}
