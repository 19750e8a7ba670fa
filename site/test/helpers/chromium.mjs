// Opens the built site in Chromium, with its real clock and its real audio thread.
import { spawn } from "node:child_process";
import { once } from "node:events";
import { mkdtemp, readFile, rm } from "node:fs/promises";
import { createServer } from "node:http";
import { tmpdir } from "node:os";
import { extname, join } from "node:path";
import { setTimeout as sleep } from "node:timers/promises";

// In milliseconds. It's only reached by a failure, so it's long enough for a busy machine.
const patience = 60_000;

const types = { ".html": "text/html", ".js": "text/javascript", ".svg": "image/svg+xml" };

async function serve(site, host) {
  const server = createServer(async (request, response) => {
    const answer = await host.answer();
    if (answer === "drop") return request.socket.destroy();
    if (answer === "refuse") return response.writeHead(503).end();
    const path = new URL(request.url, "http://127.0.0.1").pathname.replace(/\/$/, "/index.html");
    const body = await readFile(join(site, path)).catch(() => null);
    response.writeHead(body ? 200 : 404, { "content-type": types[extname(path)] ?? "text/plain" });
    response.end(body);
  });

  await once(server.listen(0, "127.0.0.1"), "listening");
  return server;
}

function launch(profile) {
  const flags = ["--headless", "--mute-audio", "--remote-debugging-pipe", "--window-size=1280,900"];
  flags.push("--disable-background-networking", `--user-data-dir=${profile}`);

  // Chromium can't have its sandbox as root. It only loads this project's page.
  if (process.getuid?.() === 0 || process.env.STET_NO_BROWSER_SANDBOX) flags.push("--no-sandbox");
  const stdio = ["ignore", "ignore", "ignore", "pipe", "pipe"];
  return spawn(process.env.CHROME_PATH ?? "chromium", flags, { stdio, timeout: 5 * patience });
}

// Gives a function that sends one command of the DevTools protocol, and waits for its result.
function connect(browser) {
  const waiting = new Map();
  let unread = "", lastId = 0;
  browser.stdio[4].setEncoding("utf8").on("data", (chunk) => {
    const messages = (unread + chunk).split("\0");
    unread = messages.pop();
    for (const reply of messages.map((text) => JSON.parse(text))) waiting.get(reply.id)?.(reply);
  });

  const ended = once(browser, "exit").then(() => ({ error: { message: "Chromium has ended" } }));
  return async (method, params, sessionId) => {
    const reply = new Promise((resolve) => waiting.set(++lastId, resolve));
    browser.stdio[3].write(JSON.stringify({ id: lastId, method, params, sessionId }) + "\0");
    const { result, error } = await Promise.race([reply, ended]);
    if (error) throw new Error(`${method}: ${error.message}`);
    return result;
  };
}

// `prepare` runs in the tab before the page's own scripts do.
async function openTab(sendToBrowser, url, prepare = () => {}, ...prepareWith) {
  const { targetId } = await sendToBrowser("Target.createTarget", { url: "about:blank" });
  const { sessionId } = await sendToBrowser("Target.attachToTarget", { targetId, flatten: true });
  const send = (method, params) => sendToBrowser(method, params, sessionId);
  const call = (code, args) => `(${code})(...${JSON.stringify(args)})`;

  const tab = {
    send,

    async run(code, ...args) {
      const options = { expression: call(code, args), awaitPromise: true, returnByValue: true };
      const { result, exceptionDetails } = await send("Runtime.evaluate", options);
      if (exceptionDetails) throw new Error(result.description);
      return result.value;
    },

    async until(condition, ...args) {
      const deadline = Date.now() + patience;
      while (!(await tab.run(condition, ...args))) {
        if (Date.now() > deadline) throw new Error(`never came true: ${call(condition, args)}`);
        await sleep(30);
      }
    },

    texts: (selector) =>
      tab.run((it) => [...document.querySelectorAll(it)].map((each) => each.textContent), selector),

    middleOf: (selector) =>
      tab.run((it) => {
        const box = document.querySelector(it).getBoundingClientRect();
        return { x: box.x + box.width / 2, y: box.y + box.height / 2 };
      }, selector),

    mouse: (type, at) =>
      send("Input.dispatchMouseEvent", { type, ...at, button: "left", clickCount: 1 }),
    async click(selector) {
      const at = await tab.middleOf(selector);
      for (const type of ["mousePressed", "mouseReleased"]) await tab.mouse(type, at);
    },

    space: (type) => send("Input.dispatchKeyEvent", { type, key: " ", code: "Space" }),
    close: () => sendToBrowser("Target.closeTarget", { targetId }),
  };

  await send("Page.enable");
  await send("Emulation.setFocusEmulationEnabled", { enabled: true });
  await send("Page.addScriptToEvaluateOnNewDocument", { source: call(prepare, prepareWith) });
  await send("Page.navigate", { url });
  await tab.until(() => document.querySelector("#chart") !== null);
  return tab;
}

// Calls `steps` with a function that opens one of the site's addresses, and cleans up afterward.
// It's also given the host, whose `answer` runs at each request. That can wait, and can return
// "drop" or "refuse".
export async function withSite(steps) {
  const host = { answer() {} };
  const server = await serve(process.env.SITE, host);
  const origin = `http://127.0.0.1:${server.address().port}`;
  const profile = await mkdtemp(join(tmpdir(), "lips-"));
  const browser = launch(profile);
  const exited = once(browser, "exit");
  const send = connect(browser);
  try {
    await steps((address, ...rest) => openTab(send, origin + address, ...rest), host);
  } finally {
    browser.kill();
    await exited;
    server.close();
    await rm(profile, { recursive: true, force: true, maxRetries: 10 });
  }
}
