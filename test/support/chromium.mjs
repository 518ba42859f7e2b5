// Opens the built site in Chromium, for what a page test has no step for.
import { spawn } from "node:child_process";
import { mkdtempSync, readFileSync, rmSync } from "node:fs";
import { createServer } from "node:http";
import { tmpdir } from "node:os";
import { join } from "node:path";

async function serve(folder) {
  const server = createServer((request, response) => {
    const name = request.url === "/" ? "/index.html" : request.url;
    try {
      const body = readFileSync(join(folder, name));
      response.setHeader("content-type", name.endsWith(".js") ? "text/javascript" : "text/html");
      response.end(body);
    } catch {
      response.writeHead(404).end();
    }
  });
  await new Promise(done => server.listen(0, "127.0.0.1", done));
  return server;
}

// Gives a function that sends a DevTools command down Chromium's pipe, and waits for its result.
function connect(chromium) {
  const waiting = new Map();
  let lastId = 0, unread = "";
  chromium.stdio[4].setEncoding("utf8").on("data", text => {
    const messages = (unread + text).split("\0");
    unread = messages.pop();
    for (const reply of messages.map(message => JSON.parse(message))) waiting.get(reply.id)?.(reply);
  });

  return (method, params = {}, sessionId) => new Promise((done, fail) => {
    waiting.set(++lastId, reply => reply.error ? fail(Error(reply.error.message)) : done(reply.result));
    chromium.stdio[3].write(JSON.stringify({ id: lastId, method, params, sessionId }) + "\0");
  });
}

// Calls `steps` with a tab, and then ends the browser and the server.
export async function withTab(flags, steps) {
  const server = await serve(process.env.SITE);
  const profile = mkdtempSync(join(tmpdir(), "chromium-"));
  const chromium = spawn(
    process.env.CHROME ?? process.env.CHROME_PATH ?? "chromium",
    ["--headless", "--no-sandbox", "--remote-debugging-pipe", `--user-data-dir=${profile}`, ...flags],
    { stdio: ["ignore", "ignore", "ignore", "pipe", "pipe"], timeout: 10 * 60_000 },
  );
  const ended = new Promise(done => chromium.on("exit", done));
  const browser = connect(chromium);
  const run = async () => {
    const { targetId } = await browser("Target.createTarget", { url: "about:blank" });
    const { sessionId } = await browser("Target.attachToTarget", { targetId, flatten: true });
    const send = (method, params) => browser(method, params, sessionId);
    await send("Page.enable");
    await steps(tabFor(send, `http://127.0.0.1:${server.address().port}/`));
  };

  try {
    await Promise.race([run(), ended.then(() => Promise.reject(Error("Chromium has ended")))]);
  } finally {
    browser("Browser.close");
    await ended;
    server.close();
    rmSync(profile, { recursive: true, force: true, maxRetries: 10 });
  }
}

function tabFor(send, url) {
  const buttonBits = { left: 1, right: 2 };
  let buttons = 0;
  const tab = {
    // Runs a function in the page.
    async call(code, ...values) {
      const expression = `(${code})(...${JSON.stringify(values)})`;
      const reply = await send("Runtime.evaluate", { expression, awaitPromise: true, returnByValue: true });
      if (reply.exceptionDetails) throw Error(reply.exceptionDetails.exception.description);
      return reply.result.value;
    },

    beforeEachLoad: code => send("Page.addScriptToEvaluateOnNewDocument", { source: `(${code})()` }),

    async load() {
      await send("Page.navigate", { url });
      await tab.call(async () => {
        while (!document.querySelector("canvas")) {
          if (performance.now() > 60_000) throw Error("the page has no canvas");
          await new Promise(done => setTimeout(done, 20));
        }
      });
    },

    resize: (width, height) =>
      send("Emulation.setDeviceMetricsOverride", { width, height, deviceScaleFactor: 1, mobile: false }),

    pointAt: (x, y) => send("Input.dispatchMouseEvent", { type: "mouseMoved", x, y }),

    // The button is "left" or "right".
    buttonDown(button, x, y) {
      buttons |= buttonBits[button];
      return send("Input.dispatchMouseEvent", { type: "mousePressed", x, y, button, buttons, clickCount: 1 });
    },

    buttonUp(button, x, y) {
      buttons &= ~buttonBits[button];
      return send("Input.dispatchMouseEvent", { type: "mouseReleased", x, y, button, buttons, clickCount: 1 });
    },

    async clickAt(x, y) {
      await tab.buttonDown("left", x, y);
      await tab.buttonUp("left", x, y);
    },

    async click(label) {
      await tab.clickAt(...await tab.call(label => {
        const button = [...document.querySelectorAll("button")]
          .find(button => (button.ariaLabel ?? button.textContent) === label);
        const { x, y, width, height } = button.getBoundingClientRect();
        return [x + width / 2, y + height / 2];
      }, label));
    },

    texts: selector =>
      tab.call(selector => [...document.querySelectorAll(selector)].map(it => it.textContent), selector),
  };

  return tab;
}
