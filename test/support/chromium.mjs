// Drives the built site in Chromium, for the browser's settings that a Stet test can't change.
import { spawn } from "node:child_process";
import { once } from "node:events";
import { mkdtemp, readFile, rm } from "node:fs/promises";
import { createServer } from "node:http";
import { tmpdir } from "node:os";
import { extname, join } from "node:path";

const types = { ".html": "text/html", ".js": "text/javascript", ".svg": "image/svg+xml" };

async function serve(request, response) {
  const path = new URL(request.url, "http://site").pathname.replace(/\/$/, "/index.html");
  const body = await readFile(join(process.env.SITE, path)).catch(() => null);
  response.writeHead(body ? 200 : 404, { "content-type": types[extname(path)] ?? "text/plain" });
  response.end(body);
}

// Gives a function that sends one of DevTools' commands, and waits for its answer.
function connect(browser) {
  const waiting = new Map();
  let unread = "", count = 0;
  browser.stdio[4].setEncoding("utf8").on("data", (chunk) => {
    const messages = (unread + chunk).split("\0");
    unread = messages.pop();
    for (const { id, result, error } of messages.map((message) => JSON.parse(message))) {
      if (error) waiting.get(id).reject(new Error(error.message));
      else waiting.get(id)?.resolve(result);
      waiting.delete(id);
    }
  });
  return (method, params = {}, sessionId) => new Promise((resolve, reject) => {
    waiting.set(++count, { resolve, reject });
    browser.stdio[3].write(JSON.stringify({ id: count, method, params, sessionId }) + "\0");
  });
}

// This runs in the page before its own script. Time then passes only in `pass`, at ten frames a
// second, so a slow machine plays the same game.
function stopTheClock() {
  const timers = new Map(), realTimeout = setTimeout;
  let now = 0, count = 0;
  performance.now = () => now;
  window.setTimeout = (run, delay = 0) => {
    if (delay <= 0) return realTimeout(run);
    timers.set(--count, { at: now + delay, run });
    return count;
  };
  window.requestAnimationFrame = (run) => setTimeout(() => run(now), 100 - (now % 100));
  window.clearTimeout = window.cancelAnimationFrame = (id) => timers.delete(id);
  window.pass = async (time) => {
    for (const end = now + time; now < end;) {
      now += 100;
      for (const [id, { at, run }] of [...timers]) if (at <= now && timers.delete(id)) run();
      await new Promise((resolve) => realTimeout(resolve));
    }
  };
}

class Tab {
  constructor(send) { this.send = send; }

  // Calls a function in the page.
  async run(code, ...values) {
    const { result, exceptionDetails } = await this.send("Runtime.evaluate", {
      expression: `(${code})(...${JSON.stringify(values)})`, awaitPromise: true, returnByValue: true,
    });
    if (exceptionDetails) throw new Error(exceptionDetails.exception.description);
    return result.value;
  }

  async visit(address) {
    await this.send("Page.navigate", { url: address });
    while (!await this.run(() => !!document.querySelector(".throne"))) {
      await new Promise((resolve) => setTimeout(resolve, 20));
    }
  }

  wait(milliseconds) { return this.run((time) => pass(time), milliseconds); }

  click(label) {
    return this.run((label) => [...document.querySelectorAll("button")]
      .findLast((button) => (button.ariaLabel ?? button.textContent).startsWith(label)).click(), label);
  }

  resize(width, height) {
    return this.send("Emulation.setDeviceMetricsOverride", { width, height, deviceScaleFactor: 1, mobile: false });
  }

  setTextSize(pixels) { return this.send("Page.setFontSizes", { fontSizes: { standard: pixels } }); }

  setMedia(features) {
    return this.send("Emulation.setEmulatedMedia", {
      features: Object.entries({ "prefers-reduced-motion": "reduce", ...features })
        .map(([name, value]) => ({ name, value })),
    });
  }
}

// Calls `steps` with a function that opens the page in a new tab.
export async function withChromium(steps) {
  const server = createServer(serve).listen(0, "127.0.0.1");
  await once(server, "listening");
  const profile = await mkdtemp(join(tmpdir(), "chromium-"));
  const browser = spawn(process.env.CHROME_PATH ?? "chromium", [
    "--headless", "--remote-debugging-pipe", "--hide-scrollbars", "--mute-audio", `--user-data-dir=${profile}`,
    ...(process.getuid() === 0 ? ["--no-sandbox"] : []), // Root can't have Chromium's sandbox.
  ], { stdio: ["ignore", "ignore", "ignore", "pipe", "pipe"] });
  const exited = once(browser, "exit"), send = connect(browser);
  try {
    await steps(async () => {
      const { targetId } = await send("Target.createTarget", { url: "about:blank", newWindow: true });
      const { sessionId } = await send("Target.attachToTarget", { targetId, flatten: true });
      const tab = new Tab((method, params) => send(method, params, sessionId));
      await tab.send("Page.enable");
      await tab.send("Page.addScriptToEvaluateOnNewDocument", { source: `(${stopTheClock})()` });
      await tab.setMedia({});
      await tab.visit(`http://127.0.0.1:${server.address().port}/`);
      return tab;
    });
  } finally {
    send("Browser.close");
    await exited;
    server.close();
    await rm(profile, { recursive: true, force: true, maxRetries: 5 });
  }
}
