// Drives the built site in Chromium. A page test can't read an element's computed style.
import { spawn, spawnSync } from "node:child_process";
import { once } from "node:events";
import { mkdtemp, readFile, rm } from "node:fs/promises";
import { createServer } from "node:http";
import { tmpdir } from "node:os";
import { extname, join } from "node:path";
import { setTimeout as sleep } from "node:timers/promises";

const patience = 60_000;

const contentTypes = {
  ".css": "text/css",
  ".html": "text/html",
  ".js": "text/javascript",
  ".svg": "image/svg+xml",
  ".wasm": "application/wasm",
};

async function serveSite() {
  const server = createServer(async (request, response) => {
    const { pathname } = new URL(request.url, "http://localhost");
    const file = join(process.env.SITE, pathname === "/" ? "index.html" : pathname);
    const body = await readFile(file).catch(() => null);
    response.writeHead(body ? 200 : 404, { "content-type": contentTypes[extname(file)] ?? "" });
    response.end(body);
  });
  await once(server.listen(0, "127.0.0.1"), "listening");
  return server;
}

// It's only ever shown this site, and its sandbox can't start in a container.
function startChromium(profile) {
  const { CHROME, CHROME_PATH } = process.env;
  const program = [CHROME, CHROME_PATH, "chromium", "chromium-browser", "google-chrome"]
    .find(name => name && spawnSync(name, ["--version"]).status === 0);
  if (!program) throw Error("Chromium wasn't found. Put it on PATH, or set CHROME_PATH.");
  const flags = ["--headless", "--no-sandbox", "--remote-debugging-pipe"];
  return spawn(program, [...flags, `--user-data-dir=${profile}`], {
    stdio: ["ignore", "ignore", "ignore", "pipe", "pipe"],
  });
}

// Returns a function that sends one DevTools command, and waits for its result.
function connect(chromium) {
  const waiting = new Map();
  let unread = "";
  let lastId = 0;
  chromium.stdio[4].setEncoding("utf8").on("data", chunk => {
    const messages = (unread + chunk).split("\0");
    unread = messages.pop();
    for (const reply of messages.map(text => JSON.parse(text))) waiting.get(reply.id)?.(reply);
  });
  return (method, params, sessionId) => new Promise((resolve, reject) => {
    const id = ++lastId;
    waiting.set(id, ({ result, error }) => error ? reject(Error(error.message)) : resolve(result));
    setTimeout(() => reject(Error(`${method} got no answer`)), patience).unref();
    chromium.stdio[3].write(`${JSON.stringify({ id, method, params, sessionId })}\0`);
  });
}

// The functions that `Page.run` lets its code call. They run in the page.
function inPage() {
  const nameOf = element => element.ariaLabel ?? element.textContent.trim();

  const controls = () => [
    ...(document.querySelector("dialog:modal") ?? document)
      .querySelectorAll("button, input, select, [role=button], [role=menuitem], [role=tab]"),
  ].filter(element => element.checkVisibility());

  const control = name => controls().find(element => nameOf(element) === name);

  function finishTransitions() {
    for (const animation of document.getAnimations()) {
      if (animation.effect.getComputedTiming().endTime < Infinity) animation.finish();
    }
  }

  function lookOf(element) {
    finishTransitions();
    return {
      isDisabled: element.matches(":disabled"),
      opacity: getComputedStyle(element).opacity,
      hasSpinner: getComputedStyle(element, "::before").animationName !== "none",
    };
  }

  return { nameOf, controls, control, finishTransitions, lookOf };
}

class Page {
  constructor(send) { this.send = send; }

  async run(code, argument) {
    const { result, exceptionDetails } = await this.send("Runtime.evaluate", {
      expression: `(${code})((${inPage})(), ${JSON.stringify(argument)})`,
      awaitPromise: true,
      returnByValue: true,
    });
    if (exceptionDetails) throw Error(exceptionDetails.exception.description);
    return result.value;
  }

  async until(what, code, argument) {
    for (const end = Date.now() + patience; Date.now() < end; await sleep(20)) {
      const found = await this.run(code, argument);
      if (found) return found;
    }
    throw Error(`Gave up waiting for ${what}`);
  }

  finishSearch() {
    return this.until("the search", () => !document.body.innerText.includes("Packing…"));
  }

  // Waits until a press there would land on the control.
  middleOf(name) {
    return this.until(name, ({ control, finishTransitions }, name) => {
      const element = control(name);
      if (!element || element.disabled) return null;

      // The findings move about as the costs come in.
      if (element.closest(".findings") && document.querySelector(".still-searching")) return null;
      element.scrollIntoView({ block: "center" });
      finishTransitions();
      const box = element.getBoundingClientRect();
      const [x, y] = [box.x + box.width / 2, box.y + box.height / 2];
      return element.contains(document.elementFromPoint(x, y)) && { x, y };
    }, name);
  }

  async click(name, times = 1) {
    // The page would take a quick press near the last one for the rest of a double click.
    let at = await this.middleOf(name);
    if (this.lastClick && Math.hypot(at.x - this.lastClick.x, at.y - this.lastClick.y) < 50) {
      await sleep(600);
      at = await this.middleOf(name);
    }

    this.lastClick = at;
    for (let clickCount = 1; clickCount <= times; clickCount++) {
      for (const type of ["mousePressed", "mouseReleased"]) {
        await this.send("Input.dispatchMouseEvent", { type, ...at, button: "left", clickCount });
      }
    }
    await this.finishSearch();
  }

  async tap(name) {
    const at = await this.middleOf(name);
    await this.send("Input.dispatchTouchEvent", { type: "touchStart", touchPoints: [at] });
    await this.send("Input.dispatchTouchEvent", { type: "touchEnd", touchPoints: [] });
    await this.finishSearch();
  }

  async pressEnterOn(name) {
    await this.run(({ control }, name) => control(name).focus(), name);
    const key = { key: "Enter", code: "Enter", windowsVirtualKeyCode: 13 };
    await this.send("Input.dispatchKeyEvent", { type: "keyDown", text: "\r", ...key });
    await this.send("Input.dispatchKeyEvent", { type: "keyUp", ...key });
    await this.finishSearch();
  }

  async type(name, text) {
    await this.click(name);
    await this.run(() => document.activeElement.select());
    await this.send("Input.insertText", { text });
  }

  lookOf(name) { return this.run(({ control, lookOf }, name) => lookOf(control(name)), name); }

  // Clicks a button, and gives its look as soon as it's busy, since that may not last long.
  async lookWhenBusy(name) {
    const look = this.run(({ control, lookOf }, name) => new Promise(resolve => {
      const button = control(name);
      new MutationObserver(() => button.ariaBusy === "true" && resolve(lookOf(button)))
        .observe(button, { attributes: true });
    }), name);
    await this.click(name);
    return look;
  }
}

// Gives `steps` the page as it first opens, in a browser of its own.
export async function onNewPage(steps, { isPhone = false } = {}) {
  const profile = await mkdtemp(join(tmpdir(), "tip-"));
  const chromium = startChromium(profile);
  const exit = once(chromium, "exit");
  const server = await serveSite();
  const send = connect(chromium);
  try {
    await send("Browser.setDownloadBehavior", { behavior: "deny" });
    const { targetId } = await send("Target.createTarget", { url: "about:blank" });
    const { sessionId } = await send("Target.attachToTarget", { targetId, flatten: true });
    const page = new Page((method, params) => send(method, params, sessionId));
    await page.send("Emulation.setDeviceMetricsOverride", {
      width: isPhone ? 390 : 1440,
      height: 850,
      deviceScaleFactor: 1,
      mobile: isPhone,
    });
    await page.send("Emulation.setTouchEmulationEnabled", { enabled: isPhone });
    await page.send("Page.navigate", { url: `http://127.0.0.1:${server.address().port}/` });
    await page.until("the first tip", () => document.body?.innerText.includes("Ø 6.65 mm"));
    await steps(page);
  } finally {
    chromium.kill();
    await exit;
    server.close();
    await rm(profile, { recursive: true, maxRetries: 10 });
  }
}
