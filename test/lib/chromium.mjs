// Drives the built page through Chromium's DevTools, for the two things that a page test can't do:
// reset the GPU, and force a theme's colors. The browser keeps real time here.
import { spawn } from "node:child_process";
import { once } from "node:events";
import { existsSync, mkdtempSync, readdirSync, readFileSync, rmSync } from "node:fs";
import { createServer } from "node:http";
import { tmpdir } from "node:os";
import { extname, join } from "node:path";
import { setTimeout as sleep } from "node:timers/promises";

export { sleep };

// Serves the site, opens a tab of 1280 by 800 with nothing saved and no motion, and runs the steps.
export async function withTab(flags, steps) {
  const server = createServer(serve).listen(0, "127.0.0.1");
  await once(server, "listening");
  const profile = mkdtempSync(join(tmpdir(), "slice-of-stone-"));
  const browser = launch(profile, flags);
  const send = connect(browser);
  try {
    const { targetId } = await send("Target.createTarget", { url: "about:blank" });
    const { sessionId } = await send("Target.attachToTarget", { targetId, flatten: true });
    const tab = new Tab(send, sessionId, `http://127.0.0.1:${server.address().port}`, profile);
    await tab.send("Emulation.setDeviceMetricsOverride", { width: 1280, height: 800, deviceScaleFactor: 1, mobile: false });
    await tab.setMedia({});
    await steps(tab);
  } finally {
    send("Browser.close");
    await once(browser, "close");
    server.close();
    rmSync(profile, { recursive: true, force: true, maxRetries: 10 });
  }
}

function serve(request, response) {
  const { pathname } = new URL(request.url, "http://127.0.0.1");
  const file = join(process.env.SITE ?? "site/tmp/site", pathname === "/" ? "index.html" : pathname);
  const type = { ".html": "text/html", ".js": "text/javascript", ".css": "text/css" }[extname(file)];
  if (!type || !existsSync(file)) return response.writeHead(404).end();
  response.writeHead(200, { "content-type": type }).end(readFileSync(file));
}

// It's found, and sandboxed or not, by the same variables as for `stet test`.
function launch(profile, flags) {
  const program = process.env.CHROME ?? process.env.CHROME_PATH ?? "chromium";
  const sandbox = process.env.STET_NO_BROWSER_SANDBOX === "1" ? ["--no-sandbox"] : [];
  const usual = ["--headless", "--remote-debugging-pipe", `--user-data-dir=${profile}`];
  return spawn(program, [...usual, ...sandbox, ...flags], {
    stdio: ["ignore", "ignore", "ignore", "pipe", "pipe"],
    timeout: 300_000,
  });
}

// Each message on the pipes is JSON, and ends with a zero byte.
function connect(browser) {
  const waiting = new Map();
  let lastId = 0, unread = "";
  browser.stdio[4].setEncoding("utf8").on("data", text => {
    const messages = (unread + text).split("\0");
    unread = messages.pop();
    for (const message of messages.map(it => JSON.parse(it))) waiting.get(message.id)?.(message);
  });

  return (method, params = {}, sessionId) => new Promise((resolve, reject) => {
    waiting.set(++lastId, ({ result, error }) => error ? reject(new Error(`${method}: ${error.message}`)) : resolve(result));
    browser.stdio[3].write(`${JSON.stringify({ id: lastId, method, params, sessionId })}\0`);
  });
}

class Tab {
  constructor(sendToBrowser, sessionId, origin, profile) {
    this.sendToBrowser = sendToBrowser;
    this.send = (method, params) => sendToBrowser(method, params, sessionId);
    this.origin = origin;
    this.profile = profile;
  }

  setMedia(values) {
    const features = Object.entries({ "prefers-reduced-motion": "reduce", ...values });
    return this.send("Emulation.setEmulatedMedia", { features: features.map(([name, value]) => ({ name, value })) });
  }

  // Calls a function in the page. Its arguments and its result go as JSON.
  async run(code, ...values) {
    const expression = `(${code})(...${JSON.stringify(values)})`;
    const { result, exceptionDetails } = await this.send("Runtime.evaluate", { expression, awaitPromise: true, returnByValue: true });
    if (exceptionDetails) throw new Error(exceptionDetails.exception.description);
    return result.value;
  }

  // Waits until the page has been drawn, and its colors have finished changing.
  settle() {
    return this.run(async () => {
      await new Promise(done => requestAnimationFrame(() => requestAnimationFrame(done)));
      const fades = document.getAnimations().filter(it => it instanceof CSSTransition);
      await Promise.allSettled(fades.map(it => it.finished));
    });
  }

  async visit(address) {
    await this.send("Page.navigate", { url: this.origin + address });
    while (!await this.run(() => document.querySelector("#eyepiece")?.height > 150)) await sleep(50);
    await this.settle();
  }

  // Presses the button or the switch whose name or text begins with this.
  async click(name) {
    await this.run(name => {
      const controls = [...document.querySelectorAll("button, label, [role=tab]")];
      controls.find(it => (it.ariaLabel ?? it.textContent).startsWith(name)).click();
    }, name);
    await this.settle();
  }

  async fill(name, value) {
    await this.run((name, value) => {
      const field = document.querySelector(`input[aria-label="${name}"]`);
      field.value = value;
      field.dispatchEvent(new Event("input", { bubbles: true }));
    }, name, value);
    await this.settle();
  }

  async pointAt(x, y) {
    await this.send("Input.dispatchMouseEvent", { type: "mouseMoved", x, y });
    await this.settle();
  }

  // The colors on the screen within a box, commonest first, each as [red, green, blue]. They're taken
  // at three times the size, where a letter's strokes have the whole of their color.
  async colorsIn({ x, y, width, height }) {
    const { data } = await this.send("Page.captureScreenshot", { clip: { x, y, width, height, scale: 3 } });
    return this.run(async data => {
      const image = Object.assign(new Image(), { src: `data:image/png;base64,${data}` });
      await image.decode();
      const pen = new OffscreenCanvas(image.width, image.height).getContext("2d");
      pen.drawImage(image, 0, 0);
      const pixels = pen.getImageData(0, 0, image.width, image.height).data;
      const counts = new Map();
      for (let at = 0; at < pixels.length; at += 4) {
        const color = pixels.subarray(at, at + 3).join();
        counts.set(color, (counts.get(color) ?? 0) + 1);
      }

      return [...counts].sort((a, b) => b[1] - a[1]).map(([color]) => color.split(",").map(Number));
    }, data);
  }

  // Takes the steps, and returns the bytes of the file that they download.
  async download(steps) {
    const folder = mkdtempSync(join(this.profile, "download-"));
    await this.sendToBrowser("Browser.setDownloadBehavior", { behavior: "allow", downloadPath: folder });
    await steps();
    for (;;) {
      const name = readdirSync(folder).find(it => it.startsWith("slice-of-stone") && !it.endsWith(".crdownload"));
      if (name) return readFileSync(join(folder, name));
      await this.settle();
    }
  }
}
