// Drives the built site in Chromium, for what Stet's page tests can't do, such as reading the pixels
// of an SVG, or changing the browser's font size.
import { spawn } from "node:child_process";
import { once } from "node:events";
import { mkdtemp, readFile, rm } from "node:fs/promises";
import { createServer } from "node:http";
import { tmpdir } from "node:os";
import { extname, join } from "node:path";

const types = { ".html": "text/html", ".js": "text/javascript", ".svg": "image/svg+xml" };

async function serve(site) {
  const server = createServer(async (request, response) => {
    const file = request.url === "/" ? "index.html" : request.url;
    const body = await readFile(join(site, file)).catch(() => null);
    response.writeHead(body ? 200 : 404, { "content-type": types[extname(file)] ?? "text/plain" });
    response.end(body);
  });

  await once(server.listen(0, "127.0.0.1"), "listening");
  return server;
}

// One tab, by the DevTools protocol. It asks for less motion, so each move is made at once.
class Tab {
  #browser; #address; #sessionId;
  #waiting = new Map();
  #lastId = 0;

  constructor(browser, address) {
    this.#browser = browser;
    this.#address = address;
    let unread = "";
    browser.stdio[4].setEncoding("utf8").on("data", (chunk) => {
      const texts = (unread + chunk).split("\0");
      unread = texts.pop();
      for (const message of texts.map((text) => JSON.parse(text))) {
        this.#waiting.get(message.id ?? message.method)?.(message);
      }
    });
  }

  #hear(key) { return new Promise((resolve) => this.#waiting.set(key, resolve)); }

  async send(method, params = {}) {
    const id = ++this.#lastId;
    this.#browser.stdio[3].write(JSON.stringify({ id, method, params, sessionId: this.#sessionId }) + "\0");
    const { result, error } = await this.#hear(id);
    if (error) throw new Error(`${method}: ${error.message}`);
    return result;
  }

  async start() {
    const { targetId } = await this.send("Target.createTarget", { url: "about:blank" });
    this.#sessionId = (await this.send("Target.attachToTarget", { targetId, flatten: true })).sessionId;
    await this.send("Page.enable");
    await this.send("Emulation.setEmulatedMedia", {
      features: [{ name: "prefers-reduced-motion", value: "reduce" }],
    });

    await this.#visit();
  }

  async #visit() {
    const loaded = this.#hear("Page.loadEventFired");
    await this.send("Page.navigate", { url: this.#address });
    await loaded;
    while (!(await this.run(() => document.querySelector(".stage") !== null))) await this.drawn();
  }

  // Calls a function in the page. It can use only its arguments, and they have to be plain data.
  async run(work, ...values) {
    const { result, exceptionDetails } = await this.send("Runtime.evaluate", {
      expression: `(${work})(...${JSON.stringify(values)})`,
      awaitPromise: true,
      returnByValue: true,
    });

    if (exceptionDetails) throw new Error(exceptionDetails.exception.description);
    return result.value;
  }

  drawn() { return this.run(() => new Promise((done) => requestAnimationFrame(() => setTimeout(done)))); }

  texts(selector) {
    return this.run((all) => [...document.querySelectorAll(all)].map((one) => one.textContent.trim()), selector);
  }

  async open(outing, number) {
    await this.run((game) => localStorage.setItem("game", JSON.stringify(game)), { outing, number, moves: [] });
    await this.#visit();
  }

  // Presses buttons by their labels. A lane's card goes by its direction.
  async click(...labels) {
    for (const label of labels) {
      await this.run((wanted) => {
        const labelOf = (button) => button.ariaLabel ?? (button.querySelector(".direction") ?? button).textContent;
        [...document.querySelectorAll("button")].find((button) => labelOf(button).trim() === wanted).click();
      }, label);

      await this.drawn();
    }
  }

  // Goes up and down every lane, and ends where it began. It calls `atPlace` once at each place.
  async tour(atPlace = () => {}, seen = new Set()) {
    const [here] = await this.texts(".where");
    seen.add(here);
    await atPlace(here);
    for (const direction of await this.texts(".lane .direction")) {
      if (seen.has(`${here} ${direction}`)) continue;
      await this.click(direction);
      const [there, back] = await this.texts(".where, .lane:has(.came) .direction");
      seen.add(`${there} ${back}`);
      if (!seen.has(there)) await this.tour(atPlace, seen);
      await this.click(back);
    }
  }

  async resize(width, height) {
    await this.send("Emulation.setDeviceMetricsOverride", { width, height, deviceScaleFactor: 1, mobile: false });
    await this.drawn();
  }

  async setTouchScreen(enabled) { await this.send("Emulation.setTouchEmulationEnabled", { enabled }); }

  // This is the browser's own setting, so media queries see it too.
  async setFontSize(pixels) {
    await this.send("Page.setFontSizes", { fontSizes: { standard: pixels } });
    await this.drawn();
    const taken = await this.run(() => getComputedStyle(document.documentElement).fontSize);
    if (taken !== `${pixels}px`) throw new Error(`the font size is ${taken}, and not ${pixels}px`);
  }
}

// Runs `check` with a tab on the site, and fails the script if it returns any faults.
export async function findFaults(check) {
  const server = await serve(process.env.SITE);
  const profile = await mkdtemp(join(tmpdir(), "signposts-"));
  const browser = spawn(
    process.env.CHROME_PATH || process.env.CHROME || "chromium",
    ["--headless", "--no-sandbox", "--remote-debugging-pipe", `--user-data-dir=${profile}`],
    { stdio: ["ignore", "ignore", "ignore", "pipe", "pipe"], timeout: 600_000 },
  );

  const closed = once(browser, "close").then(() => ["Chromium stopped before the check was over"]);
  try {
    const tab = new Tab(browser, `http://127.0.0.1:${server.address().port}/`);
    const faults = await Promise.race([tab.start().then(() => check(tab)), closed]);
    console.log([...faults.slice(0, 40), `${faults.length} faults`].join("\n"));
    process.exitCode = faults.length === 0 ? 0 : 1;
  } finally {
    browser.kill();
    await closed;
    server.close();
    await rm(profile, { recursive: true, force: true, maxRetries: 10 });
  }
}
