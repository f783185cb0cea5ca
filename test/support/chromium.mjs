// Drives the built site in Chromium by the DevTools protocol, for what a page test can't do.
import { spawn } from "node:child_process";
import { once } from "node:events";
import { mkdtempSync, readFileSync, rmSync } from "node:fs";
import { createServer } from "node:http";
import { tmpdir } from "node:os";
import { join } from "node:path";
import { setTimeout as sleep } from "node:timers/promises";

export { sleep };

// Whether the condition holds within this many seconds.
export async function becomesTrue(seconds, condition) {
  const deadline = Date.now() + seconds * 1000;
  while (!(await condition())) {
    if (Date.now() > deadline) return false;
    await sleep(100);
  }
  return true;
}

// Serves $SITE, and gives `steps` a function that opens it in a tab with nothing saved.
export async function withChromium(steps) {
  const server = createServer(serveSite).listen(0, "127.0.0.1").unref();
  await once(server, "listening");
  const profile = mkdtempSync(join(tmpdir(), "hedge-"));
  const chromium = spawn(
    process.env.CHROME_PATH ?? process.env.CHROME ?? "chromium",
    ["--headless", "--no-sandbox", "--remote-debugging-pipe", `--user-data-dir=${profile}`],
    { stdio: ["ignore", "ignore", "ignore", "pipe", "pipe"], timeout: 300_000 },
  );
  const [send, closed] = [connect(chromium), once(chromium, "close")];
  try {
    await steps((screen) => Tab.open(send, `http://127.0.0.1:${server.address().port}/`, screen));
  } finally {
    send("Browser.close"); // If it were killed, its helpers would go on writing to the profile.
    await closed;
    server.close();
    rmSync(profile, { recursive: true, force: true, maxRetries: 5 });
  }
}

function serveSite(request, response) {
  const name = request.url === "/" ? "index.html" : request.url;
  try {
    const body = readFileSync(join(process.env.SITE, name));
    response.setHeader("content-type", name.endsWith(".js") ? "text/javascript" : "text/html");
    response.end(body);
  } catch {
    response.writeHead(404).end();
  }
}

// Each message is JSON, and ends with a zero byte.
function connect(chromium) {
  const waiting = new Map();
  let [lastId, unread] = [0, ""];
  chromium.stdio[4].setEncoding("utf8").on("data", (text) => {
    const messages = (unread + text).split("\0");
    unread = messages.pop();
    for (const message of messages.map((json) => JSON.parse(json))) waiting.get(message.id)?.(message);
  });
  return (method, params = {}, sessionId) =>
    new Promise((resolve, reject) => {
      const id = ++lastId;
      waiting.set(id, ({ result, error }) => (error ? reject(Error(error.message)) : resolve(result)));
      chromium.stdio[3].write(`${JSON.stringify({ id, method, params, sessionId })}\0`);
    });
}

const button = (label) => `[...document.querySelectorAll("button")]
  .find((button) => (button.ariaLabel ?? button.textContent) === ${JSON.stringify(label)})`;

class Tab {
  static async open(send, url, { width, height, isPhone = false }) {
    const { browserContextId } = await send("Target.createBrowserContext");
    const { targetId } = await send("Target.createTarget", { url: "about:blank", browserContextId });
    const { sessionId } = await send("Target.attachToTarget", { targetId, flatten: true });
    const tab = new Tab();
    tab.sendToBrowser = send;
    tab.send = (method, params) => send(method, params, sessionId);
    tab.close = () => send("Target.disposeBrowserContext", { browserContextId });
    const metrics = { width, height, deviceScaleFactor: 1, mobile: isPhone };
    await tab.send("Emulation.setDeviceMetricsOverride", metrics);
    await tab.send("Emulation.setTouchEmulationEnabled", { enabled: isPhone, maxTouchPoints: 5 });
    await tab.send("Page.navigate", { url });
    if (!(await becomesTrue(30, () => tab.read(`!!${button("Hint")}`)))) throw Error("no page");
    return tab;
  }

  async read(expression) {
    const options = { expression, returnByValue: true, awaitPromise: true };
    const { result, exceptionDetails } = await this.send("Runtime.evaluate", options);
    if (exceptionDetails) throw Error(result.description);
    return result.value;
  }

  // The pause keeps the next press from counting as the second half of a double one.
  async click(label) {
    await this.read(`${button(label)}.click()`);
    await sleep(600);
  }

  async clickQuickly(label, times) {
    for (let count = 0; count < times; count++) await this.read(`${button(label)}.click()`);
  }

  isDisabled(label) {
    return this.read(`${button(label)}.disabled`);
  }

  // A field's saved marks, in one row.
  async marks(title) {
    const diary = JSON.parse(await this.read(`localStorage.getItem("diary")`));
    const marks = diary?.works[title]?.marks ?? [];
    return marks.map((mark) => ({ sown: "#", bare: "x", blank: "." })[mark]).join("");
  }
}
