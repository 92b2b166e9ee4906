// Drives a Chromium that has no network. Each request is noted, and answered by the test.
import { spawn, spawnSync } from "node:child_process";
import { existsSync, mkdtempSync, readFileSync } from "node:fs";
import { rm } from "node:fs/promises";
import { tmpdir } from "node:os";
import { extname, join } from "node:path";
import { setTimeout as sleep } from "node:timers/promises";

const names = [process.env.CHROME, process.env.CHROME_PATH, "chromium", "google-chrome"];
const types = { ".html": "text/html", ".js": "text/javascript", ".svg": "image/svg+xml" };

export const page = "https://pennypost.example/";

// Answers for the built page's own files.
export function built(url) {
  const file = join(process.env.SITE, url.slice(page.length) || "index.html");
  if (existsSync(file)) return [types[extname(file)], readFileSync(file)];
}

// `answer` takes an address, and gives a content type and a body, or nothing for a failure.
export async function withTab(answer, steps) {
  const program = names.find((name) => name && !spawnSync(name, ["--version"]).error);
  if (!program) throw new Error("Chromium isn't on the PATH, or named by CHROME_PATH");

  const profile = mkdtempSync(join(tmpdir(), "pennypost-"));
  const flags = ["--headless", "--no-sandbox", "--disable-gpu", "--disable-dev-shm-usage",
    "--remote-debugging-pipe", "--host-resolver-rules=MAP * ~NOTFOUND",
    `--user-data-dir=${profile}`];
  const browser = spawn(program, flags, {
    stdio: ["ignore", "ignore", "ignore", "pipe", "pipe"],
    timeout: 240_000,
  });
  const closed = new Promise((resolve) => browser.on("exit", resolve));

  // An answer may still be on its way when the browser is closed.
  for (const pipe of browser.stdio.slice(3)) pipe.on("error", () => {});

  const waiting = [], requests = [];
  let sessionId, unread = "";
  const send = (method, params = {}) => new Promise((resolve) => {
    const id = waiting.push(resolve) - 1;
    browser.stdio[3].write(JSON.stringify({ id, method, params, sessionId }) + "\0");
  });

  function reply({ requestId, request }) {
    requests.push(request);
    const [type, body] = answer(request.url) ?? [];
    if (!type) return send("Fetch.failRequest", { requestId, errorReason: "Failed" });
    return send("Fetch.fulfillRequest", {
      requestId,
      responseCode: 200,
      responseHeaders: [{ name: "content-type", value: type }],
      body: Buffer.from(body).toString("base64"),
    });
  }

  browser.stdio[4].setEncoding("utf8").on("data", (text) => {
    const messages = (unread + text).split("\0");
    unread = messages.pop();
    for (const message of messages.map((it) => JSON.parse(it))) {
      if (message.method === "Fetch.requestPaused") reply(message.params);
      waiting[message.id]?.(message.result);
    }
  });

  // Calls a function in the page.
  async function run(code, ...values) {
    const expression = `(${code})(...${JSON.stringify(values)})`;
    const options = { expression, returnByValue: true, awaitPromise: true };
    const { result, exceptionDetails } = await send("Runtime.evaluate", options) ?? {};
    if (exceptionDetails) throw new Error(exceptionDetails.exception.description);
    return result?.value;
  }

  async function until(code, ...values) {
    for (let tries = 0; tries < 600; tries++) {
      const value = await run(code, ...values);
      if (value) return value;
      await sleep(50);
    }
    throw new Error(`this never came true: ${code} ${values}`);
  }

  const click = (label) => until((label) => {
    const all = [...document.querySelectorAll("button, label, [role=menuitem]")];
    const control = all.find((it) => (it.ariaLabel ?? it.textContent.trim()) === label);
    control?.click();
    return control !== undefined;
  }, label);

  async function visit(url, width, height = 800) {
    const screen = { width, height, deviceScaleFactor: 1, mobile: false };
    await send("Emulation.setDeviceMetricsOverride", screen);
    await run(() => { window.isOld = true; });
    await send("Page.navigate", { url });
    await until(() => !window.isOld && document.readyState === "complete");
  }

  try {
    const { targetId } = await send("Target.createTarget", { url: "about:blank" });
    ({ sessionId } = await send("Target.attachToTarget", { targetId, flatten: true }));
    await send("Fetch.enable");
    await send("Emulation.setScrollbarsHidden", { hidden: true });
    await steps({ requests, run, until, click, visit });
  } finally {
    browser.kill();
    await closed;

    // Chromium's helpers may still be writing. Unlike rmSync, rm looks for new files at each try.
    await rm(profile, { recursive: true, force: true, maxRetries: 10 });
  }
}
