// Drives the built site in Chromium, for what a page test can't do: read colors, or deliver a tap late.
import { spawn } from "node:child_process";
import { once } from "node:events";
import { mkdtempSync, readFileSync, existsSync } from "node:fs";
import { rm } from "node:fs/promises";
import { createServer } from "node:http";
import { tmpdir } from "node:os";
import { join } from "node:path";
import { setTimeout as sleep } from "node:timers/promises";

const { SITE, CHROME, CHROME_PATH, STET_NO_BROWSER_SANDBOX } = process.env;
const sandboxFlags = STET_NO_BROWSER_SANDBOX === "1" ? ["--no-sandbox"] : [];
const desktop = {
  "Emulation.setDeviceMetricsOverride":
    { width: 1400, height: 900, deviceScaleFactor: 1, mobile: false },
};

// Calls `check` with a function that opens the page on a first visit.
export async function withChromium(check) {
  const server = createServer(serveFile).listen(0, "127.0.0.1");
  await once(server, "listening");
  const url = `http://127.0.0.1:${server.address().port}/`;
  const profile = mkdtempSync(join(tmpdir(), "profile-"));
  const chromium = spawn(
    CHROME_PATH ?? CHROME ?? "chromium",
    ["--headless", "--remote-debugging-pipe", `--user-data-dir=${profile}`, ...sandboxFlags],
    { stdio: ["ignore", "ignore", "ignore", "pipe", "pipe"], timeout: 300_000 },
  );
  const [send, exited] = [connect(chromium), once(chromium, "exit")];
  try {
    const ended = exited.then(() => Promise.reject(Error("Chromium ended early")));
    await Promise.race([check(prepare => openTab(send, url, prepare)), ended]);
  } finally {
    chromium.kill();
    await exited;
    server.close();
    // Chromium's helpers can still be writing here. Unlike rmSync, each retry lists the folder again.
    await rm(profile, { recursive: true, force: true, maxRetries: 10 });
  }
}

function serveFile(request, response) {
  const path = join(SITE, request.url === "/" ? "index.html" : request.url);
  if (!existsSync(path)) return response.writeHead(404).end();
  response.setHeader("content-type", path.endsWith(".js") ? "text/javascript" : "text/html");
  response.end(readFileSync(path));
}

// The DevTools protocol is JSON messages, each ended by a zero byte.
function connect(chromium) {
  const waiting = [];
  let unread = "";
  chromium.stdio[4].setEncoding("utf8").on("data", text => {
    const messages = (unread + text).split("\0");
    unread = messages.pop();
    for (const message of messages.map(it => JSON.parse(it))) waiting[message.id]?.(message);
  });

  return (method, params, sessionId) => new Promise((resolve, reject) => {
    const id = waiting.length + 1;
    waiting[id] = ({ error, result }) => error ? reject(Error(error.message)) : resolve(result);
    chromium.stdio[3].write(JSON.stringify({ id, method, params, sessionId }) + "\0");
  });
}

// `prepare` holds DevTools commands to send before the page loads.
async function openTab(sendToBrowser, url, prepare) {
  const { browserContextId } = await sendToBrowser("Target.createBrowserContext");
  const { targetId } =
    await sendToBrowser("Target.createTarget", { url: "about:blank", browserContextId });
  const { sessionId } = await sendToBrowser("Target.attachToTarget", { targetId, flatten: true });
  const send = (method, params) => sendToBrowser(method, params, sessionId);

  // Runs a function in the page, once what's moving there has come to rest.
  async function run(code, ...args) {
    const { result, exceptionDetails } = await send("Runtime.evaluate", {
      expression: `(${settle})().then(() => (${code})(...${JSON.stringify(args)}))`,
      awaitPromise: true,
      returnByValue: true,
    });
    if (exceptionDetails) throw Error(exceptionDetails.exception.description);
    return result.value;
  }

  const middleOf = label => run(findMiddle, label);

  async function click(label) {
    const press = { ...await middleOf(label), button: "left", clickCount: 1 };
    for (const type of ["mousePressed", "mouseReleased"]) {
      await send("Input.dispatchMouseEvent", { type, ...press });
    }
  }

  await send("Page.enable");
  for (const [method, params] of Object.entries({ ...desktop, ...prepare })) {
    await send(method, params);
  }

  await send("Page.navigate", { url });
  while (!await run(() => document.querySelector("#headline") !== null)) await sleep(50);
  return { send, run, middleOf, click };
}

// The rest run in the page.

async function settle() {
  for (let i = 0; i < 2; i++) await new Promise(requestAnimationFrame);
  await Promise.allSettled(document.getAnimations().map(animation => animation.finished));
}

function findMiddle(label) {
  const buttons = (document.querySelector("dialog") ?? document).querySelectorAll("button");
  const button = [...buttons].find(it => (it.ariaLabel ?? it.textContent) === label);
  button.scrollIntoView({ block: "nearest", behavior: "instant" });
  const { x, y, width, height } = button.getBoundingClientRect();
  return { x: x + width / 2, y: y + height / 2 };
}
