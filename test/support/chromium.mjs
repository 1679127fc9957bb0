// Serves the built site on the loopback address, and drives it in a real Chromium, in real time.
import { spawn } from "node:child_process";
import { once } from "node:events";
import { existsSync, mkdtempSync, readFileSync, rmSync } from "node:fs";
import { createServer } from "node:http";
import { tmpdir } from "node:os";
import { extname, join } from "node:path";
import { setTimeout as sleep } from "node:timers/promises";

const types = { ".html": "text/html", ".css": "text/css", ".js": "text/javascript" };

async function serve(site) {
  const server = createServer((request, response) => {
    const path = new URL(request.url, "http://127.0.0.1").pathname;
    const file = join(site, path === "/" ? "index.html" : path);
    if (!existsSync(file)) return response.writeHead(404).end();
    response.writeHead(200, { "content-type": types[extname(file)] ?? "text/plain" });
    response.end(readFileSync(file));
  });

  await once(server.listen(0, "127.0.0.1"), "listening");
  return server;
}

// Returns a function that sends one command of the DevTools protocol, and gives its result.
function connect(chromium) {
  const waiting = new Map();
  let lastId = 0, unread = "";
  chromium.stdio[4].setEncoding("utf8").on("data", text => {
    const messages = (unread + text).split("\0");
    unread = messages.pop();
    for (const message of messages.map(it => JSON.parse(it))) waiting.get(message.id)?.(message);
  });

  return (method, params, sessionId) => new Promise((resolve, reject) => {
    waiting.set(++lastId, ({ result, error }) => {
      if (error) reject(new Error(`${method}: ${error.message}`)); else resolve(result);
    });
    chromium.stdio[3].write(JSON.stringify({ id: lastId, method, params, sessionId }) + "\0");
  });
}

function tabOf(send, origin) {
  async function read(expression) {
    const answer = await send("Runtime.evaluate", { expression, returnByValue: true });
    if (answer.exceptionDetails) throw new Error(answer.result.description);
    return answer.result.value;
  }

  async function load(script) {
    await read(`window.isOld = true; ${script}`);

    // Nothing can be read while one page gives way to the next.
    const isDrawn = `!window.isOld && !!document.querySelector(".counts")?.innerText.match(/of 77/)`;
    while (!await read(isDrawn).catch(() => false)) await sleep(50);
  }

  return {
    send,
    read,
    visit: query => load(`location.assign("${origin}/${query}")`),
    reload: () => load("location.reload()"),
    mouse: (type, point) => send("Input.dispatchMouseEvent", {
      type, ...point, button: "left", buttons: type === "mouseReleased" ? 0 : 1, clickCount: 1,
    }),

    // Scrolls to a control, and returns a function from a share of its width to a point on it.
    async find(label) {
      const box = await read(`{
        const control = document.querySelector('[aria-label="${label}"]');
        control.scrollIntoView({ block: "center", behavior: "instant" });
        control.getBoundingClientRect().toJSON();
      }`);
      return share => ({ x: box.x + box.width * share, y: box.y + box.height / 2 });
    },
  };
}

// Chromium ends by itself when its pipe closes, so it can't outlive this program.
export async function withTab(site, work) {
  setTimeout(() => { throw new Error("This has taken five minutes."); }, 300_000).unref();
  const server = await serve(site);
  const profile = mkdtempSync(join(tmpdir(), "halcyon-"));
  const flags = ["--headless", "--remote-debugging-pipe", `--user-data-dir=${profile}`];
  if (process.getuid() === 0) flags.push("--no-sandbox");
  const chromium = spawn(process.env.CHROME_PATH ?? "chromium", flags, {
    stdio: ["ignore", "ignore", "ignore", "pipe", "pipe"],
  });

  const send = connect(chromium);
  try {
    const { targetId } = await send("Target.createTarget", { url: "about:blank" });
    const { sessionId } = await send("Target.attachToTarget", { targetId, flatten: true });
    const origin = `http://127.0.0.1:${server.address().port}`;
    const tab = tabOf((method, params) => send(method, params, sessionId), origin);
    await tab.send("Emulation.setDeviceMetricsOverride", {
      width: 1440, height: 1000, deviceScaleFactor: 1, mobile: false,
    });
    await work(tab);
  } finally {
    send("Browser.close");
    await once(chromium, "exit");
    server.close();
    rmSync(profile, { recursive: true, force: true, maxRetries: 10 });
  }
}
