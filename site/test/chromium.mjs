// Drives a real Chromium, whose tabs run side by side. Those of a page test take turns.
import { spawn } from "node:child_process";
import { once } from "node:events";
import { mkdtemp, readFile, rm } from "node:fs/promises";
import { createServer } from "node:http";
import { tmpdir } from "node:os";
import { extname, join } from "node:path";
import { setTimeout as sleep } from "node:timers/promises";

const types = { ".html": "text/html", ".js": "text/javascript", ".svg": "image/svg+xml" };

// Serves a built site on the loopback address. A script takes `delay` milliseconds to arrive, and
// nothing arrives while `isDown` says so.
export async function serve(folder, { delay = 0, isDown = () => false } = {}) {
  const server = createServer(async (request, response) => {
    if (isDown()) return response.destroy();
    const path = request.url === "/" ? "/index.html" : request.url;
    if (extname(path) === ".js") await sleep(delay);
    const body = await readFile(join(folder, path)).catch(() => null);
    response.writeHead(body ? 200 : 404, {
      "content-type": types[extname(path)] ?? "text/css",
      "cache-control": "max-age=600",
    });
    response.end(body);
  });
  await once(server.listen(0, "127.0.0.1").unref(), "listening");
  return `http://127.0.0.1:${server.address().port}`;
}

// Calls `use` with a function that makes a fresh browser, which in turn makes tabs.
export async function withChromium(use, extraFlags = []) {
  const profile = await mkdtemp(join(tmpdir(), "boats-"));
  const flags = ["--headless", "--remote-debugging-pipe", `--user-data-dir=${profile}`];
  flags.push(...extraFlags);
  if (process.getuid() === 0) flags.push("--no-sandbox");
  const child = spawn("chromium", flags, { stdio: ["ignore", "ignore", "ignore", "pipe", "pipe"] });
  const send = connect(child.stdio[3], child.stdio[4]);
  try {
    await use(async () => {
      const { browserContextId } = await send("Target.createBrowserContext");
      return {
        newTab: () => newTab(send, browserContextId),
        deny: name => send("Browser.setPermission", {
          permission: { name }, setting: "denied", browserContextId,
        }),
        close: () => send("Target.disposeBrowserContext", { browserContextId }),
      };
    });
  } finally {
    child.kill();
    await once(child, "close");
    await rm(profile, { recursive: true, force: true, maxRetries: 10 });
  }
}

function connect(input, output) {
  const waiting = new Map();
  let unread = "", id = 0;
  output.setEncoding("utf8").on("data", chunk => {
    const messages = (unread + chunk).split("\0");
    unread = messages.pop();
    for (const message of messages.map(text => JSON.parse(text))) waiting.get(message.id)?.(message);
  });

  return (method, params = {}, sessionId) => new Promise((resolve, reject) => {
    waiting.set(++id, ({ result, error }) => error ? reject(Error(error.message)) : resolve(result));
    input.write(JSON.stringify({ id, method, params, sessionId }) + "\0");
  });
}

async function newTab(send, browserContextId) {
  const blank = { url: "about:blank", browserContextId, newWindow: true };
  const { targetId } = await send("Target.createTarget", blank);
  const { sessionId } = await send("Target.attachToTarget", { targetId, flatten: true });
  const call = (method, params) => send(method, params, sessionId);
  const evaluate = async expression =>
    (await call("Runtime.evaluate", { expression, returnByValue: true })).result.value;

  return {
    call,
    evaluate,
    visit: url => call("Page.navigate", { url }),
    async press(key) {
      for (const type of ["keyDown", "keyUp"]) await call("Input.dispatchKeyEvent", { type, key });
    },

    async middleOf(selector) {
      const box = await evaluate(`{
        const element = document.querySelector("${selector}");
        element.scrollIntoView({ block: "nearest" });
        element.getBoundingClientRect().toJSON();
      }`);
      return { x: box.left + box.width / 2, y: box.top + box.height / 2 };
    },

    // The wait keeps one click from being taken for the second half of another.
    async click(selector) {
      await sleep(600);
      const click = { ...await this.middleOf(selector), button: "left", clickCount: 1 };
      for (const type of ["mousePressed", "mouseReleased"]) {
        await call("Input.dispatchMouseEvent", { type, ...click });
      }
    },

    // Waits until the elements that match have these texts, in any order. A field's is its value.
    async expect(selector, texts) {
      const read = `[...document.querySelectorAll("${selector}")]
        .map(it => it.matches("input") ? it.value : it.textContent).sort()`;
      const wanted = JSON.stringify(texts.toSorted());
      for (const deadline = Date.now() + 30_000; ; await sleep(10)) {
        // This fails while the tab is between pages.
        const seen = JSON.stringify(await evaluate(read).catch(() => null));
        if (seen === wanted) return;
        if (Date.now() > deadline) throw Error(`${selector} shows ${seen}, and not ${wanted}`);
      }
    },
  };
}
