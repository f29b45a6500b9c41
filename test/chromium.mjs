// Opens the built site in Chromium, for what a page test can't see: computed styles, and
// animations that haven't finished.
import { spawn } from "node:child_process";
import { once } from "node:events";
import { mkdtemp, readFile, rm } from "node:fs/promises";
import { createServer } from "node:http";
import { tmpdir } from "node:os";
import { extname, join } from "node:path";

const timeLimitMs = 180_000;
const contentTypes = { ".html": "text/html", ".js": "text/javascript", ".css": "text/css" };

// Drops a record's toast, and then calls `steps` with a page. Its `run` calls a function in the
// browser and gives the result, and its `click` presses the button that has some text.
export async function withToastDropped(record, steps) {
  const server = await serve(process.env.SITE);
  const profile = await mkdtemp(join(tmpdir(), "toast-"));
  const chromium = launch(profile);
  const exited = once(chromium, "exit");
  const send = connect(chromium);
  try {
    const page = await openPage(send, `http://127.0.0.1:${server.address().port}/`);
    await page.run(type, record);
    await page.click("Drop the toast");
    await steps(page);
  } finally {
    server.close();
    chromium.kill();
    await exited;
    await rm(profile, { recursive: true, maxRetries: 10 });
  }
}

async function serve(site) {
  const server = createServer(async (request, response) => {
    const file = join(site, request.url === "/" ? "index.html" : join("/", request.url));
    const body = await readFile(file).catch(() => undefined);
    const contentType = contentTypes[extname(file)] ?? "application/octet-stream";
    response.writeHead(body ? 200 : 404, { "content-type": contentType }).end(body);
  });
  await once(server.listen(0, "127.0.0.1"), "listening");
  return server;
}

function launch(profile) {
  const flags = ["--headless", "--remote-debugging-pipe", `--user-data-dir=${profile}`];

  // Its sandbox doesn't start in most containers, and it only ever opens this site.
  flags.push("--no-sandbox", "--disable-background-networking", "--window-size=1280,1000");
  return spawn(process.env.CHROME_PATH ?? process.env.CHROME ?? "chromium", flags, {
    stdio: ["ignore", "ignore", "ignore", "pipe", "pipe"],
    timeout: timeLimitMs,
  });
}

// Returns a function that sends a DevTools command. Each message is JSON that ends in a zero byte.
function connect(chromium) {
  const [commands, replies] = chromium.stdio.slice(3);
  const calls = [];
  let unread = "";
  replies.setEncoding("utf8").on("data", chunk => {
    const messages = (unread + chunk).split("\0");
    unread = messages.pop();
    for (const { id, result, error } of messages.map(message => JSON.parse(message))) {
      if (error) calls[id].reject(new Error(error.message));
      else calls[id]?.resolve(result);
    }
  });
  chromium.on("exit", () => calls.forEach(call => call.reject(new Error("Chromium has stopped"))));
  return (method, params, sessionId) => new Promise((resolve, reject) => {
    commands.write(JSON.stringify({ id: calls.length, method, params, sessionId }) + "\0");
    calls.push({ resolve, reject });
  });
}

async function openPage(send, url) {
  const { targetId } = await send("Target.createTarget", { url: "about:blank" });
  const { sessionId } = await send("Target.attachToTarget", { targetId, flatten: true });
  const command = (method, params) => send(method, params, sessionId);

  async function run(inBrowser, argument) {
    const expression = `${shown}; (${inBrowser})(${JSON.stringify(argument)})`;
    const options = { expression, awaitPromise: true, returnByValue: true };
    const { result, exceptionDetails } = await command("Runtime.evaluate", options);
    if (exceptionDetails) throw new Error(exceptionDetails.exception.description);
    return result.value;
  }

  const setMotion = value =>
    command("Emulation.setEmulatedMedia", { features: [{ name: "prefers-reduced-motion", value }] });

  await setMotion("no-preference");
  await command("Page.navigate", { url });

  // With their clock stopped, animations wait to be looked at, however slow the machine is.
  await command("Animation.setPlaybackRate", { playbackRate: 0 });
  return { run, click: text => run(click, text), reduceMotion: () => setMotion("reduce") };
}

// The rest run in the browser.

async function shown(find) {
  while (!find()) await new Promise(requestAnimationFrame);
  return find();
}

async function type(record) {
  (await shown(() => document.querySelector("#record"))).focus();
  document.execCommand("insertText", false, record);
}

async function click(text) {
  const buttons = () => [...document.querySelectorAll("button:enabled")];
  (await shown(() => buttons().find(button => button.textContent === text))).click();
  await new Promise(requestAnimationFrame);
}
