// Opens the built site in Chromium, for what a page test can't see: computed styles, animations
// that haven't finished, forced colors, and pages that the browser keeps for Back and Forward.
import { spawn } from "node:child_process";
import { EventEmitter, once } from "node:events";
import { mkdtemp, readFile, rm } from "node:fs/promises";
import { createServer } from "node:http";
import { tmpdir } from "node:os";
import { extname, join } from "node:path";

const timeLimitMs = 180_000;
const keyCodes = { Enter: 13, ArrowUp: 38, ArrowDown: 40 };
const contentTypes = { ".html": "text/html", ".js": "text/javascript", ".css": "text/css" };

// Opens the first screen in a new browser, and calls `steps` with the page that `openPage` gives.
export async function withPage(steps, extraFlags = []) {
  const server = await serve(process.env.SITE);
  const profile = await mkdtemp(join(tmpdir(), "toast-"));
  const chromium = launch(profile, extraFlags);
  const exited = once(chromium, "exit");
  const devTools = connect(chromium);
  try {
    await steps(await openPage(devTools, server.address().port));
  } finally {
    server.close();
    chromium.kill();
    await exited;
    await rm(profile, { recursive: true, maxRetries: 10 });
  }
}

async function serve(site) {
  const server = createServer(async (request, response) => {
    const file = join(site, request.url === "/" ? "index.html" : join("/", request.url));
    const body = await readFile(file).catch(() => undefined);
    const contentType = contentTypes[extname(file)] ?? "application/octet-stream";
    response.writeHead(body ? 200 : 404, { "content-type": contentType }).end(body);
  });
  await once(server.listen(0, "127.0.0.1"), "listening");
  return server;
}

function launch(profile, extraFlags) {
  const flags = ["--headless", "--remote-debugging-pipe", `--user-data-dir=${profile}`, ...extraFlags];

  // Its sandbox doesn't start in most containers, and it only ever opens this site.
  flags.push("--no-sandbox", "--disable-background-networking", "--window-size=1280,1000");
  return spawn(process.env.CHROME_PATH ?? process.env.CHROME ?? "chromium", flags, {
    stdio: ["ignore", "ignore", "ignore", "pipe", "pipe"],
    timeout: timeLimitMs,
  });
}

// Gives a function that sends a DevTools command, and the events. Each message is JSON that ends in
// a zero byte.
function connect(chromium) {
  const [commands, replies] = chromium.stdio.slice(3);
  const calls = [];
  const events = new EventEmitter();
  let unread = "";
  replies.setEncoding("utf8").on("data", chunk => {
    const messages = (unread + chunk).split("\0");
    unread = messages.pop();
    for (const { id, method, result, error } of messages.map(message => JSON.parse(message))) {
      if (method) events.emit(method);
      else if (error) calls[id].reject(new Error(error.message));
      else calls[id].resolve(result);
    }
  });
  chromium.on("exit", () => calls.forEach(call => call.reject(new Error("Chromium has stopped"))));
  const send = (method, params, sessionId) => new Promise((resolve, reject) => {
    commands.write(JSON.stringify({ id: calls.length, method, params, sessionId }) + "\0");
    calls.push({ resolve, reject });
  });
  return { send, events };
}

// Opens the first screen in a new tab. The members of the page that it gives are explained at its end.
async function openPage({ send, events }, port) {
  const { targetId } = await send("Target.createTarget", { url: "about:blank" });
  const { sessionId } = await send("Target.attachToTarget", { targetId, flatten: true });
  const command = (method, params) => send(method, params, sessionId);

  async function run(inBrowser, ...values) {
    const expression = `${shown}; (${inBrowser})(...${JSON.stringify(values)})`;
    const options = { expression, awaitPromise: true, returnByValue: true };
    const { result, exceptionDetails } = await command("Runtime.evaluate", options);
    if (exceptionDetails) throw new Error(exceptionDetails.exception.description);
    return result.value;
  }

  async function navigate(method, params) {
    const arrived = once(events, "Page.frameNavigated", { signal: AbortSignal.timeout(timeLimitMs) });
    await command(method, params);
    await arrived;
    await run(loaded);
  }

  async function go(steps) {
    for (let step = 0; step < Math.abs(steps); step += 1) {
      const { entries, currentIndex } = await command("Page.getNavigationHistory");
      const entryId = entries[currentIndex + Math.sign(steps)].id;
      await navigate("Page.navigateToHistoryEntry", { entryId });
    }
  }

  async function press(key) {
    const windowsVirtualKeyCode = keyCodes[key];
    for (const type of ["keyDown", "keyUp"]) {
      await command("Input.dispatchKeyEvent", { type, key, windowsVirtualKeyCode });
    }

    await run(() => new Promise(requestAnimationFrame));
  }

  // This uses the keyboard, since the browser only remembers a choice that a person made.
  async function choose(selector, value) {
    const steps = await run(focusList, selector, value);
    for (let step = 0; step < Math.abs(steps); step += 1) await press(steps > 0 ? "ArrowDown" : "ArrowUp");
  }

  const setMotion = value =>
    command("Emulation.setEmulatedMedia", { features: [{ name: "prefers-reduced-motion", value }] });

  async function resize(width, height, isTouch = false) {
    await command("Emulation.setDeviceMetricsOverride", { width, height, deviceScaleFactor: 1, mobile: isTouch });
    await command("Emulation.setTouchEmulationEnabled", { enabled: isTouch });
  }

  const address = `http://127.0.0.1:${port}/`;
  await setMotion("no-preference");
  await command("Page.enable");
  await navigate("Page.navigate", { url: address });

  // With their clock stopped, animations wait to be looked at, however slow the machine is.
  await command("Animation.setPlaybackRate", { playbackRate: 0 });
  return {
    // The site's address, which ends in a slash.
    address,
    // Sends a DevTools command to this tab, and gives the reply.
    command,
    // Calls a function in the browser with some values, and gives its result. It may use `shown`.
    run,
    // Goes so many pages Forward, or Back if that's negative, through one page at a time.
    go,
    // Presses one of the keys in `keyCodes`.
    press,
    // Chooses the option with some value, in the list that a selector finds.
    choose,
    // Sets the window's width and height, and whether it's a phone's touch screen.
    resize,
    // Loads an address in this tab, and waits for it.
    visit: url => navigate("Page.navigate", { url }),
    // Opens the first screen in another tab of the same browser, and gives that page.
    openTab: () => openPage({ send, events }, port),
    // Loads this page again, and waits for it.
    reload: () => navigate("Page.reload"),
    // Clicks the button that has some text, once it's there and enabled.
    click: text => run(click, text),
    // Replaces the text of the field that a selector finds, and leaves the focus there.
    type: (selector, text) => run(type, selector, text),
    // Asks for less motion, as the system's setting would.
    reduceMotion: () => setMotion("reduce"),
  };
}

// The rest run in the browser.

async function shown(find) {
  while (!find()) await new Promise(requestAnimationFrame);
  return find();
}

async function type(selector, text) {
  const field = await shown(() => document.querySelector(selector));
  field.focus();
  field.select();
  document.execCommand("insertText", false, text);
  await new Promise(requestAnimationFrame);
}

// Gives how far down the list an option is from the one that's chosen.
async function focusList(selector, value) {
  const list = await shown(() => document.querySelector(selector));
  list.focus();
  return [...list.options].findIndex(option => option.value === value) - list.selectedIndex;
}

// The browser refills a form just after the page has loaded, so this waits a little longer.
async function loaded() {
  await shown(() => document.readyState === "complete");
  for (let frame = 0; frame < 3; frame += 1) await new Promise(requestAnimationFrame);
}

async function click(text) {
  const buttons = () => [...document.querySelectorAll("button:enabled")];
  (await shown(() => buttons().find(button => button.textContent === text))).click();
  await new Promise(requestAnimationFrame);
}
