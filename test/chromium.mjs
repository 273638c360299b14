// Just enough of the DevTools protocol for the scripts here to drive Chromium, with no packages.
import { spawn } from "node:child_process";
import { once } from "node:events";
import { existsSync } from "node:fs";
import { delimiter, join } from "node:path";

function findChromium() {
  const { CHROME, CHROME_PATH, PATH } = process.env;
  const names = ["chromium", "chromium-browser", "google-chrome", "chrome-headless-shell"];
  const onPath = names.flatMap((name) => PATH.split(delimiter).map((folder) => join(folder, name)));
  const found = CHROME_PATH || CHROME || onPath.find(existsSync);
  if (!found) throw new Error("This needs Chromium, on PATH or at CHROME_PATH.");
  return found;
}

export function startChromium(profile) {
  const flags = ["--headless", "--remote-debugging-pipe", "--disable-background-networking"];

  // This is the setting by which Stet's own tests are told to do without the sandbox.
  if (process.env.STET_NO_BROWSER_SANDBOX === "1") flags.push("--no-sandbox");

  const chromium = spawn(findChromium(), [...flags, `--user-data-dir=${profile}`], {
    stdio: ["ignore", "ignore", "ignore", "pipe", "pipe"],
  });
  const exit = once(chromium, "exit");
  const [, , , requests, replies] = chromium.stdio;

  const waiting = [];
  let unread = "";
  replies.setEncoding("utf8").on("data", (text) => {
    const messages = (unread + text).split("\0");
    unread = messages.pop();
    for (const message of messages.map((it) => JSON.parse(it))) waiting[message.id - 1]?.(message);
  });

  async function send(method, params, sessionId) {
    const reply = new Promise((resolve) => waiting.push(resolve));
    requests.write(JSON.stringify({ id: waiting.length, method, params, sessionId }) + "\0");
    const gone = exit.then(() => ({ error: { message: "Chromium has stopped" } }));
    const { result, error } = await Promise.race([reply, gone]);
    if (error) throw new Error(`${method}: ${error.message}`);
    return result;
  }

  // Gives a way to run a function in the new tab, and get its answer. Its `send` speaks to just
  // that tab.
  async function openTab(url) {
    const { targetId } = await send("Target.createTarget", { url: "about:blank", newWindow: true });
    const { sessionId } = await send("Target.attachToTarget", { targetId, flatten: true });
    await send("Page.navigate", { url }, sessionId);
    const run = async (code, ...values) => {
      const expression = `(${code})(...${JSON.stringify(values)})`;
      const options = { expression, awaitPromise: true, returnByValue: true, userGesture: true };
      const { result, exceptionDetails } = await send("Runtime.evaluate", options, sessionId);
      if (exceptionDetails) throw new Error(result.description);
      return result.value;
    };
    return Object.assign(run, { send: (method, params) => send(method, params, sessionId) });
  }

  async function stop() {
    await Promise.race([exit, send("Browser.close")]);
    await exit;
  }

  return { send, openTab, stop };
}
