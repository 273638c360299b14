// Serves the built page, for a script to open and try in Chromium.
import assert from "node:assert/strict";
import { once } from "node:events";
import { existsSync, mkdtempSync, readFileSync, rmSync } from "node:fs";
import { createServer } from "node:http";
import { tmpdir } from "node:os";
import { extname, join } from "node:path";
import { setTimeout as sleep } from "node:timers/promises";
import { startChromium } from "./chromium.mjs";

export async function until(what, isReady) {
  for (let tries = 0; !(await isReady()); tries++) {
    assert(tries < 600, `gave up waiting for ${what}`);
    await sleep(100);
  }
}

export async function openPage(browser, address, query) {
  const page = await browser.openTab(`${address}/?${new URLSearchParams(query)}`);
  await until("the page", () => page(() => document.querySelector(".poster") !== null));
  return page;
}

// This runs in a tab.
export function press(label) {
  [...document.querySelectorAll("button")].find((it) => it.textContent.trim() === label).click();
}

const types = { ".html": "text/html", ".js": "text/javascript", ".css": "text/css" };

function serve(request, response) {
  const { pathname } = new URL(request.url, "http://127.0.0.1");
  const file = join(process.env.SITE, pathname === "/" ? "index.html" : pathname);
  const type = types[extname(file)];
  if (!type || !existsSync(file)) return response.writeHead(404).end();
  response.writeHead(200, { "content-type": type }).end(readFileSync(file));
}

// Calls `check` with a new browser, the page's address, and the folder where downloads go.
export async function withSite(check) {
  const server = createServer(serve);
  await once(server.listen(0, "127.0.0.1"), "listening");
  const folder = mkdtempSync(join(tmpdir(), "courtier-"));
  const browser = startChromium(join(folder, "profile"));
  try {
    await browser.send("Browser.setDownloadBehavior", { behavior: "allow", downloadPath: folder });
    await check(browser, `http://127.0.0.1:${server.address().port}`, folder);
  } finally {
    await browser.stop();
    server.close();
    rmSync(folder, { recursive: true, maxRetries: 10 });
  }
}
