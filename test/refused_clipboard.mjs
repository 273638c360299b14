#!/usr/bin/env node
// Presses Copy a link in a browser that refuses the clipboard, which a page test can't arrange. The
// page has to say so, and have the whole link in its address.
import assert from "node:assert/strict";
import { openPage, press, until, withSite } from "./site.mjs";

const apology = "This browser wouldn’t copy it, but the link is in your address bar.";

await withSite(async (browser, address) => {
  // This refuses every permission but those that are listed.
  await browser.send("Browser.grantPermissions", { origin: address, permissions: [] });
  const page = await openPage(browser, address, { words: "HEN" });
  await page(press, "Copy a link");
  await until("the apology", () => page((it) => document.body.innerText.includes(it), apology));
  assert.equal(
    await page(() => location.href),
    `${address}/?words=HEN&unlucky=south&width=customary&paper=wide&pace=stately`,
  );
});
