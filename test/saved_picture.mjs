#!/usr/bin/env node
// Saves pictures from the built page. Each has to look like the page's own poster after Finish,
// down to its grain, with cottages of 7 pixels at least. A browser that can't make one has to say
// so, and save nothing.
import assert from "node:assert/strict";
import { existsSync, readdirSync, readFileSync } from "node:fs";
import { join } from "node:path";
import { openPage, press, until, withSite } from "./site.mjs";

// Spreads the finished poster over a window of this size, and photographs it.
async function photograph(page, width, height) {
  await page(press, "Finish");
  const metrics = { width, height, deviceScaleFactor: 1, mobile: false };
  await page.send("Emulation.setDeviceMetricsOverride", metrics);
  await page(async () => {
    document.documentElement.style.cssText = "overflow: hidden; scrollbar-gutter: auto";
    document.querySelector(".showcase").style.zIndex = 9;
    document.querySelector(".poster").style.cssText =
      "position: fixed; inset: 0; z-index: 9; max-width: none; border-radius: 0";
    await new Promise(requestAnimationFrame);
  });
  return (await page.send("Page.captureScreenshot")).data;
}

// This runs in a tab. It gives the pictures' sizes, and the most that their average colors differ,
// out of 255, in any square of 12 pixels. Edges are smoothed a little differently in each.
async function compare(...pictures) {
  const [one, other] = await Promise.all(
    pictures.map(async (base64) => {
      const bytes = Uint8Array.from(atob(base64), (it) => it.charCodeAt(0));
      const bitmap = await createImageBitmap(new Blob([bytes]));
      const pen = new OffscreenCanvas(bitmap.width, bitmap.height).getContext("2d");
      pen.drawImage(bitmap, 0, 0);
      return pen.getImageData(0, 0, bitmap.width, bitmap.height);
    }),
  );

  const sums = new Int32Array(one.data.length / 144);
  one.data.forEach((value, i) => {
    const [x, y] = [(i >> 2) % one.width, Math.floor((i >> 2) / one.width)];
    const square = Math.floor(y / 12) * (one.width / 12) + Math.floor(x / 12);
    sums[4 * square + (i % 4)] += value - other.data[i];
  });

  const worst = sums.reduce((most, sum) => Math.max(most, Math.abs(sum)), 0) / 144;
  return { sizes: [one, other].map((it) => [it.width, it.height]), worst };
}

const lunch = "Gone to lunch.\nBack at 1:30";
const crowded = { unlucky: "north", width: "insufferable" };
const pictures = [
  [{ words: lunch, paper: "tall" }, "courtier-gone-to-lunch-back-at-130.png", 1800, 2400],
  [{ words: "I", unlucky: "west" }, "courtier-i.png", 2400, 1800],
  [{ words: "########\n".repeat(6), paper: "square", ...crowded }, "courtier.png", 1800, 1800],
];

// The longest rows and the most rows make the smallest cottages, which are smallest on square paper.
const longestRows = "WWWWWWWWWWWWWWWW WWW\n".repeat(2) + "W";
const mostRows = "A B C D E F G H I J K\n".repeat(4) + "A\nB";
for (const words of [longestRows, mostRows]) {
  const name = `courtier-${words.toLowerCase().replace(/\s/g, "-")}.png`;
  pictures.push([{ words, paper: "square", ...crowded }, name, 1800, 1800]);
}

// This runs in a tab. It gives the width and the height of each cottage, in pixels.
function cottageSizes() {
  const boxes = [...document.querySelectorAll(".poster .house")].map((it) => it.getBoundingClientRect());
  return boxes.flatMap((it) => [it.width, it.height]);
}

// This runs in a tab, and breaks its canvases in one way.
function breakCanvases(fault) {
  const [canvas, pen] = [HTMLCanvasElement.prototype, CanvasRenderingContext2D.prototype];
  const refuse = () => {
    throw new DOMException("", "InvalidStateError");
  };

  if (fault === "no pen") canvas.getContext = () => null;
  if (fault === "a refused pen") canvas.getContext = refuse;
  if (fault === "no file") canvas.toBlob = (done) => done(null);
  if (fault === "a refused file") canvas.toBlob = refuse;
  if (fault === "a wiped canvas") pen.isContextLost = () => true;
}

await withSite(async (browser, address, folder) => {
  for (const fault of ["no pen", "a refused pen", "no file", "a refused file", "a wiped canvas"]) {
    const page = await openPage(browser, address, { words: "no" });
    await page(breakCanvases, fault);
    await page(press, "Save a picture");
    const apologizes = () => document.body.innerText.includes("couldn’t make the picture");
    await until(`an apology after ${fault}`, () => page(apologizes));
    await page.send("Page.close");
  }

  for (const [query, name, width, height] of pictures) {
    const page = await openPage(browser, address, query);
    const file = join(folder, name);
    await page(press, "Save a picture");
    await until("the download", () => existsSync(file));
    const shown = await photograph(page, width, height);
    const { sizes, worst } = await page(compare, readFileSync(file, "base64"), shown);
    assert.deepEqual(sizes, [[width, height], [width, height]]);
    assert(worst < 6, `part of ${file} differs from the page by ${worst}`);
    const cottages = await page(cottageSizes);
    assert(cottages.length > 0 && Math.min(...cottages) >= 7, `${file} has too small a cottage`);
    await page.send("Page.close");
  }

  assert.equal(readdirSync(folder).filter((it) => it.endsWith(".png")).length, pictures.length);
});
