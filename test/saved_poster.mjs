#!/usr/bin/env node
// Saves a poster from the built page, and plays the file in Chromium. At each moment that's tried,
// it has to show the same marks as the page, in the same places. The tests in site/src hold saved
// posters to the brief's rules with a player of their own, so this ties that to a real browser, and
// to the page.
import assert from "node:assert/strict";
import { existsSync, readFileSync } from "node:fs";
import { join } from "node:path";
import { pathToFileURL } from "node:url";
import { openPage, press, until, withSite } from "./site.mjs";

// The finished poster is held for seven seconds, and fades for half of one.
const hold = 7000;
const pause = 7500;

// This runs in a tab. It lists the paths on show, with three points of each on the paper.
function marksOnShow() {
  const poster = document.querySelector(".poster") ?? document.documentElement;
  const toPaper = poster.getScreenCTM().inverse();
  return [...poster.querySelectorAll("path:not(pattern *)")].flatMap((path) => {
    let opacity = 1;
    for (let element = path; element !== poster; element = element.parentElement) {
      const style = getComputedStyle(element);
      opacity *= style.display === "none" || style.visibility !== "visible" ? 0 : style.opacity;
    }

    if (opacity === 0) return [];
    const { stroke, strokeWidth, strokeDasharray, strokeLinecap, fill } = getComputedStyle(path);
    const layer = path.closest("g[class]")?.getAttribute("class");
    const matrix = toPaper.multiply(path.getScreenCTM());
    return {
      look: [layer, stroke, strokeWidth, strokeDasharray, strokeLinecap, fill].join(" "),
      opacity,
      places: [0, 0.5, 1].flatMap((part) => {
        const point = path.getPointAtLength(part * path.getTotalLength()).matrixTransform(matrix);
        return [point.x, point.y];
      }),
    };
  });
}

async function pageAt(page, time) {
  await page(async (time) => {
    const slider = document.querySelector("[aria-label='How far he has got']");
    slider.value = time;
    slider.dispatchEvent(new Event("input", { bubbles: true }));
    await new Promise(requestAnimationFrame);
  }, time);
  return page(marksOnShow);
}

async function filmAt(film, time) {
  await film(async (time) => {
    document.documentElement.pauseAnimations();
    document.documentElement.setCurrentTime(time / 1000);
    await new Promise(requestAnimationFrame);
  }, time);
  return film(marksOnShow);
}

function expectAlike(saved, shown, when) {
  const looks = (marks) => marks.map((mark) => mark.look);
  assert.deepEqual({ when, marks: looks(saved) }, { when, marks: looks(shown) });
  saved.forEach((mark, i) => {
    const isAlike =
      Math.abs(mark.opacity - shown[i].opacity) < 0.01 &&
      mark.places.every((number, j) => Math.abs(number - shown[i].places[j]) < 0.5);
    assert(isAlike, JSON.stringify({ when, saved: mark, shown: shown[i] }));
  });
}

async function compare(browser, address, folder, query) {
  const page = await openPage(browser, address, { ...query, unlucky: "south", width: "prudent" });
  const end = await page(() => Number(document.querySelector(".playback input").max));

  const file = join(folder, "courtier-be-late.svg");
  await page(press, "Save the poster");
  await until("the download", () => existsSync(file));
  const film = await browser.openTab(pathToFileURL(file).href);
  const hasLoaded = () => document.rootElement !== null && document.readyState === "complete";
  await until("the poster", () => film(hasLoaded));
  assert(await film(() => !document.querySelector("parsererror")), "the file isn't sound XML");

  const finished = await pageAt(page, end);
  for (const layer of ["wax", "streaks", "footprints", "house", "nights", "courtier"]) {
    assert(finished.some((mark) => mark.look.startsWith(layer)), `the page shows no ${layer}`);
  }

  // A saved line appears a millisecond after the page's, and other key times are rounded. So a moment
  // that falls just as a leg starts or ends is tried two milliseconds later.
  const cues = readFileSync(file, "utf8").matchAll(/begin\+(\d+)ms" dur="(\d+)ms"/g);
  const edges = new Set([...cues].flatMap(([, from, length]) => [+from, +from + +length]));

  for (const round of [0, 1, 2]) {
    const start = round * (end + pause);
    for (let step = 7 + 300 * round; step < end; step += 911) {
      const time = edges.has(step) ? step + 2 : step;
      const [saved, shown] = [await filmAt(film, start + time), await pageAt(page, time)];
      expectAlike(saved, shown, `${time} ms into round ${round}`);
    }

    expectAlike(await filmAt(film, start + end + hold - 10), finished, `the end of round ${round}`);
  }

  await film(() => document.querySelectorAll("[attributeName]").forEach((it) => it.remove()));
  expectAlike(await filmAt(film, 0), finished, "with no animation");
}

// On tall paper, some of the captions wrap.
const queries = [
  { words: "be late" },
  { words: "be\nlate", paper: "tall" },
  { words: "be late", pace: "brisk" },
];

for (const query of queries) {
  await withSite((browser, address, folder) => compare(browser, address, folder, query));
}
