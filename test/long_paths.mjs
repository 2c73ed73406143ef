#!/usr/bin/env node
// Downloads the paths of recordings that are mostly gaps, at and past the file's limit of 1,000,000
// rows. Only the built site shows whether a tab can make such a file, and how long it takes.
import assert from "node:assert/strict";
import { startBrowser } from "./chromium.mjs";

// One animal is seen three times in every 1,000 frames, and once more at the end.
function sparse(lastFrame) {
  const frames = Array.from({ length: 3000 }, (_, i) => 1000 * Math.floor(i / 3) + (i % 3));
  return [...frames, lastFrame].map((frame) => `${frame},a,0,0`);
}

// Ten animals are seen in the first 5 seconds of every 900.
function bursts(count) {
  return Array.from({ length: 50 * count }, (_, i) => {
    const id = i % 10;
    return `${900 * Math.floor(i / 50) + (Math.floor(i / 10) % 5)},${id},${100 * id},0`;
  });
}

const notice = "No gap was filled, since that would take the paths file over 1,000,000 rows. It has every observed point.";
const cases = [
  ["exactly the limit", sparse(999_999), 1_000_000, false],
  ["one row over", sparse(1_000_000), 3001, true],
  ["a day of bursts", bursts(96), 855_050, false],
  ["two weeks of bursts", bursts(1344), 67_200, true],
];

const open = (rows) => `
  await shows("Paste positions"); click("Paste positions"); await shows("Choose a file");
  await fill("Frames a second", "1");
  drop(new File([${JSON.stringify(`frame,id,x,y\n${rows.join("\n")}`)}], "table.csv"));
  await shows("points in"); click("Open"); await frame(); click("Results"); await shows("At water")`;

const downloadPaths = `
  const started = performance.now();
  const file = await download("paths");
  const seconds = (performance.now() - started) / 1000;
  await frame();
  const notices = [...document.querySelectorAll(".toast")].map((it) => it.textContent).join();
  const rows = (await file.text()).trimEnd().split("\\n").slice(1);
  const seen = rows.filter((row) => row.includes(",seen,")).map((row) => row.split(","));
  return { seconds, notices, count: rows.length, seen: seen.map((it) => [it[1], it[6], it[3], it[4]].join()) }`;

const browser = await startBrowser();
for (const [name, rows, count, hasNotice] of cases) {
  const run = await browser.openTab();
  await run(`open ${name}`, open(rows));
  const file = await run("download its paths", downloadPaths);
  assert.equal(file.count, count, name);
  assert.deepEqual(file.seen.sort(), [...rows].sort(), name);
  assert.equal(file.notices.includes(notice), hasNotice, name);
  if (hasNotice) assert.ok(file.seconds < 10, `${name} took ${file.seconds} s`);
}

browser.close();
