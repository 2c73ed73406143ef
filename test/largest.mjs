#!/usr/bin/env node
// Takes the largest table that the page allows through the built site, in Chromium: 200,000 points
// in 5,000 fragments, with 8 outlines of 50 corners, and then out to a study file and back. It checks
// the figures at each stage, and prints how long each took.
import assert from "node:assert/strict";
import { startBrowser } from "./chromium.mjs";

// Twenty animals walk round circles of their own, and each is lost for 2 frames in every 42.
function table() {
  const rows = ["frame,id,x,y"];
  for (let animal = 0; animal < 20; animal++) {
    for (let piece = 0; piece < 250; piece++) {
      for (let frame = piece * 42; frame < piece * 42 + 40; frame++) {
        const angle = frame / 100 + animal;
        const x = 12 * (animal % 5) + 4 * Math.cos(angle);
        const y = 12 * Math.floor(animal / 5) + 4 * Math.sin(angle);
        rows.push(`${frame},${animal}-${piece},${x.toFixed(3)},${y.toFixed(3)}`);
      }
    }
  }
  return rows.join("\n");
}

const stages = {
  "open the page": `await shows("Paste positions")`,
  "read the table": `
    click("Paste positions"); await shows("Choose a file");
    drop(new File([await (await fetch("/table.csv")).text()], "table.csv"));
    await shows("200,000 points in 5,000 fragments")`,
  "open it": `click("Open"); await shows("199,200 unassigned")`,
  "draw 30 frames": `click("Play"); for (let i = 0; i < 30; i++) await frame(); click("Pause")`,
  "make one join": `
    document.querySelector(".entry").click(); await shows("Is this one animal?");
    click("Yes"); await shows("199,160 unassigned"); click("Close the proposal"); await frame()`,
  "interrupt the rest": `
    click("Accept 4,979 clear joins"); await frame(); click("Undo");
    await shows("No joins were made"); await shows("199,200 unassigned");
    click("Redo"); await shows("199,160 unassigned")`,
  "make the rest": `click("Accept 4,979 clear joins"); await shows("200,000 points with 20 animals")`,
  "cut a lane": `click("Asha"); await shows("Cut here"); click("Cut here"); await shows("Cut Asha")`,
  "undo that": `click("Undo"); await shows("200,000 points with 20 animals")`,
};

// Each water is a thin zigzag of 50 corners, which slants to and fro over all the ground. That's the
// slowest kind, since a sighting is level with every edge, and is seldom in an earlier water.
function zigzag(water) {
  const bends = Array.from({ length: 25 }, (_, i) => [-50 + 2.5 * i + water / 3 + (i % 2) * 60, i % 2 ? 42 : -6]);
  return [...bends, ...bends.map(([x, y]) => [x + 0.5, y + 0.4]).reverse()].join("\n");
}

const watering = {};
for (let water = 1; water <= 8; water++) {
  watering[`outline water ${water}`] = `
    click("Waters"); await shows("The waters");
    click("${water === 1 ? "Make it an outline" : "Add an outline"}"); await shows("Corners, as");
    await fill("Corners", ${JSON.stringify(zigzag(water))}); click("Save the outline"); await shows("50 corners")`;
}

Object.assign(watering, {
  "rename one": `await fill("Name of the water", "Pan"); await shows("Pan")`,
  "remove it": `click("Remove it"); await frame()`,
  "bring it back": `click("Undo"); await shows("Pan")`,
  "open Results": `click("Results"); await shows("At water")`,
  "set the longest break": `await fill("Longest break", "2")`,
  "set the shortest visit": `await fill("Shortest visit", "0.1")`,
  "list an animal's visits": `click("List the"); await shows("Arrival"); click("All animals"); await frame()`,
  "cut a lane again": `click("Bahati"); await frame(); click("Cut here"); await shows("Cut Bahati")`,
  "undo that again": `click("Undo"); await shows("200,000 points with 20 animals")`,
  "check that the visits add up": `
    const total = async (file, column) => (await (await download(file)).text())
      .trim().split("\\n").slice(1).reduce((sum, row) => sum + Math.round(1000 * row.split(",")[column]), 0);
    const [times, visits] = [await total("times", 1), await total("visits", 4)];
    if (times === 0 || times !== visits) throw new Error(times + " ms, but visits of " + visits)`,
});

// At 25 frames a second, each step is 0.04 m and is allowed 0.02, or three times those over a gap.
const jittering = {
  "make every step too fast": `
    click("Joins"); await shows("Jitter (m)"); click("Chiku");
    await fill("Top speed", "0.5"); await shows("9,999 steps too fast")`,
  "set the Jitter": `await fill("Jitter", "0.03"); await shows("249 steps too fast")`,
};

const roundTrip = {
  "download the study": `window.study = await download("study")`,
  "replace it": `
    click("Paste positions"); await shows("Choose a file");
    click("Start the sample afresh"); await shows("217 fragments")`,
  "read the study": `
    click("Paste positions"); await shows("Choose a file");
    drop(new File([study], "study.json")); await shows("A study of 200,000 points")`,
  "open the study": `click("Open"); await shows("200,000 points with 20 animals")`,
};

// A digest of the four files, which say all that there is to a study.
const digest = `
  await shows("200,000 points with 20 animals"); click("Results"); await shows("At water");
  const files = new Blob([await download("study"), await download("paths"), await download("times"), await download("visits")]);
  return new Uint8Array(await crypto.subtle.digest("SHA-256", await files.arrayBuffer())).join()`;

const browser = await startBrowser(table());
const run = await browser.openTab();
for (const [name, steps] of Object.entries({ ...stages, ...watering, ...jittering })) await run(name, steps);

const before = await run("download everything", digest);
for (const [name, steps] of Object.entries(roundTrip)) await run(name, steps);
assert.equal(await run("download everything again", digest), before);
const later = await browser.openTab();
assert.equal(await later("download it all on a later visit", digest), before);
browser.close();
