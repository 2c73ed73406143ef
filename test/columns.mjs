#!/usr/bin/env node
// No column of Results may be cut off in a window of 1280 by 800. A page test can't see that, since
// its scroll bars take up no room. Nor may a heading's sort arrows seem to belong to its neighbor.
import assert from "node:assert/strict";
import { startBrowser } from "./chromium.mjs";

// The animals stand together, and are lost twice.
function table(animals, stride) {
  const rows = [];
  for (let animal = 0; animal < animals; animal++) {
    for (const step of [0, 1, 2, 3, 4, 5, 12, 40, 41]) rows.push(`${step * stride},${animal},0,0`);
  }
  return rows.join("\n");
}

const open = (text) => `
  click("Paste positions"); await shows("Choose a file");
  document.execCommand("insertText", false, ${JSON.stringify(text)});
  await shows("points in"); click("Open"); await frame(); click("Waters"); await shows("The waters");
  await fill("Name of the water", "The long trough by the north-east gate");
  click("Results"); await shows("At water"); await fill("Shortest visit", "86400")`;

// The headings and cells whose words don't all show, and the arrows that are too near another heading.
const cutOff = `
  const box = document.querySelector(".times");
  const { left } = box.getBoundingClientRect();
  const isWhole = (cell) => {
    const words = document.createTreeWalker(cell, NodeFilter.SHOW_TEXT);
    const range = document.createRange();
    const edges = cell.getBoundingClientRect();
    while (words.nextNode()) {
      range.selectNode(words.currentNode);
      const drawn = range.getBoundingClientRect();
      if (drawn.width === 0) continue;
      if (drawn.left < Math.max(left, edges.left) - 0.5) return false;
      if (drawn.right > Math.min(left + box.clientWidth, edges.right) + 0.5) return false;
    }
    return [cell, ...cell.querySelectorAll(":not(svg, svg *)")].every((it) => it.scrollWidth <= it.clientWidth + 1);
  };
  const cut = [...box.querySelectorAll("th, td")].filter((cell) => !isWhole(cell)).map((cell) => cell.textContent);
  if (box.scrollWidth > box.clientWidth) cut.push("the table scrolls sideways");
  const apart = (a, b) => {
    const [first, second] = [a, b].map((it) => it.getBoundingClientRect());
    return Math.max(first.left - second.right, second.left - first.right);
  };
  const sorters = [...box.querySelectorAll("th button")];
  for (const sorter of sorters) {
    const arrows = sorter.querySelector("svg");
    const own = apart(arrows, sorter.querySelector("span"));
    if (sorters.some((other) => other !== sorter && apart(arrows, other) < own + 6)) cut.push("the arrows of " + sorter.textContent);
  }
  return [...new Set(cut)].join(", ")`;

const browser = await startBrowser();
const run = await browser.openTab();
await run("open the page", `await shows("Paste positions")`);

async function sortByEach(name, headings) {
  for (const heading of headings) {
    const sort = `[...document.querySelectorAll("th button")].find((it) => it.textContent.includes("${heading}")).click()`;
    assert.equal(await run(`sort by ${heading}`, `${sort}; await frame(); ${cutOff}`), "", name);
  }
}

// At 25 frames a second, these give times of under a second, of minutes, of hours and of weeks.
for (const stride of [1, 2000, 100_000, 10_000_000]) {
  for (const animals of [1, 12, 19]) {
    const name = `${animals} animals, seen every ${stride} frames`;
    assert.equal(await run(name, `${open(table(animals, stride))}; ${cutOff}`), "", name);
    await sortByEach(name, ["At water", "Unseen", "Left out", "Passing", "Visits"]);
    assert.equal(await run("count every visit", `await fill("Shortest visit", "0"); ${cutOff}`), "", name);
    await sortByEach(name, ["At water", "Unseen", "Left out"]);
    assert.equal(await run("list the visits", `click("List the"); await shows("Arrival"); ${cutOff}`), "", name);
    await sortByEach(name, ["Arrival", "Departure", "At water", "Unseen", "Cut short"]);
  }
}

browser.close();
