#!/usr/bin/env node
// A browser can refuse to open its storage, which a page test can't simulate. The page then has
// only the sample to show, and has to warn her before an edit to that replaces her work.
import assert from "node:assert/strict";
import { startBrowser } from "./chromium.mjs";

const refuse = `
  const works = IDBFactory.prototype.open;
  IDBFactory.prototype.open = () => { throw new DOMException("", "UnknownError") };
  window.relent = () => { IDBFactory.prototype.open = works }`;
const notices = `return [...document.querySelectorAll(".toast")].map((it) => it.textContent).join()`;
const pile = `return document.querySelector(".pile-name small").textContent`;

const browser = await startBrowser();
const first = await browser.openTab();
await first(
  "make and save some joins",
  `await shows("Accept 183"); click("Accept 183"); await shows("34 fragments")`,
);

const refused = await browser.openTab(refuse);
assert.match(
  await refused("open without storage", `await shows("217 fragments"); ${notices}`),
  /The browser wouldn't open your saved work\. Reload to try again, or your next edit may replace it\./,
);

await refused(
  "edit the sample once the storage is back",
  `relent(); click("Asha"); await shows("Cut here"); click("Send to pile"); await shows("218 fragments");
  await new Promise((saved) => setTimeout(saved, 1000))`,
);

const again = await browser.openTab();
assert.equal(await again("open it again", `await shows("Unassigned"); ${notices}`), "");
assert.equal(await again("count the pile", pile), "34 fragments");
browser.close();
