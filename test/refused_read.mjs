#!/usr/bin/env node
// A browser can refuse to read its storage for a while, which a page test can't simulate. The page
// then has only the sample to show, and nothing that she does there may replace her saved work.
import assert from "node:assert/strict";
import { startBrowser } from "./chromium.mjs";

const refuse = (method) => `
  const works = ${method};
  ${method} = () => { throw new DOMException("", "UnknownError") };
  window.relent = () => { ${method} = works }`;
const notices = `return [...document.querySelectorAll(".toast")].map((it) => it.textContent).join()`;
const pile = `return document.querySelector(".pile-name small").textContent`;

const edit = `click("Asha"); await shows("Cut here"); click("Send to pile"); await shows("218 fragments")`;
const changes = {
  "an edit": edit,
  "an Undo": `${edit}; click("Undo"); await shows("217 fragments")`,
  "a paste": `
    click("Paste positions"); await shows("Choose a file");
    document.execCommand("insertText", false, "0,a,1,1");
    await shows("1 point in"); click("Open"); await shows("Your recording")`,
};

const browser = await startBrowser();
const first = await browser.openTab();
await first(
  "make and save some joins",
  `await shows("Accept 183"); click("Accept 183"); await shows("34 fragments")`,
);

for (const method of ["IDBFactory.prototype.open", "IDBDatabase.prototype.transaction"]) {
  for (const [change, steps] of Object.entries(changes)) {
    const refused = await browser.openTab(refuse(method));
    assert.match(
      await refused(`open without ${method}`, `await shows("217 fragments"); ${notices}`),
      /The browser wouldn't open your saved work, so changes here aren't saved\. Reload to try again\./,
    );
    await refused(change, `relent(); ${steps}; await new Promise((saved) => setTimeout(saved, 500))`);

    const again = await browser.openTab();
    assert.equal(await again("open it again", `await shows("Unassigned"); ${notices}`), "");
    assert.equal(await again("count the pile", pile), "34 fragments");
  }
}

// A tab that's already open reads again when another saves, and can be refused then.
const pause = `await new Promise((done) => setTimeout(done, 2000))`;
const open = await browser.openTab();
await open("lose the storage", `await shows("34 fragments"); ${refuse("IDBDatabase.prototype.transaction")}`);
const other = await browser.openTab();
await other(
  "save in another tab",
  `await shows("34 fragments"); click("Asha"); await shows("Cut here"); click("Send to pile"); ${pause}`,
);
assert.match(await open("hear of it", `${pause}; ${notices}`), /changes here aren't saved/);
browser.close();
