#!/usr/bin/env node
// Takes the largest table that the page allows through the built site, in Chromium: 200,000 points
// in 5,000 fragments. It checks the figures at each stage, and prints how long each took.
import assert from "node:assert/strict";
import { spawn } from "node:child_process";
import fs from "node:fs";
import http from "node:http";
import os from "node:os";
import path from "node:path";

// Twenty animals walk round circles of their own, and each is lost for 2 frames in every 42.
function table() {
  const rows = ["frame,id,x,y"];
  for (let animal = 0; animal < 20; animal++) {
    for (let piece = 0; piece < 250; piece++) {
      for (let frame = piece * 42; frame < piece * 42 + 40; frame++) {
        const angle = frame / 100 + animal;
        const x = 12 * (animal % 5) + 4 * Math.cos(angle);
        const y = 12 * Math.floor(animal / 5) + 4 * Math.sin(angle);
        rows.push(`${frame},${animal}-${piece},${x.toFixed(3)},${y.toFixed(3)}`);
      }
    }
  }
  return rows.join("\n");
}

function serve(site) {
  const types = { ".html": "text/html", ".js": "text/javascript", ".css": "text/css" };
  return http
    .createServer((request, response) => {
      if (request.url === "/table.csv") return response.end(table());
      const file = path.join(site, request.url === "/" ? "index.html" : request.url);
      if (!fs.existsSync(file)) return response.writeHead(404).end();
      response.setHeader("content-type", types[path.extname(file)] ?? "text/plain");
      response.end(fs.readFileSync(file));
    })
    .listen(0, "127.0.0.1");
}

// Returns a function that sends Chromium a DevTools command, and waits for its result.
function connect(browser) {
  const waiting = new Map();
  let received = "";
  browser.stdio[4].on("data", (chunk) => {
    const messages = (received + chunk).split("\0");
    received = messages.pop();
    for (const reply of messages.map((text) => JSON.parse(text))) waiting.get(reply.id)?.(reply);
  });
  return (method, params = {}, sessionId) =>
    new Promise((resolve) => {
      const id = waiting.size + 1;
      waiting.set(id, (reply) => resolve(reply.result));
      browser.stdio[3].write(JSON.stringify({ id, method, params, sessionId }) + "\0");
    });
}

// These run in the page.
const helpers = `
  const frame = () => new Promise((done) => requestAnimationFrame(() => setTimeout(done)));
  const shows = async (text) => { while (!document.body?.textContent.includes(text)) await frame(); await frame() };
  const click = (text) => [...document.querySelectorAll("button")]
    .find((button) => (button.ariaLabel ?? button.textContent).trim().startsWith(text)).click();`;

const stages = {
  "open the page": `await shows("Paste positions")`,
  "read the table": `
    click("Paste positions"); await shows("Choose a file");
    const dataTransfer = new DataTransfer();
    dataTransfer.items.add(new File([await (await fetch("/table.csv")).text()], "table.csv"));
    document.querySelector(".source").dispatchEvent(new DragEvent("drop", { dataTransfer, bubbles: true }));
    await shows("200,000 points in 5,000 fragments")`,
  "open it": `click("Open"); await shows("199,200 unassigned")`,
  "draw 30 frames": `click("Play"); for (let i = 0; i < 30; i++) await frame(); click("Pause")`,
  "make one join": `
    document.querySelector(".entry").click(); await shows("Is this one animal?");
    click("Yes"); await shows("199,160 unassigned"); click("Close the proposal"); await frame()`,
  "interrupt the rest": `
    click("Accept 4,979 clear joins"); await frame(); click("Undo");
    await shows("No joins were made"); await shows("199,200 unassigned");
    click("Redo"); await shows("199,160 unassigned")`,
  "make the rest": `click("Accept 4,979 clear joins"); await shows("200,000 points with 20 animals")`,
  "cut a lane": `click("Asha"); await shows("Cut here"); click("Cut here"); await shows("Cut Asha")`,
  "undo that": `click("Undo"); await shows("200,000 points with 20 animals")`,
};

const server = serve(process.env.SITE);
const profile = fs.mkdtempSync(path.join(os.tmpdir(), "largest-"));
const flags = ["--headless", "--no-sandbox", "--remote-debugging-pipe", `--user-data-dir=${profile}`];
const browser = spawn(process.env.CHROME_PATH ?? "chromium", [...flags, "--window-size=1280,800"], {
  stdio: ["ignore", "ignore", "ignore", "pipe", "pipe"],
});
process.on("exit", () => browser.kill());
setTimeout(() => assert.fail("a stage never finished"), 300_000).unref();

await new Promise((listening) => server.once("listening", listening));
const send = connect(browser);
const { targetId } = await send("Target.createTarget", { url: "about:blank" });
const { sessionId } = await send("Target.attachToTarget", { targetId, flatten: true });
await send("Page.navigate", { url: `http://127.0.0.1:${server.address().port}/` }, sessionId);

for (const [name, steps] of Object.entries(stages)) {
  const started = Date.now();
  const expression = `(async () => { ${helpers} ${steps} })()`;
  const result = await send("Runtime.evaluate", { expression, awaitPromise: true }, sessionId);
  assert.equal(result.exceptionDetails?.exception?.description, undefined, name);
  console.log(`${name}: ${Date.now() - started} ms`);
}

server.close();
browser.once("exit", () => fs.rmSync(profile, { recursive: true, force: true, maxRetries: 5 }));
send("Browser.close");
