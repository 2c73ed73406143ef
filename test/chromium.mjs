// What the scripts share: it serves the built site on the loopback address, and drives Chromium.
import assert from "node:assert/strict";
import { spawn } from "node:child_process";
import fs from "node:fs";
import http from "node:http";
import os from "node:os";
import path from "node:path";

function serve(site, table) {
  const types = { ".html": "text/html", ".js": "text/javascript", ".css": "text/css" };
  return http
    .createServer((request, response) => {
      if (request.url === "/table.csv") return response.end(table);
      const file = path.join(site, request.url === "/" ? "index.html" : request.url);
      if (!fs.existsSync(file)) return response.writeHead(404).end();
      response.setHeader("content-type", types[path.extname(file)] ?? "text/plain");
      response.end(fs.readFileSync(file));
    })
    .listen(0, "127.0.0.1");
}

// Returns a function that sends Chromium a DevTools command, and waits for its result.
function connect(browser) {
  const waiting = new Map();
  let received = "";
  browser.stdio[4].on("data", (chunk) => {
    const messages = (received + chunk).split("\0");
    received = messages.pop();
    for (const reply of messages.map((text) => JSON.parse(text))) waiting.get(reply.id)?.(reply);
  });
  return (method, params = {}, sessionId) =>
    new Promise((resolve) => {
      const id = waiting.size + 1;
      waiting.set(id, (reply) => resolve(reply.result));
      browser.stdio[3].write(JSON.stringify({ id, method, params, sessionId }) + "\0");
    });
}

// These run in the page.
const helpers = `
  const frame = () => new Promise((done) => requestAnimationFrame(() => setTimeout(done)));
  const shows = async (text) => { while (!document.body?.textContent.includes(text)) await frame(); await frame() };
  const click = (text) => [...document.querySelectorAll("button")]
    .find((button) => (button.ariaLabel ?? button.textContent).trim().startsWith(text)).click();
  const fill = async (label, text) => {
    const field = [...document.querySelectorAll("label")].find((it) => it.textContent.startsWith(label)).control;
    field.value = text;
    for (const kind of ["input", "change"]) field.dispatchEvent(new Event(kind, { bubbles: true }));
    await frame();
  };
  const drop = (file) => {
    const dataTransfer = new DataTransfer();
    dataTransfer.items.add(file);
    document.querySelector(".source").dispatchEvent(new DragEvent("drop", { dataTransfer, bubbles: true }));
  };
  const download = (what) => new Promise((done) => {
    const works = URL.createObjectURL;
    URL.createObjectURL = (file) => { done(file); return (URL.createObjectURL = works)(file) };
    click("Download the " + what);
  });`;

// `table` is served at /table.csv.
export async function startBrowser(table = "") {
  const server = serve(process.env.SITE, table);
  const profile = fs.mkdtempSync(path.join(os.tmpdir(), "tracks-"));
  const flags = ["--headless", "--no-sandbox", "--remote-debugging-pipe", `--user-data-dir=${profile}`];
  const browser = spawn(process.env.CHROME_PATH ?? "chromium", flags, {
    stdio: ["ignore", "ignore", "ignore", "pipe", "pipe"],
  });
  process.on("exit", () => browser.kill());
  setTimeout(() => assert.fail("a stage never finished"), 300_000).unref();

  await new Promise((listening) => server.once("listening", listening));
  const send = connect(browser);
  await send("Browser.setDownloadBehavior", { behavior: "deny" });

  return {
    // Opens the page in a new tab, where `setup` runs before the page's own code does.
    async openTab(setup = "") {
      const { targetId } = await send("Target.createTarget", { url: "about:blank" });
      const { sessionId } = await send("Target.attachToTarget", { targetId, flatten: true });
      await send("Page.enable", {}, sessionId);
      const screen = { width: 1280, height: 800, deviceScaleFactor: 1, mobile: false };
      await send("Emulation.setDeviceMetricsOverride", screen, sessionId);
      await send("Page.addScriptToEvaluateOnNewDocument", { source: setup }, sessionId);
      await send("Page.navigate", { url: `http://127.0.0.1:${server.address().port}/` }, sessionId);

      return async function run(name, steps) {
        const started = Date.now();
        const expression = `(async () => { ${helpers} ${steps} })()`;
        const result = await send("Runtime.evaluate", { expression, awaitPromise: true, returnByValue: true }, sessionId);
        assert.equal(result.exceptionDetails?.exception?.description, undefined, name);
        console.log(`${name}: ${Date.now() - started} ms`);
        return result.result.value;
      };
    },

    close() {
      server.close();
      browser.once("exit", () => fs.rmSync(profile, { recursive: true, force: true, maxRetries: 5 }));
      send("Browser.close");
    },
  };
}
