#!/usr/bin/env node
// Each petal keeps its color and a dark letter, though the browser recolors pages. A page test can't
// turn that on or see its effect, so this reads the pixels of the built site in Chromium.
import { spawn } from "node:child_process";
import { once } from "node:events";
import { mkdtempSync, readFileSync } from "node:fs";
import { rm } from "node:fs/promises";
import { createServer } from "node:http";
import { tmpdir } from "node:os";
import { join } from "node:path";
import { setTimeout as sleep } from "node:timers/promises";

// Deep 7, with L over B and B over A, which settle each layer of the first pinhole.
const link = "/?level=deep&lily=7&table=020002000000000000000000000000000000000000000000000000d1765316";

// Its petals, by the red, green and blue of their paper.
const papers = { ACHK: "255,255,255", BEGJ: "246,200,76", DFIL: "245,154,184" };
const places = {
  "side view": ".layers .petal-chip",
  "settled layers": ".leaf.known",
  table: "th .petal-chip",
  list: ".chips .petal-chip",
  flower: ".label",
};

const themes = {
  "light mode": {},
  "dark mode": { scheme: "dark" },
  "automatic dark theme": { scheme: "dark", isDarkened: true },
  "automatic dark theme on a light device": { isDarkened: true },
  "light high contrast": { forcedColors: "active" },
  "dark high contrast": { scheme: "dark", forcedColors: "active" },
};

const server = createServer((request, response) => {
  const path = new URL(request.url, "http://site").pathname.replace(/\/$/, "/index.html");
  try {
    const body = readFileSync(join(process.env.SITE, path));
    response.writeHead(200, { "content-type": path.endsWith(".js") ? "text/javascript" : "text/html" }).end(body);
  } catch {
    response.writeHead(404).end();
  }
}).listen(0, "127.0.0.1");

// Chromium's sandbox won't start as root, and this opens only our own page.
const profile = mkdtempSync(join(tmpdir(), "petal-colors-"));
const flags = ["--headless", "--no-sandbox", "--remote-debugging-pipe", "--force-color-profile=srgb"];
const chromium = spawn(process.env.CHROME_PATH || "chromium", [...flags, `--user-data-dir=${profile}`], {
  stdio: ["ignore", "ignore", "ignore", "pipe", "pipe"],
  timeout: 300_000,
});
const closed = once(chromium, "close");

// The DevTools protocol is JSON, with a zero byte after each message.
const waiting = [];
let received = "";
chromium.stdio[4].setEncoding("utf8").on("data", (text) => {
  const messages = (received + text).split("\0");
  received = messages.pop();
  for (const reply of messages.map((it) => JSON.parse(it))) waiting[reply.id]?.(reply);
});
chromium.on("exit", (code) => {
  if (code !== 0) throw Error("Chromium stopped, or took too long");
});

function send(method, params, sessionId) {
  return new Promise((resolve, reject) => {
    const id = waiting.push((reply) => (reply.error ? reject(Error(reply.error.message)) : resolve(reply.result))) - 1;
    chromium.stdio[3].write(`${JSON.stringify({ id, method, params, sessionId })}\0`);
  });
}

// This runs in the page. It gives the commonest color around each letter, and whether any is dark.
async function look(png, selector) {
  const picture = await createImageBitmap(new Blob([Uint8Array.from(atob(png), (it) => it.charCodeAt(0))]));
  const canvas = new OffscreenCanvas(picture.width, picture.height).getContext("2d");
  canvas.drawImage(picture, 0, 0);
  return [...document.querySelectorAll(selector)].map((petal) => {
    const box = petal.getBoundingClientRect();
    const middle = [box.x + box.width / 5, box.y + box.height / 5, box.width * 0.6, box.height * 0.6];
    const { data } = canvas.getImageData(...middle.map((it) => it * devicePixelRatio));
    const pixels = Array.from({ length: data.length / 4 }, (_, at) => [...data.slice(at * 4, at * 4 + 3)]);
    const [[paper]] = [...Map.groupBy(pixels, String)].sort((a, b) => b[1].length - a[1].length);
    return { letter: petal.textContent, paper, isInked: pixels.some((it) => Math.max(...it) < 90) };
  });
}

async function faultsWith({ scheme = "light", forcedColors = "none", isDarkened = false }) {
  const { targetId } = await send("Target.createTarget", { url: "about:blank" });
  const { sessionId } = await send("Target.attachToTarget", { targetId, flatten: true });
  const ask = (method, params) => send(method, params, sessionId);
  const run = async (expression) =>
    (await ask("Runtime.evaluate", { expression, awaitPromise: true, returnByValue: true })).result.value;

  await ask("Emulation.setDeviceMetricsOverride", { width: 1280, height: 900, deviceScaleFactor: 2, mobile: false });
  await ask("Emulation.setEmulatedMedia", {
    features: [{ name: "prefers-color-scheme", value: scheme }, { name: "forced-colors", value: forcedColors }],
  });
  await ask("Emulation.setAutoDarkModeOverride", { enabled: isDarkened });
  await ask("Page.navigate", { url: `http://127.0.0.1:${server.address().port}${link}` });
  for (let tries = 0; !(await run(`document.querySelector(".leaf.known") !== null`)); tries++) {
    if (tries === 300) throw Error("the link's table didn't open");
    await sleep(100);
  }

  const { data } = await ask("Page.captureScreenshot");

  const faults = new Set();
  for (const [place, selector] of Object.entries(places)) {
    const petals = await run(`(${look})("${data}", "${selector}")`);
    if (petals.length === 0) faults.add(`the ${place} has no petals`);
    for (const { letter, paper, isInked } of petals) {
      const [, expected] = Object.entries(papers).find(([letters]) => letters.includes(letter));
      if (paper !== expected) faults.add(`${letter} is ${paper} in the ${place}, and not ${expected}`);
      if (!isInked) faults.add(`${letter} has no dark letter in the ${place}`);
    }
  }

  return faults;
}

try {
  for (const [name, theme] of Object.entries(themes)) {
    for (const fault of await faultsWith(theme)) {
      console.error(`${name}: ${fault}`);
      process.exitCode = 1;
    }
  }
} finally {
  send("Browser.close");
  await closed;
  server.close();
  await rm(profile, { recursive: true, maxRetries: 10 });
}
