#!/usr/bin/env node
// Times the hardest hints on the built site, in Chromium. A page test can't, as its clock is simulated.
import { spawn } from "node:child_process";
import { once } from "node:events";
import { mkdtempSync, readFileSync, rmSync } from "node:fs";
import { createServer } from "node:http";
import { tmpdir } from "node:os";
import { extname, join } from "node:path";

const limitMs = 2000;

// Of all Friday's braids of up to four crossings, these took longest. Other mornings are quicker.
const hardest = [
  ["lighthouse", "star"],
  ["goose", "goose", "octopus"],
  ["sheep", "star", "octopus", "sheep"],
];

// This runs in the browser. It opens each braid in a frame, and waits for a thing to be pointed out.
async function timeHints(braids) {
  const until = async (find) => {
    while (!find()) await new Promise((resume) => setTimeout(resume, 5));
    return find();
  };
  const times = [];
  for (const carried of braids) {
    localStorage.week = JSON.stringify({ today: "friday", days: [["friday", { carried }]] });
    const frame = document.body.appendChild(Object.assign(document.createElement("iframe"), { src: "/" }));
    const all = (selector) => [...frame.contentDocument.querySelectorAll(selector)];
    await until(() => all(".charm").length === carried.length);
    const start = performance.now();
    all("button").find((button) => button.textContent === "Hint").click();
    await until(() => all(".hinted")[0]);
    times.push(Math.round(performance.now() - start));
    frame.remove();
  }
  await fetch(`/report?${times}`);
}

const types = { ".html": "text/html", ".js": "text/javascript", ".css": "text/css" };
const server = createServer((request, response) => {
  const [path, query] = request.url.split("?");
  if (path === "/report") return finish(query.split(",").map(Number));
  const name = path === "/" ? "/index.html" : path;
  try {
    const body = name === "/timer.html"
      ? `<body><script>(${timeHints})(${JSON.stringify(hardest)})</script>`
      : readFileSync(join(process.env.SITE, name));
    response.writeHead(200, { "content-type": types[extname(name)] ?? "text/plain" }).end(body);
  } catch {
    response.writeHead(404).end();
  }
}).listen(0, "127.0.0.1");
await once(server, "listening");

const profile = mkdtempSync(join(tmpdir(), "hint-time-"));
const browser = spawn(process.env.CHROME_PATH || "chromium", [
  "--headless",
  "--disable-background-networking",
  `--user-data-dir=${profile}`,
  // Chromium's sandbox doesn't start for root.
  ...(process.getuid() === 0 ? ["--no-sandbox"] : []),
  `http://127.0.0.1:${server.address().port}/timer.html`,
], { stdio: "ignore" });
setTimeout(() => finish([]), 50_000);

function finish(times) {
  for (const [i, carried] of hardest.entries()) {
    console.log(`${carried.join(", ")}: ${i in times ? `${times[i]} ms` : "no hint"}`);
  }
  const passed = times.length === hardest.length && times.every((ms) => ms < limitMs);
  server.close();
  browser.on("exit", () => {
    rmSync(profile, { recursive: true, force: true, maxRetries: 5 });
    process.exit(passed ? 0 : 1);
  }).kill();
}
