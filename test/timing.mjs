#!/usr/bin/env node
// Times a full year's page and the hardest hints on the built site, in Chromium. A page test can't,
// as its clock is simulated.
import { spawn } from "node:child_process";
import { once } from "node:events";
import { mkdtempSync, readFileSync, rmSync } from "node:fs";
import { createServer } from "node:http";
import { tmpdir } from "node:os";
import { extname, join } from "node:path";

// These take the longest searches of all the braids that were tried. README.md says which those were.
const hardest = [
  "friday-lighthouse-star",
  "friday-goose-goose-octopus",
  "friday-sheep-star-octopus-sheep",
  "9-friday-whale-sheep-owl-octopus",
  "10-friday-sheep-star-octopus",
  "30-friday-whale-star-octopus-sheep",
  "31-friday-whale-star-octopus-goose",
  "34-thursday-honeypot-star-octopus",
];
const wholeYear = readFileSync("site/src/rules/gold_links.txt", "utf8").trim().split("\n");

// This runs in the browser. It saves some braids, opens the page in a frame, and times what it does.
async function timeAll(hardest, wholeYear) {
  let frame;
  const all = (selector) => [...frame.contentDocument.querySelectorAll(selector)];
  const press = (label) => all("button").find((it) => (it.ariaLabel ?? it.textContent) === label).click();
  const open = () => {
    frame?.remove();
    frame = Object.assign(document.createElement("iframe"), { src: "/", width: 1280, height: 800 });
    document.body.append(frame);
  };

  // Saves each link's braid, and leaves the page on the last one's morning.
  const save = (links, best) => {
    localStorage.clear();
    for (const link of links) {
      const words = link.split("-");
      const week = Number(words[0]) ? Number(words.shift()) : 1;
      const [day, ...carried] = words;
      const key = week === 1 ? "week" : `week-${week}`;
      const { days } = JSON.parse(localStorage[key] ?? '{"days":[]}');
      localStorage[key] = JSON.stringify({ days: [...days, [day, { carried, best }]] });
      localStorage.morning = JSON.stringify({ week, day });
    }
  };

  const results = [];
  const time = async (what, limitMs, begin, isDone) => {
    const start = performance.now();
    begin();
    while (!isDone()) await new Promise((resume) => setTimeout(resume, 5));
    await new Promise((drawn) => requestAnimationFrame(() => setTimeout(drawn)));
    results.push({ what, ms: Math.round(performance.now() - start), limitMs });
  };

  save(wholeYear, 4);
  await time("the page, with 200 braids finished", 1000, open, () => all(".charm").length === 15);
  await time("the calendar", 1000, () => press("Week 40"), () => all(".square .star").length === 200);
  await time("another morning", 1000, () => press("Week 7, Friday"), () => all("nav .week")[0].textContent === "Week 7");

  for (const link of hardest) {
    frame.remove();
    save([link], 0);
    open();
    while (!all(".charm")[0]) await new Promise((resume) => setTimeout(resume, 5));
    await time(`a hint after ${link}`, 2000, () => press("Hint"), () => all(".hinted")[0]);
  }
  await fetch(`/report?${encodeURIComponent(JSON.stringify(results))}`);
}

const types = { ".html": "text/html", ".js": "text/javascript", ".css": "text/css" };
const server = createServer((request, response) => {
  const [path, query] = request.url.split("?");
  if (path === "/report") return finish(JSON.parse(decodeURIComponent(query)));
  const name = path === "/" ? "/index.html" : path;
  try {
    const body = name === "/timer.html"
      ? `<body><script>(${timeAll})(...${JSON.stringify([hardest, wholeYear])})</script>`
      : readFileSync(join(process.env.SITE, name));
    response.writeHead(200, { "content-type": types[extname(name)] ?? "text/plain" }).end(body);
  } catch {
    response.writeHead(404).end();
  }
}).listen(0, "127.0.0.1");
await once(server, "listening");

const profile = mkdtempSync(join(tmpdir(), "timing-"));
const browser = spawn(process.env.CHROME_PATH || "chromium", [
  "--headless",
  "--disable-background-networking",
  `--user-data-dir=${profile}`,
  // Chromium's sandbox doesn't start for root.
  ...(process.getuid() === 0 ? ["--no-sandbox"] : []),
  `http://127.0.0.1:${server.address().port}/timer.html`,
], { stdio: ["ignore", "ignore", "pipe"] });
browser.stderr.resume();
setTimeout(() => finish([]), 50_000);

function finish(results) {
  for (const { what, ms } of results) console.log(`${what}: ${ms} ms`);
  if (results.length === 0) console.log("The page never got to the end.");
  const passed = results.length > 0 && results.every(({ ms, limitMs }) => ms < limitMs);
  server.close();

  // Chromium's helpers write to the profile after it has exited. The pipe closes once they've gone.
  browser.on("close", () => {
    rmSync(profile, { recursive: true, force: true, maxRetries: 5 });
    process.exit(passed ? 0 : 1);
  }).kill();
}
