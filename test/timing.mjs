#!/usr/bin/env node
// Times a full year's page and the hardest hints on the built site, in Chromium. A page test can't,
// as its clock is simulated.
import { readFileSync } from "node:fs";
import { inChromium } from "./chromium.mjs";

// These take the longest searches of all the braids that were tried. README.md says which those were.
const hardest = [
  "friday-lighthouse-star",
  "friday-goose-goose-octopus",
  "friday-sheep-star-octopus-sheep",
  "9-friday-whale-sheep-owl-octopus",
  "10-friday-sheep-star-octopus",
  "30-friday-whale-star-octopus-sheep",
  "31-friday-whale-star-octopus-goose",
  "34-thursday-honeypot-star-octopus",
];
const wholeYear = readFileSync("site/src/rules/gold_links.txt", "utf8").trim().split("\n");

// This runs in the browser. It saves some braids, opens the page in a frame, and times what it does.
async function timeAll(hardest, wholeYear) {
  let frame;
  const all = (selector) => [...frame.contentDocument.querySelectorAll(selector)];
  const press = (label) => all("button").find((it) => (it.ariaLabel ?? it.textContent) === label).click();
  const open = () => {
    frame?.remove();
    frame = Object.assign(document.createElement("iframe"), { src: "/", width: 1280, height: 800 });
    document.body.append(frame);
  };

  // Saves each link's braid, and leaves the page on the last one's morning.
  const save = (links, best) => {
    localStorage.clear();
    for (const link of links) {
      const words = link.split("-");
      const week = Number(words[0]) ? Number(words.shift()) : 1;
      const [day, ...carried] = words;
      const key = week === 1 ? "week" : `week-${week}`;
      const { days } = JSON.parse(localStorage[key] ?? '{"days":[]}');
      localStorage[key] = JSON.stringify({ days: [...days, [day, { carried, best }]] });
      localStorage.morning = JSON.stringify({ week, day });
    }
  };

  const results = [];
  const time = async (what, limitMs, begin, isDone) => {
    const start = performance.now();
    begin();
    while (!isDone()) await new Promise((resume) => setTimeout(resume, 5));
    await new Promise((drawn) => requestAnimationFrame(() => setTimeout(drawn)));
    results.push({ what, ms: Math.round(performance.now() - start), limitMs });
  };

  save(wholeYear, 4);
  await time("the page, with 200 braids finished", 1000, open, () => all(".charm").length === 15);
  await time("the calendar", 1000, () => press("Week 40"), () => all(".square .star").length === 200);
  await time("another morning", 1000, () => press("Week 7, Friday"), () => all("nav .week")[0].textContent === "Week 7");

  for (const link of hardest) {
    frame.remove();
    save([link], 0);
    open();
    while (!all(".charm")[0]) await new Promise((resume) => setTimeout(resume, 5));
    await time(`a hint after ${link}`, 2000, () => press("Hint"), () => all(".hinted")[0]);
  }
  return results;
}

const results = await inChromium(timeAll, hardest, wholeYear);
for (const { what, ms } of results) console.log(`${what}: ${ms} ms`);
process.exit(results.every(({ ms, limitMs }) => ms < limitMs) ? 0 : 1);
