#!/usr/bin/env node
// If the browser refuses the clipboard, Copy link shows the whole address and leaves it showing.
// A page test can't check that, as its browser never refuses.
import { deepEqual } from "node:assert/strict";
import { inChromium } from "./chromium.mjs";

// This runs in the browser. It opens the page in a frame that may not use the clipboard.
async function copyLink() {
  const frame = Object.assign(document.createElement("iframe"), {
    src: "/",
    allow: "clipboard-write 'none'",
    width: 1280,
    height: 800,
  });
  document.body.append(frame);
  const all = (selector) => [...frame.contentDocument.querySelectorAll(selector)];
  const button = (label) => all("button").find((it) => (it.ariaLabel ?? it.textContent) === label);
  const toasts = () => all("[data-kind]").map((it) => it.textContent.replace(/\s*×$/, ""));
  const sleep = (ms) => new Promise((resume) => setTimeout(resume, ms));

  // A click is ignored while the cards are sliding, so this goes on until the bell.
  while (!button("Copy link")) {
    button("Carry the goose")?.click();
    await sleep(50);
  }

  button("Copy link").click();
  while (toasts().length === 0) await sleep(50);
  const atOnce = toasts();
  await sleep(10_000);
  return { origin: location.origin, atOnce, later: toasts() };
}

const { origin, atOnce, later } = await inChromium(copyLink);
const address = `${origin}/?braid=monday${"-goose".repeat(15)}`;
deepEqual(atOnce, [`This browser wouldn’t copy the link, so here it is: ${address}`]);
deepEqual(later, atOnce);
