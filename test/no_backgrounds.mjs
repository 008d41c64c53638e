#!/usr/bin/env node
// Browsers leave backgrounds off the paper, so nothing on the printout may be drawn with one. A page
// test can't read styles, so this asks Chromium about the built site.
import { closeBrowser, openTab } from "./support/chromium.mjs";

// This runs in the page. With two cards, the sample has misses, so every part of the printout shows.
async function backgrounds() {
  const found = async selector => {
    while (!document.querySelector(selector)) await new Promise(done => setTimeout(done, 50));
    return document.querySelector(selector);
  };

  const isPaper = color =>
    color == "rgba(0, 0, 0, 0)" || color.match(/[\d.]+/g).slice(0, 3).every(part => part >= 245);

  const cards = await found(".panel select:has(option[value='8'])");
  cards.value = "2";
  cards.dispatchEvent(new Event("change", { bubbles: true }));
  await found(".printout .hatching");
  return [...document.querySelectorAll(".printout, .printout *")].flatMap(element =>
    [null, "::before", "::after"]
      .map(part => getComputedStyle(element, part))
      .filter(it => it.backgroundImage != "none" || !isPaper(it.backgroundColor))
      .map(it => `${element.cloneNode().outerHTML} has the background ${it.background}`));
}

const tab = await openTab();
await tab.call("Emulation.setEmulatedMedia", { media: "print" });
const problems = await tab.run(backgrounds);
await closeBrowser();
for (const problem of problems) console.error(problem);
process.exitCode = problems.length == 0 ? 0 : 1;
