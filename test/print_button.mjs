#!/usr/bin/env node
// Nothing may be printed for a base time or a length other than the one in its field, unless the
// front page warns of it. A page test can't see whether the page printed, so this asks Chromium.
import assert from "node:assert/strict";
import { closeBrowser, openTab } from "./support/chromium.mjs";

const base = "[name=base]", length = "[name=print_length]";
const baseWarning = "Check the base time: this sheet is for 12.0 s.";
const lengthWarning = "Check the print's long side: these cards are for 250 mm.";
const title = "The chapel by the lake";

// This runs in the page. It keeps what would go on paper, in place of printing it.
async function watchPrinting() {
  while (!document.querySelector(".front")) await new Promise(done => setTimeout(done, 50));
  const texts = selector => [...document.querySelectorAll(selector)].map(it => it.textContent);
  window.paper = () => ({
    top: texts(".front > :has(~ .setup)"),
    times: texts(".front .time").join(", "),
    lastCard: texts(".cutting-sheet h3").at(-1),
  });
  window.printed = [];
  window.print = () => printed.push(paper());
}

// This runs in the page. It's the refusal of the field that has the focus, if both are in view.
function refusalInView(selector) {
  const field = document.querySelector(selector), refusal = field.form.querySelector(".field-error");
  const isInView = it => it.getBoundingClientRect().top >= 0 && it.getBoundingClientRect().bottom <= innerHeight;
  return document.activeElement == field && refusal && [field, refusal].every(isInView) && refusal.textContent;
}

async function openPage() {
  const { call, run } = await openTab();
  await call("Emulation.setDeviceMetricsOverride", { width: 1280, height: 720, deviceScaleFactor: 1, mobile: false });
  await call("Emulation.setFocusEmulationEnabled", { enabled: true });
  await run(watchPrinting);
  const settle = () => run(() => new Promise(done => setTimeout(() => requestAnimationFrame(done), 200)));
  return {
    async type(selector, text) {
      await run(it => { document.querySelector(it).focus(); document.querySelector(it).select(); }, selector);
      await call("Input.insertText", { text });
      await settle();
    },
    async enter(selector, text) {
      await this.type(selector, text);
      await call("Input.dispatchKeyEvent", { type: "keyDown", key: "Enter", text: "\r", windowsVirtualKeyCode: 13 });
      await settle();
    },
    // Scrolls to the top, presses the button, and returns what was printed.
    async pressPrint() {
      const { x, y } = await run(() => {
        scrollTo(0, 0);
        return document.querySelector(".masthead .primary").getBoundingClientRect().toJSON();
      });
      for (const type of ["mousePressed", "mouseReleased"]) {
        await call("Input.dispatchMouseEvent", { type, x: x + 9, y: y + 9, button: "left", clickCount: 1 });
      }

      await settle();
      return run(() => printed.splice(0));
    },
    // What the browser's own Print gets.
    paper: () => run(() => { dispatchEvent(new Event("beforeprint")); return paper(); }),
    refusal: selector => run(refusalInView, selector),
  };
}

try {
  let page = await openPage();
  await page.type(length, "304.8");
  assert.deepEqual(await page.pressPrint(), []);
  assert.equal(await page.refusal(length), "Enter a whole number.");
  assert.deepEqual((await page.paper()).top, [lengthWarning, title]);

  // Typing takes the refusal away, though the entry is the same as before.
  await page.type(length, "304.8");
  assert.deepEqual(await page.pressPrint(), []);
  assert.equal(await page.refusal(length), "Enter a whole number.");
  await page.type(length, "305");
  const times = "7.6 s, 1.9 s, 2.5 s, 7.0 s, 14.9 s";
  assert.deepEqual(await page.pressPrint(), [{ top: [title], times, lastCard: "Card D 201 × 111 mm" }]);

  page = await openPage();
  await page.enter(base, "8.25");
  await page.enter(length, "50");
  assert.deepEqual(await page.pressPrint(), []);
  assert.equal(await page.refusal(base), "Enter a plain number such as 1.5, with at most 1 decimal place.");
  assert.deepEqual((await page.paper()).top, [baseWarning, lengthWarning, title]);
  await page.enter(length, "250");
  await page.type(base, "20");
  const lastCard = "Card D 165 × 91 mm";
  assert.deepEqual(await page.paper(), { top: [baseWarning, title], times, lastCard });
  assert.deepEqual(await page.pressPrint(), [{ top: [title], times: "12.6 s, 3.3 s, 4.1 s, 11.7 s, 24.9 s", lastCard }]);
} finally {
  await closeBrowser();
}
