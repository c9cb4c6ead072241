#!/usr/bin/env node
// A phone that takes over half a second to draw the next question hears a double tap's second half
// that much later. It still has to do just what one tap does.
import assert from "node:assert/strict";
import { setTimeout as sleep } from "node:timers/promises";
import { withChromium } from "./helpers/chromium.mjs";

const phone = {
  "Emulation.setDeviceMetricsOverride":
    { width: 390, height: 800, deviceScaleFactor: 1, mobile: true },
  "Emulation.setTouchEmulationEnabled": { enabled: true },
};

// Each tap is given as the seconds from the first. Returns what's saved, and what's showing.
async function afterTaps(open, answer, taps) {
  const tab = await open(phone);
  await tab.click("Jog my memory");
  for (let i = 0; i < 3; i++) await tab.click("I can't say");

  const [point, start] = [await tab.middleOf(answer), Date.now() / 1000];
  for (const delay of taps) {
    const touch = (type, touchPoints) =>
      tab.send("Input.dispatchTouchEvent", { type, touchPoints, timestamp: start + delay });
    await Promise.all([touch("touchStart", [point]), touch("touchEnd", [])]);
    await sleep(1000);
  }

  return tab.run(() => [localStorage.notebook, document.querySelector("dialog")?.innerText]);
}

await withChromium(async open => {
  for (const answer of ["Before this", "After this", "I can't say", "It was then!"]) {
    assert.deepEqual(await afterTaps(open, answer, [0, 0.15]), await afterTaps(open, answer, [0]));
  }

  const [, dialog] = await afterTaps(open, "Before this", [0, 0.15, 1.15]);
  assert.match(dialog, /Show the 959 photos left/);
});
