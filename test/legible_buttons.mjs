#!/usr/bin/env node
// The page restyles buttons that Stet draws too, and a page test can't see the colors that result.
import assert from "node:assert/strict";
import { withChromium } from "./helpers/chromium.mjs";

const storageFaults = {
  full: () => {
    for (let size = 1 << 23, key = 0; size >= 1;) {
      try { localStorage[key++] = "x".repeat(size); } catch { size >>= 1; }
    }
  },
  blocked: () => Object.defineProperty(window, "localStorage", {
    get() { throw new DOMException("Access is denied.", "SecurityError"); },
  }),
};

// Runs in the page. Gives each label of the buttons that match, and its contrast as WCAG defines it.
function contrasts(selector) {
  const pen = new OffscreenCanvas(1, 1).getContext("2d");
  function luminance(layers) {
    for (pen.fillStyle of layers) pen.fillRect(0, 0, 1, 1);
    const [red, green, blue] = [...pen.getImageData(0, 0, 1, 1).data]
      .map(byte => byte / 255)
      .map(part => part <= 0.04045 ? part / 12.92 : ((part + 0.055) / 1.055) ** 2.4);
    return 0.2126 * red + 0.7152 * green + 0.0722 * blue;
  }

  const backgrounds = element =>
    element ? [...backgrounds(element.parentElement), getComputedStyle(element).backgroundColor] : [];
  const hasOwnText = element =>
    [...element.childNodes].some(node => node instanceof Text && node.data.trim());

  return [...document.querySelectorAll(`${selector}, ${selector} *`)]
    .filter(element => element.checkVisibility() && hasOwnText(element))
    .map(element => {
      const behind = luminance(backgrounds(element));
      const ink = luminance([getComputedStyle(element).color]);
      const ratio = (Math.max(ink, behind) + 0.05) / (Math.min(ink, behind) + 0.05);
      return { label: element.textContent, ratio };
    });
}

// These presses bring up each kind of message and dialog, and buttons that are pressed and not.
const tour = [
  "Search by this memory",
  "Biscuit: not sure",
  "Start over",
  "Jog my memory",
  "a tent",
  "I can't say",
  "It was then!",
  "Collect",
  "Close",
  "Turning points",
  "Collected (1)",
  "Rename the move",
];

await withChromium(async open => {
  for (const scheme of ["light", "dark"]) {
    for (const [fault, cause] of Object.entries(storageFaults)) {
      const tab = await open({
        "Emulation.setEmulatedMedia": { features: [{ name: "prefers-color-scheme", value: scheme }] },
        "Page.addScriptToEvaluateOnNewDocument": { source: `(${cause})()` },
      });

      // Returns the labels that are showing.
      async function press(button) {
        await tab.click(button);
        const labels = await tab.run(contrasts, "button:enabled");
        const faint = labels.filter(({ ratio }) => ratio < 4.5);
        assert.deepEqual(faint, [], `${scheme}, ${fault}, after ${button}: ${JSON.stringify(faint)}`);
        return labels.map(({ label }) => label);
      }

      const isWarning = () => tab.run(() => document.body.innerText.includes("couldn't be saved"));
      assert((await press("Morning")).includes("Dismiss") && await isWarning());
      await press("Dismiss");
      assert(!await isWarning());
      for (const button of tour) await press(button);
    }
  }
});
