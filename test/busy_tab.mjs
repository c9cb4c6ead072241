#!/usr/bin/env node
// A tab that's busy or asleep hears of another tab's saves only after the last of them. Its Undo
// still has to keep a clue that was forgotten there and given again.
import assert from "node:assert/strict";
import { withChromium } from "./helpers/chromium.mjs";

// Another window of the same site makes both saves, before the page can hear of either.
function forgetWinterAndGiveItAgain() {
  const other = document.body.appendChild(document.createElement("iframe")).contentWindow;
  const notebook = JSON.parse(other.localStorage.notebook);
  const memories = notebook.memories.filter(memory => !memory.seasons);
  other.localStorage.notebook = JSON.stringify({ ...notebook, memories });
  other.localStorage.notebook = JSON.stringify(notebook);
}

await withChromium(async open => {
  const tab = await open({});
  for (const button of ["Maya: not sure", "Search by this memory"]) await tab.click(button);
  await tab.run(forgetWinterAndGiveItAgain);
  await tab.click("Undo");
  const lanes = await tab.run(() => [...document.querySelectorAll(".phrase")].map(it => it.innerText));
  assert.deepEqual(lanes, ["in winter", "with Maya"]);
});
