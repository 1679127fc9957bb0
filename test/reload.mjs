#!/usr/bin/env node
// Reloads the built site just after a slider is let go. A page test can't show what's lost then,
// since only in a real browser does the router ration the changes of address.
import { setTimeout as sleep } from "node:timers/promises";
import { withTab } from "./support/chromium.mjs";

const moves = 100;

// Moves along a slider for at least this long. `path` gives a share of its width for each of time.
async function slide(move, path, seconds) {
  for (let done = 1; done <= moves; done++) {
    await Promise.all([move(path(done / moves)), sleep(seconds * 1000 / moves)]);
  }
}

async function drag(tab, slider, path, seconds) {
  const at = await tab.find(slider);
  await tab.mouse("mousePressed", at(path(0)));
  await slide(share => tab.mouse("mouseMoved", at(share)), path, seconds);
  await tab.mouse("mouseReleased", at(path(1)));
}

async function click(tab, label) {
  const middle = (await tab.find(label))(0.5);
  await tab.mouse("mousePressed", middle);
  await tab.mouse("mouseReleased", middle);
}

// The strike time, and then the script's lines.
const reviewIn = tab => tab.read(`[...document.querySelectorAll(".strike span, .script td")]
  .map(it => it.textContent).filter(text => text).join(" ")`);

function check(title, shown, expected) {
  if (shown === expected) return console.log(`ok: ${title}`);
  console.log(`FAILED: ${title}\n  expected: ${expected}\n  reloaded: ${shown}`);
  process.exitCode = 1;
}

const toTheEnd = time => 0.1 + 0.9 * time;

await withTab(process.env.SITE, async tab => {
  for (const seconds of [2, 5]) {
    for (const isPressed of [false, true]) {
      await tab.visit("?flight=blank");
      await drag(tab, "Strike time", toTheEnd, seconds);
      if (isPressed) await click(tab, "Run now: No signal");
      await tab.reload();
      check(
        `a drag of the strike time over ${seconds} s${isPressed ? ", and then Run now" : ""}`,
        await reviewIn(tab),
        `Strike time: 2:00${isPressed ? " 0:00 Swap radio is run by hand" : ""}`,
      );
    }
  }
});
