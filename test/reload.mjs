#!/usr/bin/env node
// Reloads the built site just after a slider is let go. A page test can't show what's lost then,
// since only in a real browser does the router ration the changes of address.
import { setTimeout as sleep } from "node:timers/promises";
import { withTab } from "./support/chromium.mjs";

const moves = 100;

// Moves along a slider for at least this long. `path` takes a share of that time to one of its width.
async function slide(move, path, seconds) {
  for (let done = 1; done <= moves; done++) {
    await Promise.all([move(path(done / moves)), sleep(seconds * 1000 / moves)]);
  }
}

async function drag(tab, slider, path, seconds) {
  const at = await tab.find(slider);
  await tab.mouse("mousePressed", at(path(0)));
  await slide(share => tab.mouse("mouseMoved", at(share)), path, seconds);
  await tab.mouse("mouseReleased", at(path(1)));
}

async function dragByFinger(tab, slider, path, seconds) {
  const at = await tab.find(slider);
  const touch = (type, touchPoints) => tab.send("Input.dispatchTouchEvent", { type, touchPoints });
  await touch("touchStart", [at(path(0))]);
  await slide(share => touch("touchMove", [at(share)]), path, seconds);
  await touch("touchEnd", []);
}

// The slider is disabled under the pointer when the flight ends, so it reports no release.
async function dragUntilTheEnd(tab, slider) {
  const at = await tab.find(slider);
  await tab.mouse("mousePressed", at(0.1));
  for (let move = 0; !await tab.read(`!!document.querySelector(".monitor:disabled")`); move++) {
    await tab.mouse("mouseMoved", at(thereAndBack(move / moves)));
  }

  await tab.mouse("mouseReleased", at(0.5));
}

async function holdKey(tab, key) {
  const send = (type, autoRepeat) => tab.send("Input.dispatchKeyEvent", {
    type, autoRepeat, key, windowsVirtualKeyCode: { ArrowLeft: 37, ArrowRight: 39 }[key],
  });

  for (let i = 0; i < 25; i++) await Promise.all([send("rawKeyDown", i > 0), sleep(20)]);
  await send("keyUp", false);
}

async function holdArrowKeys(tab, slider) {
  await tab.read(`document.querySelector('[aria-label="${slider}"]').focus()`);
  for (const key of ["ArrowRight", "ArrowLeft", "ArrowRight"]) await holdKey(tab, key);
}

async function click(tab, label, share = 0.5) {
  const point = (await tab.find(label))(share);
  await tab.mouse("mousePressed", point);
  await tab.mouse("mouseReleased", point);
}

// The strike time, and then the script's lines.
const reviewIn = tab => tab.read(`[...document.querySelectorAll(".strike span, .script td")]
  .map(it => it.textContent).filter(text => text).join(" ")`);

function check(title, shown, expected) {
  if (shown === expected) return console.log(`ok: ${title}`);
  console.log(`FAILED: ${title}\n  expected: ${expected}\n  reloaded: ${shown}`);
  process.exitCode = 1;
}

const toTheEnd = time => 0.1 + 0.9 * time;
const thereAndBack = time => Math.abs(Math.sin(time * 2 * Math.PI));
const toAndFro = time => thereAndBack(time * 0.9);

const holds = {
  "a mouse": (tab, slider) => drag(tab, slider, toAndFro, 1),
  "a finger": (tab, slider) => dragByFinger(tab, slider, toAndFro, 1),
  "the arrow keys": holdArrowKeys,

  // The browser reports no change for this one.
  async "a mouse that's let go where it began"(tab, slider) {
    await click(tab, slider, 0.01);
    await drag(tab, slider, time => 0.01 + 0.98 * thereAndBack(time), 1);
  },
};

const fly = tab => tab.read(`document.querySelector(".fly").click()`);

// A reload loads the present address. So from the release on, that has to give what the page shows.
async function checkAddress(tab, title) {
  const address = await tab.read("location.href"), released = await reviewIn(tab);
  await click(tab, "Back to launch");
  await click(tab, "Run now: No signal");
  const pressed = await reviewIn(tab);
  await tab.reload();
  check(`${title}, and then Run now`, await reviewIn(tab), pressed);
  await tab.read(`history.replaceState(null, "", ${JSON.stringify(address)})`);
  await tab.reload();
  check(title, await reviewIn(tab), released);
}

await withTab(process.env.SITE, async tab => {
  for (const seconds of [2, 5]) {
    for (const isPressed of [false, true]) {
      await tab.visit("?flight=blank");
      await drag(tab, "Strike time", toTheEnd, seconds);
      if (isPressed) await click(tab, "Run now: No signal");
      await tab.reload();
      check(
        `a drag of the strike time over ${seconds} s${isPressed ? ", and then Run now" : ""}`,
        await reviewIn(tab),
        `Strike time: 2:00${isPressed ? " 0:00 Swap radio is run by hand" : ""}`,
      );
    }
  }

  for (const slider of ["Strike time", "Too hot waiting time"]) {
    for (const [name, hold] of Object.entries(holds)) {
      await tab.visit("?flight=blank");
      if (slider !== "Strike time") await fly(tab);
      await hold(tab, slider);
      await checkAddress(tab, `${slider}, moved by ${name}`);
    }
  }

  await tab.visit("?flight=blank");
  await click(tab, "Flight time", 0.96);
  await fly(tab);
  await dragUntilTheEnd(tab, "Too hot waiting time");
  await checkAddress(tab, "a wait that's held until the flight ends");
});
