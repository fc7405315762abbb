#!/usr/bin/env node
// Drags the mouse over the built page's text, where the browser may take over and keep a key's
// release to itself.
import assert from "node:assert/strict";
import { setTimeout as sleep } from "node:timers/promises";
import { eventually, press, slide, withSound } from "./support/listening.mjs";

// These run in the page.
function boxOf(selector) {
  return document.querySelector(selector).getBoundingClientRect().toJSON();
}

// A busy machine has fewer frames, so this waits for a quarter of a second's worth.
async function bendSoon() {
  for (let frame = 0; frame < 15; frame++) await new Promise(requestAnimationFrame);
  return document.querySelector(".bend").textContent;
}

await withSound(async ({ run, send }) => {
  const mouse = (type, { x, y }, button = "left") => send("Input.dispatchMouseEvent", { type, x, y, button, clickCount: 1 });
  const key = (type, letter) => send("Input.dispatchKeyEvent", { type, key: letter, code: `Key${letter.toUpperCase()}` });
  const selected = () => run(() => getSelection().toString());
  const startOf = async (selector) => {
    const { x, y, height } = await run(boxOf, selector);
    return { x: x + 12, y: y + height / 2 };
  };

  // Leaves the button down, and gives where.
  const drag = async (from, across, down) => {
    const at = (share) => ({ x: from.x + across * share, y: from.y + down * share });
    await mouse("mouseMoved", from, "none");
    await mouse("mousePressed", from);
    for (const share of [0.1, 0.5, 1]) await mouse("mouseMoved", at(share));
    return at(1);
  };
  const isBent = () => eventually("the bar is bent", () => run(() => document.querySelector("[role=slider]").ariaValueNow !== "0"));
  const springsBack = async (what) => {
    assert.equal(await run(bendSoon), "0.0 semitones", `the bar stuck after ${what}`);
    console.log(`ok: the bar springs back after ${what}`);
  };
  const releasesDuringDrag = async (letter, selector) => {
    await key("keyDown", letter);
    await isBent();
    const end = await drag(await startOf(selector), 0, 150);
    await sleep(100);
    await key("keyUp", letter);
    await mouse("mouseReleased", end);
    await springsBack(`${letter} is let go during a drag from ${selector}`);
  };

  await send("Emulation.setDeviceMetricsOverride", { width: 1366, height: 1000, deviceScaleFactor: 1, mobile: false });
  await run(slide, "Angle", 0);
  assert(await run(press, "Hold A4 at 0.80"));

  await mouse("mouseReleased", await drag(await startOf(".lamp"), 0, 150));
  const strummedText = await selected();
  await releasesDuringDrag("z", ".string:nth-child(2) .lamp");
  assert.equal(strummedText, "");

  await run(() => getSelection().selectAllChildren(document.querySelector(".guide")));
  await releasesDuringDrag("z", ".guide b");
});
