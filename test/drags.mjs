#!/usr/bin/env node
// Has the browser keep a release from the built page, in each way that it can, and watches that the
// bar still springs back. bends.mjs has the window losing focus.
import assert from "node:assert/strict";
import { setTimeout as sleep } from "node:timers/promises";
import { eventually, laptop } from "./support/driving.mjs";
import { bend, boxOf, press } from "./support/in_page.mjs";
import { withSound } from "./support/listening.mjs";

// This runs in the page. It counts a quarter of a second in frames, since a busy machine has fewer.
async function bendSoon() {
  for (let frame = 0; frame < 15; frame++) await new Promise(requestAnimationFrame);
  return document.querySelector(".bend").textContent;
}

await withSound(async ({ run, useScreen, click, slide, mouse, key }) => {
  const selected = () => run(() => getSelection().toString());
  const startOf = async (selector) => {
    const { x, y, height } = await run(boxOf, selector);
    return { x: x + 12, y: y + height / 2 };
  };

  // Leaves the button down, and gives where.
  const drag = async (from, across, down) => {
    const at = (share) => ({ x: from.x + across * share, y: from.y + down * share });
    await mouse("mouseMoved", from, "none");
    await mouse("mousePressed", from);
    for (const share of [0.1, 0.5, 1]) await mouse("mouseMoved", at(share));
    return at(1);
  };
  const isBent = () => eventually("the bar is bent", async () => (await run(bend)) !== "0");
  const faults = [];
  const springsBack = async (what) => {
    if ((await run(bendSoon)) === "0.0 semitones") return console.log(`ok: the bar springs back after ${what}`);
    faults.push(`the bar stuck after ${what}`);
    for (const label of ["Silence", "Switch on"]) await eventually(label, () => run(press, label));
  };
  const selectsNothing = async (what, from, across, down) => {
    await run(() => getSelection().empty());
    await mouse("mouseReleased", await drag(from, across, down));
    if ((await selected()) !== "") faults.push(`a drag from ${what} selected text`);
  };
  const releasesDuringDrag = async (letter, selector) => {
    await key("keyDown", letter);
    await isBent();
    const end = await drag(await startOf(selector), 0, 150);
    await sleep(100);
    await key("keyUp", letter);
    await mouse("mouseReleased", end);
    await springsBack(`${letter} is let go during a drag from ${selector}`);
  };

  await useScreen({ ...laptop, height: 1000 });
  await slide("Angle", 0);
  await click("Hold A4 at 0.80");

  for (const part of [".board", ".board-head small", ".lamps-head", ".mute", ".wire", ".activity"]) {
    await selectsNothing(part, await startOf(part), 250, 250);
  }
  await selectsNothing("the lamps", await startOf(".lamp"), 0, 150);
  await releasesDuringDrag("z", ".string:nth-child(2) .lamp");

  for (const [letter, text] of [["z", ".guide b"], ["x", "h1"]]) {
    await run(() => getSelection().selectAllChildren(document.body));
    await releasesDuringDrag(letter, text);
  }
  await run(() => getSelection().empty());

  // A menu takes the keys until it's closed.
  await key("keyDown", "z");
  await isBent();
  for (const type of ["mousePressed", "mouseReleased"]) await mouse(type, await startOf("h1"), "right");
  await springsBack("a menu opens");
  await key("keyUp", "z");

  await run(() => addEventListener("contextmenu", (event) => (window.menu = event), { capture: true }));
  await key("keyDown", "z");
  await isBent();
  for (const type of ["mousePressed", "mouseReleased"]) await mouse(type, await startOf("[role=slider]"), "right");
  await springsBack("a right click on it");
  if (!(await run(() => menu.defaultPrevented))) faults.push("a menu opened on the bar");
  await key("keyUp", "z");

  const onTheBar = await drag(await startOf("[role=slider]"), 50, 0);
  await isBent();
  await mouse("mouseMoved", onTheBar, "none");
  await springsBack("the mouse turns up with its button released");

  assert.deepEqual(faults, []);
});
