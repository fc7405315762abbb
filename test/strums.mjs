#!/usr/bin/env node
// Strums the built page, with its real clock and its real sound.
import assert from "node:assert/strict";
import { setTimeout as sleep } from "node:timers/promises";
import { eventually, laptop } from "./support/driving.mjs";
import { loseFocus, regainFocus, stirredStrings, watchStrings } from "./support/in_page.mjs";
import { isHowling, withSound } from "./support/listening.mjs";

// This runs in the page.
function stall(milliseconds) {
  const end = performance.now() + milliseconds;
  while (performance.now() < end);
}

await withSound(async ({ run, useScreen, click, slide, onString, mouse, key, hears, howls }) => {
  const rest = async () => {
    await hears("the strings come to rest", () => run(() => !document.querySelector(".string:not(.is-still, .is-muted)")));
    await run(watchStrings, 0.1);
  };
  const stirsOnly = async (what, strings) => {
    await eventually(what, async () => (await run(stirredStrings)) === strings);
    await sleep(500);
    assert.equal(await run(stirredStrings), strings);
  };

  await useScreen(laptop);
  await click("Fan");
  await slide("Angle", 0);
  await slide("Distance", 0.61);
  await slide("Gain", 0);

  // A busy machine may hold up the rig's reports, so this tries again. Page tests time the turns exactly.
  await eventually("the button's last pluck is 0.25 to 0.4 seconds after its first", async () => {
    await rest();
    await click("Strum");
    await eventually("it goes from string 6 to string 1", async () => (await run(stirredStrings)) === "6 5 4 3 2 1");
    const span = await run(() => stirred[5].at - stirred[0].at);
    console.log(`It took ${span.toFixed(0)} ms.`);
    return 250 <= span && span <= 400;
  });

  await rest();
  await click("Strum");
  await run(stall, 200);
  await stirsOnly("a strum that's held up still finishes", "6 5 4 3 2 1");

  // In neither of these is the page told that the button has been let go.
  for (const [what, button] of [["losing the focus", "left"], ["a move with the button up", "none"]]) {
    await rest();
    await mouse("mousePressed", onString(6));
    await mouse("mouseMoved", onString(5));
    if (button === "left") await run(loseFocus);
    await mouse("mouseMoved", onString(1), button);
    await stirsOnly(`${what} ends a strum`, "6 5");
    await mouse("mouseReleased", onString(1));
    if (button === "left") await run(regainFocus);
  }

  for (const label of ["String 2 at fret 1", "String 4 at fret 2", "String 5 at fret 3", "Mute string 6"]) await click(label);
  await rest();
  await slide("Gain", 7);
  await key("keyDown", "r");
  await sleep(5000);
  assert.equal(await run(() => stirred.length), 5);
  await howls("C5", 524);

  // The meter holds all of this to the ceiling.
  await slide("Gain", 11);
  await slide("Volume", 100);
  await mouse("mousePressed", onString(6));
  for (let turn = 0; turn < 60; turn++) {
    await mouse("mouseMoved", onString(turn % 2 === 0 ? 1 : 6));
    await click("Strum");
  }
  assert.equal(await run(() => getSelection().toString()), "");
  await sleep(1000);
  await hears("it plays on after the wildest strumming", isHowling);
});
