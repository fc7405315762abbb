#!/usr/bin/env node
// Strums the built page, with its real clock and its real sound.
import assert from "node:assert/strict";
import { setTimeout as sleep } from "node:timers/promises";
import {
  eventually, isHowling, loseFocus, placeOnString, press, regainFocus, slide, watchStrings, withSound,
} from "./support/listening.mjs";

// This runs in the page.
function stall(milliseconds) {
  const end = performance.now() + milliseconds;
  while (performance.now() < end);
}

await withSound(async ({ run, send, hears }) => {
  const click = async (label) => assert(await run(press, label), `there's no ${label}`);
  const mouse = async (type, string, button = "left") =>
    send("Input.dispatchMouseEvent", { type, button, clickCount: 1, ...(await run(placeOnString, string)) });
  const stirred = () => run(() => stirred.map((it) => it.string).join(" "));
  const rest = async () => {
    await hears("the strings come to rest", () => run(() => !document.querySelector(".string:not(.is-still, .is-muted)")));
    await run(watchStrings, 0.1);
  };
  const stirsOnly = async (what, strings) => {
    await eventually(what, async () => (await stirred()) === strings);
    await sleep(500);
    assert.equal(await stirred(), strings);
  };

  await send("Emulation.setDeviceMetricsOverride", { width: 1366, height: 768, deviceScaleFactor: 1, mobile: false });
  await click("Fan");
  await run(slide, "Angle", 0);
  await run(slide, "Distance", 0.61);
  await run(slide, "Gain", 0);

  // A busy machine may hold up the rig's reports, so this tries again. Page tests time the turns exactly.
  await eventually("the button's last pluck is 0.25 to 0.4 seconds after its first", async () => {
    await rest();
    await click("Strum");
    await eventually("it goes from string 6 to string 1", async () => (await stirred()) === "6 5 4 3 2 1");
    const span = await run(() => stirred[5].at - stirred[0].at);
    console.log(`It took ${span.toFixed(0)} ms.`);
    return 250 <= span && span <= 400;
  });

  await rest();
  await click("Strum");
  await run(stall, 200);
  await stirsOnly("a strum that's held up still finishes", "6 5 4 3 2 1");

  // In neither of these is the page told that the button has been let go.
  for (const [what, button] of [["losing the focus", "left"], ["a move with the button up", "none"]]) {
    await rest();
    await mouse("mousePressed", 6);
    await mouse("mouseMoved", 5);
    if (button === "left") await run(loseFocus);
    await mouse("mouseMoved", 1, button);
    await stirsOnly(`${what} ends a strum`, "6 5");
    await mouse("mouseReleased", 1);
    if (button === "left") await run(regainFocus);
  }

  for (const label of ["String 2 at fret 1", "String 4 at fret 2", "String 5 at fret 3", "Mute string 6"]) await click(label);
  await rest();
  await run(slide, "Gain", 7);
  await send("Input.dispatchKeyEvent", { type: "keyDown", key: "r", code: "KeyR" });
  await sleep(5000);
  assert.equal(await run(() => stirred.length), 5);
  await hears("C5 howls", (sound) => isHowling(sound) && Math.abs(sound.hertz - 524) < 6);

  // The meter holds all of this to the ceiling.
  await run(slide, "Gain", 11);
  await run(slide, "Volume", 100);
  await mouse("mousePressed", 6);
  for (let turn = 0; turn < 60; turn++) {
    await mouse("mouseMoved", turn % 2 === 0 ? 1 : 6);
    await click("Strum");
  }
  assert.equal(await run(() => getSelection().toString()), "");
  await sleep(1000);
  await hears("it plays on after the wildest strumming", isHowling);
});
