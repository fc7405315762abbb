#!/usr/bin/env node
// Plays the built page, and listens for its howl, its ceiling and its silence.
import assert from "node:assert/strict";
import { setTimeout as sleep } from "node:timers/promises";
import { eventually } from "./support/driving.mjs";
import { isRigSilent, listen, readMeter, textOf } from "./support/in_page.mjs";
import { isHowling, withSound } from "./support/listening.mjs";

await withSound(async ({ run, send, click, slide, key, hears, howls }) => {
  const muteAll = async () => {
    for (let string = 1; string <= 6; string++) await click(`Mute string ${string}`);
  };

  await eventually("the strings show it", () => run(() => !!document.querySelector(".is-feeding")));

  await click("Hold A4");
  await howls("A4", 440);

  await muteAll();
  await hears("six mutes leave only the hiss", ({ peak }) => peak > 0 && peak < 0.002);
  await muteAll();
  await hears("the howl grows back", isHowling);

  await slide("Gain", 11);
  await slide("Volume", 100);
  await hears("it's loud at its loudest, but under the ceiling", ({ peak }) => peak > 0.35);
  await eventually("hard playing drives it into the limiter", async () => {
    for (const label of ["Tap", "Pluck string 1", "Pluck string 4", "Pluck string 6"]) await click(label);
    return (await run(readMeter)).peak > 0.42;
  });

  const { windowId } = await send("Browser.getWindowForTarget");
  const setWindow = (windowState) => send("Browser.setWindowBounds", { windowId, bounds: { windowState } });
  const stops = {
    Silence: () => click("Silence"),
    Escape: () => key("keyDown", "Escape"),
    "hiding the tab": async () => {
      await setWindow("minimized");
      await eventually("the tab is hidden", () => run(() => document.hidden));
    },
  };

  for (const [name, stop] of Object.entries(stops)) {
    await stop();
    await hears(`${name} leaves nothing at all`, ({ peak }) => peak === 0);
    await eventually("the rig has stopped, and isn't just turned down", () => run(isRigSilent));
    await setWindow("normal");
    await eventually("the tab is showing", () => run(() => !document.hidden));
    await sleep(500);
    assert.equal((await run(listen)).peak, 0);

    await click("Switch on");
    await hears("it howls again", isHowling);
  }

  // A phone does this for a call, and may or may not give the sound back afterward.
  for (const isGivenBack of [false, true]) {
    await run(() => ear.context.suspend());
    await eventually("an interruption switches it off", async () => /Switch on/.test(await run(textOf, ".caption")));
    if (isGivenBack) {
      await run(() => ear.context.resume());
      await hears("the howl doesn't come back by itself", ({ peak }) => peak === 0);
    }

    await click("Switch on");
    await eventually("the sound is running", () => run(() => ear.context.state === "running"));
    await sleep(300); // Until then, the analyser holds sound from before the interruption.
    await hears("it howls after the interruption", isHowling);
  }
});
