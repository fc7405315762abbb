#!/usr/bin/env node
// Plays the built page, and listens for its howl, its ceiling and its silence.
import assert from "node:assert/strict";
import { setTimeout as sleep } from "node:timers/promises";
import {
  eventually, isHowling, isRigSilent, listen, press, readMeter, slide, withSound,
} from "./support/listening.mjs";

await withSound(async ({ run, send, hears }) => {
  const muteAll = async () => {
    for (let string = 1; string <= 6; string++) assert(await run(press, `Mute string ${string}`));
  };

  await eventually("the strings show it", () => run(() => !!document.querySelector(".is-feeding")));

  assert(await run(press, "Hold A4"));
  await hears("the A4 mark gives 440 Hz", (sound) => isHowling(sound) && Math.abs(sound.hertz - 440) < 6);

  await muteAll();
  await hears("six mutes leave only the hiss", ({ peak }) => peak > 0 && peak < 0.002);
  await muteAll();
  await hears("the howl grows back", isHowling);

  await run(slide, "Gain", 11);
  await run(slide, "Volume", 100);
  await hears("it's loud at its loudest, but under the ceiling", ({ peak }) => peak > 0.35);
  await eventually("hard playing drives it into the limiter", async () => {
    for (const label of ["Tap", "Pluck string 1", "Pluck string 4", "Pluck string 6"]) {
      assert(await run(press, label));
    }
    return (await run(readMeter)).peak > 0.42;
  });

  const { windowId } = await send("Browser.getWindowForTarget");
  const setWindow = (windowState) => send("Browser.setWindowBounds", { windowId, bounds: { windowState } });
  const stops = {
    Silence: async () => assert(await run(press, "Silence")),
    Escape: () => send("Input.dispatchKeyEvent", { type: "keyDown", key: "Escape", code: "Escape" }),
    "hiding the tab": async () => {
      await setWindow("minimized");
      await eventually("the tab is hidden", () => run(() => document.hidden));
    },
  };

  for (const [name, stop] of Object.entries(stops)) {
    await stop();
    await hears(`${name} leaves nothing at all`, ({ peak }) => peak === 0);
    await eventually("the rig has stopped, and isn't just turned down", () => run(isRigSilent));
    await setWindow("normal");
    await eventually("the tab is showing", () => run(() => !document.hidden));
    await sleep(500);
    assert.equal((await run(listen)).peak, 0);

    assert(await run(press, "Switch on"));
    await hears("it howls again", isHowling);
  }

  // A phone does this for a call, and may or may not give the sound back afterward.
  for (const isGivenBack of [false, true]) {
    await run(() => ear.context.suspend());
    await eventually("an interruption switches it off", () =>
      run(() => document.querySelector(".caption").textContent.includes("Switch on")),
    );
    if (isGivenBack) {
      await run(() => ear.context.resume());
      await hears("the howl doesn't come back by itself", ({ peak }) => peak === 0);
    }

    assert(await run(press, "Switch on"));
    await eventually("the sound is running", () => run(() => ear.context.state === "running"));
    await sleep(300); // Until then, the analyser holds sound from before the interruption.
    await hears("it howls after the interruption", isHowling);
  }
});
