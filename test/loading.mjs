#!/usr/bin/env node
// Plays the built page while its sound is slow to load, and listens for what lands when it has.
import assert from "node:assert/strict";
import { setTimeout as sleep } from "node:timers/promises";
import { eventually, laptop, withPage } from "./support/driving.mjs";
import { countTaps, readMeter, stirredStrings, textOf, watchFrames, watchStrings } from "./support/in_page.mjs";

// This runs in the page. It holds back a step of getting the sound ready, until `finish` is called.
function holdBack(type, method) {
  const step = window[type].prototype[method];
  const finished = new Promise((resolve) => (window.finish = resolve));
  window[type].prototype[method] = async function (...args) {
    await finished;
    return step.apply(this, args);
  };
}

await withPage(async ({ run, useScreen, reload, click, slide, onString, mouse, key, pressKey }) => {
  const caption = () => run(textOf, ".caption");
  const untilReady = () =>
    eventually("the sound is ready", () => run(() => !!window.meter && !document.querySelector(".actions :disabled")));

  const openSlowly = async () => {
    await reload();
    await run(holdBack, "Worklet", "addModule");
    await slide("Gain", 2);
    await click("Fan");
  };

  // A tap stirs no string by more than 0.16, and a pluck stirs one by 0.9.
  const playsOneTap = async (what) => {
    await run(watchStrings, 0.3);
    for (let turn = 0; turn < 3; turn++) {
      await pressKey("r");
      await sleep(500);
    }
    await pressKey("t");
    await mouse("mousePressed", onString(6));
    await mouse("mouseMoved", onString(1));
    await mouse("mouseReleased", onString(1));
    const meanwhile = await caption();
    const disabled = await run(() => [...document.querySelectorAll(".actions :disabled")].map((it) => it.textContent));

    // A strum that's asked for at the last moment mustn't run on either.
    await pressKey("r");
    await run(() => finish());
    await untilReady();
    await sleep(1500);
    const { latestPeak } = await run(readMeter);
    assert(0.002 < latestPeak && latestPeak < 0.01, `the peak was ${latestPeak} after ${what}`);
    assert.equal(await run(stirredStrings), "");
    assert.match(meanwhile, /loading/i);
    assert.deepEqual(disabled, ["Tap", "Strum"]);
    console.log(`ok: the peak was ${latestPeak.toFixed(4)} after ${what}`);
  };

  await useScreen(laptop);
  await openSlowly();
  await click("Switch on");
  await playsOneTap("a slow load");
  await pressKey("r");
  await eventually("R then plucks strings 6 to 1", async () => (await run(stirredStrings)) === "6 5 4 3 2 1");

  await openSlowly();
  await click("Switch on");
  await click("Mute string 4");
  await pressKey("Escape");
  await run(() => finish());
  await eventually("the sound has loaded", () => run(() => !!window.meter));
  await sleep(1000);
  assert.equal((await run(readMeter)).peak, 0);
  assert.match(await caption(), /Switch on/);
  await click("Switch on");
  await sleep(1500);
  const { peak } = await run(readMeter);
  assert(0.002 < peak && peak < 0.01, `the peak was ${peak} after a silence`);
  assert(await run(() => document.querySelector(".string:nth-child(4)").matches(".is-muted")));
  console.log("ok: a silence and a mute during the load are both kept");

  // A device may also be slow to give the sound back, as after a phone call.
  await run(() => ear.context.suspend());
  await eventually("an interruption switches it off", async () => /Switch on/.test(await caption()));
  await run(holdBack, "AudioContext", "resume");
  await click("Switch on");
  await playsOneTap("a slow start");

  await reload();
  await run(holdBack, "Worklet", "addModule");
  await click("Switch on");
  await key("keyDown", "z");
  const halfway = (await run(watchFrames, 1.5)).at(-1);
  assert.match(halfway.caption, /loading/);
  assert(halfway.meters > 1.16, `the fan only moved the guitar to ${halfway.meters} m`);
  assert.equal(await run(textOf, ".bend"), "−12.0 semitones");
  console.log("ok: the bar and the fan work during the load");
  await key("keyUp", "z");
  await sleep(1500);
  await run(() => finish());
  await untilReady();
  await pressKey("Escape");
  await sleep(500);
  await run(countTaps);
  const [frames] = await Promise.all([run(watchFrames, 1), click("Switch on")]);
  assert(!frames.some((frame) => /loading/.test(frame.caption)), "it said that it was loading again");
  assert.equal(await run(() => taps), 1);
  console.log("ok: it then starts again at once, with one tap");

  await openSlowly();
  await click("Switch on");
  await run(() => finish(Promise.reject(new Error("offline"))));
  await eventually("a download that fails leaves the strings to be watched", async () =>
    (await run(() => !!document.querySelector("[role=alert]"))) && !/loading/.test(await caption()),
  );
});
