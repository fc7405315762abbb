#!/usr/bin/env node
// Plays the built page while its sound is slow to load, and listens for what lands when it has.
import assert from "node:assert/strict";
import { writeFileSync } from "node:fs";
import { setTimeout as sleep } from "node:timers/promises";
import { findChromium, withPage } from "./support/chromium.mjs";
import {
  eavesdrop, eventually, placeOnString, press, readMeter, slide, watchStrings,
} from "./support/listening.mjs";

const chromium = findChromium();
if (!chromium) {
  writeFileSync(process.env.SKIP_FILE, "There's no Chromium.");
  process.exit(0);
}

// This runs in the page. It holds back a step of getting the sound ready, until `finish` is called.
function holdBack(type, method) {
  const step = window[type].prototype[method];
  const finished = new Promise((resolve) => (window.finish = resolve));
  window[type].prototype[method] = async function (...args) {
    await finished;
    return step.apply(this, args);
  };
}

await withPage(chromium, process.env.SITE, eavesdrop, async (run, send) => {
  const click = async (label) => assert(await run(press, label), `there's no ${label}`);
  const key = async (key, code) => {
    for (const type of ["keyDown", "keyUp"]) await send("Input.dispatchKeyEvent", { type, key, code });
  };
  const mouse = async (type, string) =>
    send("Input.dispatchMouseEvent", { type, button: "left", clickCount: 1, ...(await run(placeOnString, string)) });
  const caption = () => run(() => document.querySelector(".caption").textContent);
  const stirred = () => run(() => stirred.map((it) => it.string).join(" "));

  const openSlowly = async () => {
    await run(() => (window.isOld = true));
    await send("Page.reload");
    await eventually("the page is drawn", () =>
      run(() => !window.isOld && !!document.querySelector(".primary")).catch(() => false),
    );
    await run(holdBack, "Worklet", "addModule");
    await run(slide, "Gain", 2);
    await click("Fan");
  };

  // A tap stirs no string by more than 0.16, and a pluck stirs one by 0.9.
  const playsOneTap = async (what) => {
    await run(watchStrings, 0.3);
    for (let turn = 0; turn < 3; turn++) {
      await key("r", "KeyR");
      await sleep(500);
    }
    await key("t", "KeyT");
    await mouse("mousePressed", 6);
    await mouse("mouseMoved", 1);
    await mouse("mouseReleased", 1);
    const meanwhile = await caption();
    const disabled = await run(() => [...document.querySelectorAll(".actions :disabled")].map((it) => it.textContent));

    // A strum that's asked for at the last moment mustn't run on either.
    await key("r", "KeyR");
    await run(() => finish());
    await eventually("the sound is ready", () => run(() => !!window.meter && !document.querySelector(".actions :disabled")));
    await sleep(1500);
    const { latestPeak } = await run(readMeter);
    assert(0.002 < latestPeak && latestPeak < 0.01, `the peak was ${latestPeak} after ${what}`);
    assert.equal(await stirred(), "");
    assert.match(meanwhile, /loading/i);
    assert.deepEqual(disabled, ["Tap", "Strum"]);
    console.log(`ok: the peak was ${latestPeak.toFixed(4)} after ${what}`);
  };

  await send("Emulation.setDeviceMetricsOverride", { width: 1366, height: 768, deviceScaleFactor: 1, mobile: false });
  await eventually("the page has opened", () => run(() => !!document.querySelector(".primary")).catch(() => false));
  await openSlowly();
  await click("Switch on");
  await playsOneTap("a slow load");
  await key("r", "KeyR");
  await eventually("R then plucks strings 6 to 1", async () => (await stirred()) === "6 5 4 3 2 1");

  await openSlowly();
  await click("Switch on");
  await click("Mute string 4");
  await key("Escape", "Escape");
  await run(() => finish());
  await eventually("the sound has loaded", () => run(() => !!window.meter));
  await sleep(1000);
  assert.equal((await run(readMeter)).peak, 0);
  assert.match(await caption(), /Switch on/);
  await click("Switch on");
  await sleep(1500);
  const { peak } = await run(readMeter);
  assert(0.002 < peak && peak < 0.01, `the peak was ${peak} after a silence`);
  assert(await run(() => document.querySelector(".string:nth-child(4)").matches(".is-muted")));
  console.log("ok: a silence and a mute during the load are both kept");

  // A device may also be slow to give the sound back, as after a phone call.
  await run(() => ear.context.suspend());
  await eventually("an interruption switches it off", async () => /Switch on/.test(await caption()));
  await run(holdBack, "AudioContext", "resume");
  await click("Switch on");
  await playsOneTap("a slow start");

  await openSlowly();
  await click("Switch on");
  await run(() => finish(Promise.reject(new Error("offline"))));
  await eventually("a download that fails leaves the strings to be watched", async () =>
    (await run(() => !!document.querySelector("[role=alert]"))) && !/loading/.test(await caption()),
  );
});
