#!/usr/bin/env node
// Scrolls the built page from its Volume slider, and listens that it gets no louder.
import assert from "node:assert/strict";
import { setTimeout as sleep } from "node:timers/promises";
import { isHowling, press, readMeter, slide, withSound } from "./support/listening.mjs";

// This runs in the page.
function placeOnVolume(share) {
  scrollTo(0, document.body.scrollHeight);
  const { x, y, width, height } = document.querySelector("[aria-label=Volume]").getBoundingClientRect();
  return { x: x + width * share, y: y + height / 2, scrolled: scrollY };
}

await withSound(async ({ run, send, hears }) => {
  const touch = (type, ...touchPoints) => send("Input.dispatchTouchEvent", { type, touchPoints });

  await send("Emulation.setDeviceMetricsOverride", { width: 390, height: 750, deviceScaleFactor: 1, mobile: true });
  await send("Emulation.setTouchEmulationEnabled", { enabled: true, maxTouchPoints: 5 });
  await run(slide, "Angle", 0);
  assert(await run(press, "Hold A4 at 0.80"));
  await sleep(2000);
  await hears("A4 howls", (sound) => isHowling(sound) && Math.abs(sound.hertz - 440) < 6);
  await run(slide, "Volume", 20);
  await hears("it's turned down", ({ peak }) => peak < 0.03);

  const { x, y, scrolled } = await run(placeOnVolume, 0.9);
  await sleep(300);
  await run(readMeter);
  await touch("touchStart", { x, y });
  for (let down = 10; down <= 150; down += 10) {
    await sleep(30);
    await touch("touchMove", { x, y: y + down });
  }
  await touch("touchEnd");
  await sleep(500);

  const { latestPeak } = await run(readMeter);
  assert((await run(() => scrollY)) < scrolled - 100, "the page didn't scroll");
  assert(0.01 < latestPeak && latestPeak < 0.04, `the peak was ${latestPeak} during the scroll`);
  console.log(`ok: the peak was ${latestPeak.toFixed(3)} during the scroll`);
});
