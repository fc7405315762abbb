#!/usr/bin/env node
// Scrolls the built page from its Volume slider, and listens that it gets no louder.
import assert from "node:assert/strict";
import { setTimeout as sleep } from "node:timers/promises";
import { phone } from "./support/driving.mjs";
import { readMeter } from "./support/in_page.mjs";
import { withSound } from "./support/listening.mjs";

await withSound(async ({ run, useScreen, click, slide, placeOn, touch, hears, howls }) => {
  await useScreen(phone);
  await slide("Angle", 0);
  await click("Hold A4 at 0.80");
  await sleep(2000);
  await howls("A4", 440);
  await slide("Volume", 20);
  await hears("it's turned down", ({ peak }) => peak < 0.03);

  await run(() => scrollTo(0, document.body.scrollHeight));
  const scrolled = await run(() => scrollY);
  const { x, y } = await placeOn("[aria-label=Volume]", 0.9);
  await sleep(300);
  await run(readMeter);
  await touch("touchStart", { x, y });
  for (let down = 10; down <= 150; down += 10) {
    await sleep(30);
    await touch("touchMove", { x, y: y + down });
  }
  await touch("touchEnd");
  await sleep(500);

  const { latestPeak } = await run(readMeter);
  assert((await run(() => scrollY)) < scrolled - 100, "the page didn't scroll");
  assert(0.01 < latestPeak && latestPeak < 0.04, `the peak was ${latestPeak} during the scroll`);
  console.log(`ok: the peak was ${latestPeak.toFixed(3)} during the scroll`);
});
