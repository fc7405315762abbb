#!/usr/bin/env node
// Takes the window's focus away while the mouse holds the built page's guitar, which a page test can't.
import assert from "node:assert/strict";
import { laptop } from "./support/driving.mjs";
import { boxOf, countTaps, loseFocus, regainFocus, watchFrames } from "./support/in_page.mjs";
import { withSound } from "./support/listening.mjs";

await withSound(async ({ run, useScreen, click, slide, placeOn, mouse, howls }) => {
  const placesOver = async (seconds) => (await run(watchFrames, seconds)).map((frame) => frame.meters);

  await useScreen(laptop);
  await slide("Angle", 0);
  await click("Hold A4 at 0.80");
  await run(watchFrames, 3);
  await howls("A4", 440);
  await run(countTaps);

  // The picture is 960 units wide, and a meter is 280 of them.
  const pixelsPerMeter = ((await run(boxOf, ".stage > svg")).width * 280) / 960;
  const from = await placeOn(".guitar .grip");
  const to = { ...from, x: from.x + 0.2 * pixelsPerMeter };
  await mouse("mousePressed", from);
  await mouse("mouseMoved", to);
  assert.equal((await placesOver(1)).at(-1), 1);

  await run(loseFocus);
  const nearest = Math.min(...(await placesOver(2.5)));
  assert(nearest < 0.75, `it only swung back to ${nearest} m`);
  await mouse("mouseReleased", to);
  await run(regainFocus);
  await run(watchFrames, 0.5);
  assert.equal(await run(() => taps), 0);
  console.log(`ok: it was let go, swung back to ${nearest} m, and wasn't struck`);

  await click("Tap");
  assert.equal(await run(() => taps), 1);
});
