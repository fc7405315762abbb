#!/usr/bin/env node
// Works the built page's controls during the A4 howl, and listens for a click.
import { eventually } from "./support/driving.mjs";
import { isRigSilent } from "./support/in_page.mjs";
import { withSound } from "./support/listening.mjs";

await withSound(async ({ run, click, slide, hears, howls, edgeOver, isSmooth }) => {
  const holdA4 = async () => {
    await click("Hold A4 at 0.80");
    await edgeOver(2);
    await howls("A4", 440);
  };

  await slide("Angle", 0);
  await holdA4();
  await isSmooth("a mute", () => click("Mute string 4"));
  await howls("A4", 440);
  await isSmooth("an unmute", () => click("Mute string 4"));
  await isSmooth("the bridge pickup", () => click("Bridge"));
  await isSmooth("the middle pickup", () => click("Middle"));
  await isSmooth("the gain to 11", () => slide("Gain", 11));
  await isSmooth("the gain to 0", () => slide("Gain", 0));
  await slide("Gain", 7);
  await holdA4();
  await isSmooth("the E4 tape", () => click("Hold E4 at 0.95"));
  await howls("E4", 330);

  await isSmooth("a mute, the gain and Silence at once", () =>
    Promise.all([click("Mute string 4"), slide("Gain", 11), click("Silence")]),
  );
  await hears("they leave nothing at all", ({ peak }) => peak === 0);
  await eventually("the rig has stopped", () => run(isRigSilent));
});
