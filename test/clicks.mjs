#!/usr/bin/env node
// Works the built page's controls during the A4 howl, and listens for a click.
import assert from "node:assert/strict";
import { eventually, isHowling, isRigSilent, listenForClicks, press, slide, withSound } from "./support/listening.mjs";

await withSound(async ({ run, hears }) => {
  const { edgeOver, isSmooth } = listenForClicks(run);
  const click = async (label) => assert(await run(press, label), `there's no ${label}`);
  const howls = (note, hertz) =>
    hears(`${note} howls`, (sound) => isHowling(sound) && Math.abs(sound.hertz - hertz) < 6);

  const holdA4 = async () => {
    await click("Hold A4 at 0.80");
    await edgeOver(2);
    await howls("A4", 440);
  };

  await run(slide, "Angle", 0);
  await holdA4();
  await isSmooth("a mute", () => click("Mute string 4"));
  await howls("A4", 440);
  await isSmooth("an unmute", () => click("Mute string 4"));
  await isSmooth("the bridge pickup", () => click("Bridge"));
  await isSmooth("the middle pickup", () => click("Middle"));
  await isSmooth("the gain to 11", () => run(slide, "Gain", 11));
  await isSmooth("the gain to 0", () => run(slide, "Gain", 0));
  await run(slide, "Gain", 7);
  await holdA4();
  await isSmooth("the E4 tape", () => click("Hold E4 at 0.95"));
  await howls("E4", 330);

  await isSmooth("a mute, the gain and Silence at once", () =>
    Promise.all([click("Mute string 4"), run(slide, "Gain", 11), click("Silence")]),
  );
  await hears("they leave nothing at all", ({ peak }) => peak === 0);
  await eventually("the rig has stopped", () => run(isRigSilent));
});
