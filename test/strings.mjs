#!/usr/bin/env node
// Listens for each string of the built page by its pitch, as it's plucked, tapped and muted.
import { setTimeout as sleep } from "node:timers/promises";
import { eventually } from "./support/driving.mjs";
import { withSound } from "./support/listening.mjs";

const strings = [1, 2, 3, 4, 5, 6];

// This runs in the page. It gives the number of the lowest string whose note stands well clear of
// the hiss, or 0. A higher string's note may only be one of that string's overtones.
function lowestString() {
  const spectrum = new Float32Array(ear.frequencyBinCount);
  ear.getFloatFrequencyData(spectrum);
  const decibels = (hertz) => spectrum[Math.round((hertz * ear.fftSize) / ear.context.sampleRate)];
  return [329.6, 246.9, 196.0, 146.8, 110.0, 82.4].findLastIndex((hertz) => decibels(hertz) > -80) + 1;
}

await withSound(async ({ run, click, slide, hears }) => {
  const isHushed = ({ peak }) => peak < 0.0005;

  // The wait lets the strike's own click, which has every pitch, pass out of the analyser.
  const rings = (what, label, string) =>
    eventually(what, async () => {
      await click(label);
      await sleep(300);
      return (await run(lowestString)) === string;
    });

  // Edge on and with little gain, nothing howls, and only what's struck is heard.
  await click("Fan");
  await slide("Angle", 90);
  await slide("Gain", 2);
  await slide("Volume", 100);
  await hears("the howl dies away", isHushed);

  for (const string of strings) {
    await rings(`a pluck rings string ${string}`, `Pluck string ${string}`, string);
  }

  for (const string of strings) await click(`Mute string ${string}`);
  for (const string of strings) {
    await hears("six mutes stop the ringing", isHushed);
    await click(`Mute string ${string}`);
    await rings(`a tap rings string ${string} when the others are muted`, "Tap", string);
    await click(`Mute string ${string}`);
  }
});
