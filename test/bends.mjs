#!/usr/bin/env node
// Works the built page's frets, capo and bar, and listens for their pitches, clicks and the ceiling.
import assert from "node:assert/strict";
import { setTimeout as sleep } from "node:timers/promises";
import { eventually, laptop } from "./support/driving.mjs";
import { bend, loseFocus, regainFocus, textOf } from "./support/in_page.mjs";
import { isHowling, withSound } from "./support/listening.mjs";

// This runs in the page. It times the howl's cycles, which is finer than its spectrum.
function exactHertz() {
  const samples = new Float32Array(ear.fftSize);
  ear.getFloatTimeDomainData(samples);
  const rises = [];
  for (let i = 1; i < samples.length; i++) {
    if (samples[i - 1] < 0 && samples[i] >= 0) rises.push(i - samples[i] / (samples[i] - samples[i - 1]));
  }
  return ((rises.length - 1) * ear.context.sampleRate) / (rises.at(-1) - rises[0]);
}

await withSound(async ({ run, useScreen, click, slide, onBar, mouse, key, hears, edgeOver, isSmooth }) => {
  const howlsExactly = (note, hertz) =>
    hears(`${note} howls`, async (sound) => isHowling(sound) && Math.abs((await run(exactHertz)) - hertz) <= 3);
  const bendIs = (what, semitones) => eventually(what, async () => (await run(bend)) === `${semitones}`);

  await useScreen(laptop);
  await slide("Angle", 0);
  await click("Hold A4 at 0.80");
  await edgeOver(2);
  await howlsExactly("A4", 440);

  await mouse("mousePressed", onBar(0));
  await isSmooth("a semitone down", () => mouse("mouseMoved", onBar(-1)));
  await howlsExactly("G♯4", 416);
  await mouse("mouseMoved", onBar(-2));
  await howlsExactly("G4", 393);
  await mouse("mouseMoved", onBar(-3));
  await howlsExactly("G♯5", 832);
  await isSmooth("the spring", () => mouse("mouseReleased", onBar(-3)));
  await howlsExactly("A4", 440);
  await mouse("mousePressed", onBar(0));
  await mouse("mouseMoved", onBar(1));
  await howlsExactly("A♯4", 466);
  await run(loseFocus);
  await bendIs("losing the focus takes the bar from the mouse", 0);
  await mouse("mouseReleased", onBar(1));
  await run(regainFocus);

  await key("keyDown", "x");
  await bendIs("X pulls it up to its stop", 2);
  await run(loseFocus);
  await bendIs("losing the focus takes the bar from the key", 0);
  await run(regainFocus);
  await key("keyUp", "x");

  const muteTheOthers = async () => {
    for (let string = 2; string <= 6; string++) await click(`Mute string ${string}`);
  };
  await muteTheOthers();
  await click("String 1 at fret 5");
  await howlsExactly("A5", 880);
  await edgeOver(1);
  await isSmooth("a fret", () => click("String 1 at fret 4"));
  await howlsExactly("G♯5", 831);
  await muteTheOthers();

  // The meter holds all of this to the ceiling.
  await slide("Gain", 11);
  await slide("Volume", 100);
  await mouse("mousePressed", onBar(0));
  for (let turn = 0; turn < 60; turn++) {
    await mouse("mouseMoved", onBar(turn % 2 === 0 ? -12 : 2));
    await click(`String ${1 + (turn % 6)} at fret ${1 + ((turn * 7) % 12)}`);
    await click(`Capo at fret ${1 + (turn % 12)}`);
    await sleep(10);
  }
  assert.equal(await run(textOf, ".mute"), "F♯5");
  await edgeOver(1);
  await hears("it plays on with the capo at 12 and the bar 2 up", isHowling);
});
