#!/usr/bin/env node
// Works the built page's frets, capo and bar, and listens for their pitches, clicks and the ceiling.
import assert from "node:assert/strict";
import { setTimeout as sleep } from "node:timers/promises";
import {
  eventually, isHowling, listenForClicks, loseFocus, press, regainFocus, slide, withSound,
} from "./support/listening.mjs";

// These run in the page. This one times the howl's cycles, which is finer than its spectrum.
function exactHertz() {
  const samples = new Float32Array(ear.fftSize);
  ear.getFloatTimeDomainData(samples);
  const rises = [];
  for (let i = 1; i < samples.length; i++) {
    if (samples[i - 1] < 0 && samples[i] >= 0) rises.push(i - samples[i] / (samples[i] - samples[i - 1]));
  }
  return ((rises.length - 1) * ear.context.sampleRate) / (rises.at(-1) - rises[0]);
}

function placeOnBar(semitones) {
  const { x, y, width, height } = document.querySelector("[role=slider]").getBoundingClientRect();
  return { x: x + (width * (semitones + 12.5)) / 15, y: y + height / 2 };
}

await withSound(async ({ run, send, hears }) => {
  const { edgeOver, isSmooth } = listenForClicks(run);
  const click = async (label) => assert(await run(press, label), `there's no ${label}`);
  const howls = (note, hertz) =>
    hears(`${note} howls`, async (sound) => isHowling(sound) && Math.abs((await run(exactHertz)) - hertz) <= 3);
  const mouse = async (type, semitones) =>
    send("Input.dispatchMouseEvent", { type, button: "left", clickCount: 1, ...(await run(placeOnBar, semitones)) });
  const key = (type, letter) => send("Input.dispatchKeyEvent", { type, key: letter, code: `Key${letter.toUpperCase()}` });
  const bendIs = (what, semitones) =>
    eventually(what, () => run((it) => document.querySelector("[role=slider]").ariaValueNow === it, `${semitones}`));

  await send("Emulation.setDeviceMetricsOverride", { width: 1366, height: 768, deviceScaleFactor: 1, mobile: false });
  await run(slide, "Angle", 0);
  await click("Hold A4 at 0.80");
  await edgeOver(2);
  await howls("A4", 440);

  await mouse("mousePressed", 0);
  await isSmooth("a semitone down", () => mouse("mouseMoved", -1));
  await howls("G♯4", 416);
  await mouse("mouseMoved", -2);
  await howls("G4", 393);
  await mouse("mouseMoved", -3);
  await howls("G♯5", 832);
  await isSmooth("the spring", () => mouse("mouseReleased", -3));
  await howls("A4", 440);
  await mouse("mousePressed", 0);
  await mouse("mouseMoved", 1);
  await howls("A♯4", 466);
  await run(loseFocus);
  await bendIs("losing the focus takes the bar from the mouse", 0);
  await mouse("mouseReleased", 1);
  await run(regainFocus);

  await key("keyDown", "x");
  await bendIs("X pulls it up to its stop", 2);
  await run(loseFocus);
  await bendIs("losing the focus takes the bar from the key", 0);
  await run(regainFocus);
  await key("keyUp", "x");

  const muteTheOthers = async () => {
    for (let string = 2; string <= 6; string++) await click(`Mute string ${string}`);
  };
  await muteTheOthers();
  await click("String 1 at fret 5");
  await howls("A5", 880);
  await edgeOver(1);
  await isSmooth("a fret", () => click("String 1 at fret 4"));
  await howls("G♯5", 831);
  await muteTheOthers();

  // The meter holds all of this to the ceiling.
  await run(slide, "Gain", 11);
  await run(slide, "Volume", 100);
  await mouse("mousePressed", 0);
  for (let turn = 0; turn < 60; turn++) {
    await mouse("mouseMoved", turn % 2 === 0 ? -12 : 2);
    await click(`String ${1 + (turn % 6)} at fret ${1 + ((turn * 7) % 12)}`);
    await click(`Capo at fret ${1 + (turn % 12)}`);
    await sleep(10);
  }
  assert.equal(await run(() => document.querySelector(".mute").textContent), "F♯5");
  await edgeOver(1);
  await hears("it plays on with the capo at 12 and the bar 2 up", isHowling);
});
