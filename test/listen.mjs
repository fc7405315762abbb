#!/usr/bin/env node
// Listens to what the built page really sends to the loudspeakers. A page test can't, because its
// clock doesn't drive the audio thread.
import assert from "node:assert/strict";
import { writeFileSync } from "node:fs";
import { setTimeout as sleep } from "node:timers/promises";
import { findChromium, withPage } from "./support/chromium.mjs";

// This runs in the page. It copies whatever is connected to the loudspeakers into an analyser, and
// the rig's own output into another.
function eavesdrop() {
  const connect = AudioNode.prototype.connect;
  AudioNode.prototype.connect = function (target, ...rest) {
    if (target instanceof AudioDestinationNode) {
      window.ear ??= new AnalyserNode(this.context, { fftSize: 8192, smoothingTimeConstant: 0 });
      connect.call(this, window.ear);
    }
    if (this instanceof AudioWorkletNode) {
      window.rigEar ??= new AnalyserNode(this.context);
      connect.call(this, window.rigEar);
    }
    return connect.call(this, target, ...rest);
  };
}

// So does this, which gives the peak and the strongest pitch of the last sixth of a second.
function listen() {
  if (!window.ear) return { peak: 0, hertz: 0 };
  const samples = new Float32Array(ear.fftSize);
  const spectrum = new Float32Array(ear.frequencyBinCount);
  ear.getFloatTimeDomainData(samples);
  ear.getFloatFrequencyData(spectrum);
  return {
    peak: Math.max(...samples.map(Math.abs)),
    hertz: (spectrum.indexOf(Math.max(...spectrum)) * ear.context.sampleRate) / ear.fftSize,
  };
}

function isRigSilent() {
  const samples = new Float32Array(rigEar.fftSize);
  rigEar.getFloatTimeDomainData(samples);
  return samples.every((sample) => sample === 0);
}

function press(label) {
  const buttons = [...document.querySelectorAll("button")];
  const button = buttons.find((it) => (it.ariaLabel ?? it.textContent).trim().startsWith(label));
  button?.click();
  return button !== undefined;
}

function slide(label, value) {
  const slider = document.querySelector(`input[aria-label=${label}]`);
  slider.value = value;
  slider.dispatchEvent(new Event("input", { bubbles: true }));
}

async function eventually(what, check) {
  const deadline = Date.now() + 20_000;
  while (!(await check())) {
    assert(Date.now() < deadline, `it never happened that ${what}`);
    await sleep(50);
  }
  console.log(`ok: ${what}`);
}

const chromium = findChromium();
if (!chromium) {
  writeFileSync(process.env.SKIP_FILE, "There's no Chromium.");
  process.exit(0);
}

await withPage(chromium, process.env.SITE, eavesdrop, async (run, send) => {
  const hears = (what, test) =>
    eventually(what, async () => {
      const sound = await run(listen);
      assert(sound.peak <= 0.5, `a peak of ${sound.peak} is over the ceiling`);
      return test(sound);
    });
  const isHowling = ({ peak }) => peak > 0.05;
  const muteAll = async () => {
    for (let string = 1; string <= 6; string++) assert(await run(press, `Mute string ${string}`));
  };

  await eventually("it can be switched on", () => run(press, "Switch on").catch(() => false));
  await hears("it howls", isHowling);
  await eventually("the strings show it", () => run(() => !!document.querySelector(".is-feeding")));

  assert(await run(press, "Hold A4"));
  await hears("the A4 mark gives 440 Hz", (sound) => isHowling(sound) && Math.abs(sound.hertz - 440) < 6);

  await muteAll();
  await hears("six mutes leave only the hiss", ({ peak }) => peak > 0 && peak < 0.002);
  await muteAll();
  await hears("the howl grows back", isHowling);

  await run(slide, "Gain", 11);
  await run(slide, "Volume", 100);
  await hears("it's loud at its loudest, but under the ceiling", ({ peak }) => peak > 0.35);

  assert(await run(press, "Silence"));
  await hears("Silence leaves nothing at all", ({ peak }) => peak === 0);
  await eventually("the rig has stopped, and isn't just turned down", () => run(isRigSilent));
  await sleep(500);
  assert.equal((await run(listen)).peak, 0);

  assert(await run(press, "Switch on"));
  await hears("it howls again", isHowling);

  await send("Input.dispatchKeyEvent", { type: "keyDown", key: "Escape", code: "Escape" });
  await hears("Escape silences it too", ({ peak }) => peak === 0);
});
