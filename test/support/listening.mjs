// Opens the built page, and listens to what it really sends to the loudspeakers. A page test can't,
// because its clock doesn't drive the audio thread.
import assert from "node:assert/strict";
import { writeFileSync } from "node:fs";
import { setTimeout as sleep } from "node:timers/promises";
import { findChromium, withPage } from "./chromium.mjs";

// This runs in the page. It copies whatever is connected to the loudspeakers into an analyser, the
// rig's own output into another, and both into the meter.
export function eavesdrop() {
  const addModule = Worklet.prototype.addModule;
  Worklet.prototype.addModule = async function (...args) {
    await addModule.call(this, "/support/meter.mjs");
    return addModule.call(this, ...args);
  };

  const connect = AudioNode.prototype.connect;
  AudioNode.prototype.connect = function (target, ...rest) {
    const { context } = this;
    window.meter ??= new AudioWorkletNode(context, "meter", { numberOfInputs: 2, numberOfOutputs: 0 });
    if (target instanceof AudioDestinationNode) {
      window.ear ??= new AnalyserNode(context, { fftSize: 8192, smoothingTimeConstant: 0 });
      connect.call(this, window.ear);
      connect.call(this, window.meter, 0, 1);
    }
    if (this instanceof AudioWorkletNode) {
      window.rigEar ??= new AnalyserNode(context);
      connect.call(this, window.rigEar);
      connect.call(this, window.meter, 0, 0);
    }
    return connect.call(this, target, ...rest);
  };
}

// So do these. This one gives the peak and the strongest pitch of the last sixth of a second.
export function listen() {
  if (!window.ear) return { peak: 0, hertz: 0 };
  const samples = new Float32Array(ear.fftSize);
  const spectrum = new Float32Array(ear.frequencyBinCount);
  ear.getFloatTimeDomainData(samples);
  ear.getFloatFrequencyData(spectrum);
  return {
    peak: Math.max(...samples.map(Math.abs)),
    hertz: (spectrum.indexOf(Math.max(...spectrum)) * ear.context.sampleRate) / ear.fftSize,
  };
}

export function readMeter() {
  return new Promise((resolve) => {
    meter.port.onmessage = ({ data }) => resolve(data);
    meter.port.postMessage("read");
  });
}

export function isRigSilent() {
  const samples = new Float32Array(rigEar.fftSize);
  rigEar.getFloatTimeDomainData(samples);
  return samples.every((sample) => sample === 0);
}

export function press(label) {
  const buttons = [...document.querySelectorAll("button, input[type=radio]")];
  const button = buttons.find((it) => (it.ariaLabel ?? it.textContent).trim().startsWith(label));
  button?.click();
  return button !== undefined;
}

export function slide(label, value) {
  const slider = document.querySelector(`input[aria-label=${label}]`);
  slider.value = value;
  slider.dispatchEvent(new Event("input", { bubbles: true }));
}

// Notes the moment at which the rig first reports each string stirred by more than `least`.
export function watchStrings(least) {
  window.watcher?.disconnect();
  window.stirred = [];
  window.watcher = new MutationObserver(() => {
    for (let string = 6; string >= 1; string--) {
      const level = document.querySelector(`.string:nth-child(${string}) .lamp`).style.getPropertyValue("--level");
      if (level > least && !stirred.some((it) => it.string === string)) stirred.push({ string, at: performance.now() });
    }
  });
  watcher.observe(document.querySelector(".board"), { subtree: true, attributeFilter: ["style"] });
}

export function placeOnString(string) {
  const { x, y, width, height } = document.querySelector(`.string:nth-child(${string}) .wire`).getBoundingClientRect();
  return { x: x + width / 2, y: y + height / 2 };
}

// A frame that takes the focus blurs the window for real, and leaves the tab showing.
export function loseFocus() {
  document.body.appendChild(document.createElement("iframe")).contentWindow.focus();
}

export function regainFocus() {
  document.querySelector("iframe").remove();
  window.focus();
}

export async function eventually(what, check) {
  const deadline = Date.now() + 20_000;
  while (!(await check())) {
    assert(Date.now() < deadline, `it never happened that ${what}`);
    await sleep(50);
  }
  console.log(`ok: ${what}`);
}

export const isHowling = ({ peak }) => peak > 0.05;

export function listenForClicks(run) {
  // This goes by the sound's own clock, which falls behind on a busy machine.
  const edgeOver = async (seconds, act) => {
    await run(readMeter);
    await act?.();
    const end = (await run(() => ear.context.currentTime)) + seconds;
    while ((await run(() => ear.context.currentTime)) < end) await sleep(20);
    return (await run(readMeter)).edge;
  };

  const isSmooth = async (what, act) => {
    const before = await edgeOver(0.2);
    const during = await edgeOver(1.5, act);
    const times = during / Math.max(before, await edgeOver(0.2));
    assert(times <= 2, `${what} is ${times.toFixed(1)} times as sharp as the steady sound`);
    console.log(`ok: ${what} is ${times.toFixed(1)} times as sharp`);
  };

  return { edgeOver, isSmooth };
}

// Switches the page on and hands it to `play`. Whatever that does, every sample has to be under the
// ceiling, and no larger than the rig made it.
export async function withSound(play) {
  const chromium = findChromium();
  if (!chromium) return writeFileSync(process.env.SKIP_FILE, "There's no Chromium.");

  await withPage(chromium, process.env.SITE, eavesdrop, async (run, send) => {
    const hears = (what, test) => eventually(what, async () => test(await run(listen)));
    await eventually("it can be switched on", () => run(press, "Switch on").catch(() => false));
    await hears("it howls", isHowling);
    await play({ run, send, hears });

    const { peak, mostRaised } = await run(readMeter);
    assert(isHowling({ peak }), "the meter heard nothing");
    assert(peak <= 0.5, `a peak of ${peak} is over the ceiling`);
    assert(mostRaised <= 1e-6, `a sample was raised by ${mostRaised} after the limiter`);
    console.log(`ok: no sample was raised, and the peak was ${peak.toFixed(3)}`);
  });
}
