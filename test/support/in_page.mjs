// Every function here runs in the page, and is passed to `run` or `look`. Only its own text is sent
// there, so it can't call another.

// Copies whatever is connected to the loudspeakers into an analyser, the rig's own output into
// another, and both into the meter.
export function eavesdrop() {
  const addModule = Worklet.prototype.addModule;
  Worklet.prototype.addModule = async function (...args) {
    await addModule.call(this, "/support/meter.mjs");
    return addModule.call(this, ...args);
  };

  const connect = AudioNode.prototype.connect;
  AudioNode.prototype.connect = function (target, ...rest) {
    const { context } = this;
    window.meter ??= new AudioWorkletNode(context, "meter", { numberOfInputs: 2, numberOfOutputs: 0 });
    if (target instanceof AudioDestinationNode) {
      window.ear ??= new AnalyserNode(context, { fftSize: 8192, smoothingTimeConstant: 0 });
      connect.call(this, window.ear);
      connect.call(this, window.meter, 0, 1);
    }
    if (this instanceof AudioWorkletNode) {
      window.rigEar ??= new AnalyserNode(context);
      connect.call(this, window.rigEar);
      connect.call(this, window.meter, 0, 0);
    }
    return connect.call(this, target, ...rest);
  };
}

// Gives the peak and the strongest pitch of the last sixth of a second.
export function listen() {
  if (!window.ear) return { peak: 0, hertz: 0 };
  const samples = new Float32Array(ear.fftSize);
  const spectrum = new Float32Array(ear.frequencyBinCount);
  ear.getFloatTimeDomainData(samples);
  ear.getFloatFrequencyData(spectrum);
  return {
    peak: Math.max(...samples.map(Math.abs)),
    hertz: (spectrum.indexOf(Math.max(...spectrum)) * ear.context.sampleRate) / ear.fftSize,
  };
}

export function readMeter() {
  return new Promise((resolve) => {
    meter.port.onmessage = ({ data }) => resolve(data);
    meter.port.postMessage("read");
  });
}

export function isRigSilent() {
  const samples = new Float32Array(rigEar.fftSize);
  rigEar.getFloatTimeDomainData(samples);
  return samples.every((sample) => sample === 0);
}

export function press(label) {
  const buttons = [...document.querySelectorAll("button, input[type=radio]")];
  const button = buttons.find((it) => (it.ariaLabel ?? it.textContent).trim().startsWith(label));
  button?.click();
  return button !== undefined;
}

export function setSlider(label, value) {
  const slider = document.querySelector(`input[aria-label=${label}]`);
  slider.value = value;
  slider.dispatchEvent(new Event("input", { bubbles: true }));
}

// Notes the moment at which the rig first reports each string stirred by more than `least`.
export function watchStrings(least) {
  window.watcher?.disconnect();
  window.stirred = [];
  window.watcher = new MutationObserver(() => {
    for (let string = 6; string >= 1; string--) {
      const level = document.querySelector(`.string:nth-child(${string}) .lamp`).style.getPropertyValue("--level");
      if (level > least && !stirred.some((it) => it.string === string)) stirred.push({ string, at: performance.now() });
    }
  });
  watcher.observe(document.querySelector(".board"), { subtree: true, attributeFilter: ["style"] });
}

export function stirredStrings() {
  return stirred.map((it) => it.string).join(" ");
}

export function textOf(selector) {
  return document.querySelector(selector).textContent;
}

// Gives the caption and the ruler's meters in each frame of the next few seconds. As on the page's own
// clock, a frame that a busy machine holds up counts for a tenth of a second at most.
export async function watchFrames(seconds) {
  const frames = [];
  let last = await new Promise(requestAnimationFrame);
  for (let left = 1000 * seconds; left > 0; ) {
    const text = (selector) => document.querySelector(selector).textContent;
    frames.push({ caption: text(".caption"), meters: parseFloat(text(".ruler")) });
    const now = await new Promise(requestAnimationFrame);
    left -= Math.min(now - last, 100);
    last = now;
  }
  return frames;
}

// Counts the taps from now on, in `taps`. Each draws a new ring on the guitar.
export function countTaps() {
  window.taps = 0;
  new MutationObserver((changes) => {
    window.taps += changes.flatMap((it) => [...it.addedNodes]).filter((node) => node.matches?.(".knock")).length;
  }).observe(document.querySelector(".guitar"), { childList: true });
}

export function bend() {
  return document.querySelector("[role=slider]").ariaValueNow;
}

export function boxOf(selector) {
  return document.querySelector(selector).getBoundingClientRect().toJSON();
}

// A frame that takes the focus blurs the window for real, and leaves the tab showing.
export function loseFocus() {
  document.body.appendChild(document.createElement("iframe")).contentWindow.focus();
}

export function regainFocus() {
  document.querySelector("iframe").remove();
  window.focus();
}
