// Listens to what the built page really sends to the loudspeakers. A page test can't, because its
// clock doesn't drive the audio thread. All of this runs in Node.
import assert from "node:assert/strict";
import { setTimeout as sleep } from "node:timers/promises";
import { eventually, withPage } from "./driving.mjs";
import { listen, readMeter } from "./in_page.mjs";

export const isHowling = ({ peak }) => peak > 0.05;

function earsFor(run) {
  const hears = (what, test) => eventually(what, async () => test(await run(listen)));
  const howls = (note, hertz) =>
    hears(`${note} howls`, (sound) => isHowling(sound) && Math.abs(sound.hertz - hertz) < 6);

  // This goes by the sound's own clock, which falls behind on a busy machine.
  const edgeOver = async (seconds, act) => {
    await run(readMeter);
    await act?.();
    const end = (await run(() => ear.context.currentTime)) + seconds;
    while ((await run(() => ear.context.currentTime)) < end) await sleep(20);
    return (await run(readMeter)).edge;
  };

  const isSmooth = async (what, act) => {
    const before = await edgeOver(0.2);
    const during = await edgeOver(1.5, act);
    const times = during / Math.max(before, await edgeOver(0.2));
    assert(times <= 2, `${what} is ${times.toFixed(1)} times as sharp as the steady sound`);
    console.log(`ok: ${what} is ${times.toFixed(1)} times as sharp`);
  };

  return { hears, howls, edgeOver, isSmooth };
}

// Switches the page on, and hands `play` its tools along with those for listening. Whatever that
// does, every sample has to be under the ceiling, and no larger than the rig made it.
export function withSound(play) {
  return withPage(async (tools) => {
    const { run, click } = tools;
    const ears = earsFor(run);
    await click("Switch on");
    await ears.hears("it howls", isHowling);
    await play({ ...tools, ...ears });

    const { peak, mostRaised } = await run(readMeter);
    assert(isHowling({ peak }), "the meter heard nothing");
    assert(peak <= 0.5, `a peak of ${peak} is over the ceiling`);
    assert(mostRaised <= 1e-6, `a sample was raised by ${mostRaised} after the limiter`);
    console.log(`ok: no sample was raised, and the peak was ${peak.toFixed(3)}`);
  });
}
