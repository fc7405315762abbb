#!/usr/bin/env node
// Touches the built page in two ways that a page test can't: while a scroll is still coasting, and
// before the browser has allowed any sound.
import assert from "node:assert/strict";
import { writeFileSync } from "node:fs";
import { setTimeout as sleep } from "node:timers/promises";
import { findChromium, withPage } from "./support/chromium.mjs";
import { eavesdrop, eventually, isHowling, listen } from "./support/listening.mjs";

const chromium = findChromium();
if (!chromium) {
  writeFileSync(process.env.SKIP_FILE, "There's no Chromium.");
  process.exit(0);
}

await withPage(chromium, process.env.SITE, eavesdrop, async (_, send) => {
  // Unlike the usual `run`, this doesn't count as a gesture, so only a finger can allow the sound.
  const look = async (inPage, ...args) => {
    const expression = `(${inPage})(...${JSON.stringify(args)})`;
    return (await send("Runtime.evaluate", { expression, returnByValue: true })).result.value;
  };
  const touch = (type, ...touchPoints) => send("Input.dispatchTouchEvent", { type, touchPoints });
  const middleOf = (selector) =>
    look((it) => {
      const { x, y, width, height } = document.querySelector(it).getBoundingClientRect();
      return { x: x + width / 2, y: y + height / 2 };
    }, selector);
  const countMutes = () => look(() => document.querySelectorAll(".mute[aria-pressed=true]").length);

  await send("Emulation.setDeviceMetricsOverride", { width: 390, height: 640, deviceScaleFactor: 1, mobile: true });
  await send("Emulation.setTouchEmulationEnabled", { enabled: true, maxTouchPoints: 5 });
  await eventually("the page is drawn", () => look(() => !!document.querySelector(".primary")));
  await sleep(500);

  const guitar = { ...(await middleOf(".guitar")), id: 1 };
  const power = { ...(await middleOf(".primary")), id: 2 };
  await touch("touchStart", guitar);
  await touch("touchStart", guitar, power);
  assert(!(await look(() => navigator.userActivation.hasBeenActive)));
  await touch("touchEnd", power);
  await eventually("a second finger switches the sound on", async () => isHowling(await look(listen)));
  await touch("touchEnd");

  // The last mute is made long, so that it's under the finger wherever the page has coasted to.
  await look(() => {
    document.querySelector(".string:last-child .mute").style.cssText =
      "height: 9000px; align-self: start; position: relative; z-index: 2";
    addEventListener("touchstart", (event) => (window.wasCoasting = !event.cancelable));
  });
  const onTheMute = { x: (await middleOf(".mute")).x, y: 500 };
  const changesTheMute = async () => {
    const before = await countMutes();
    await touch("touchStart", onTheMute);
    await sleep(60);
    await touch("touchEnd");
    await sleep(300);
    return (await countMutes()) !== before;
  };

  // On a busy machine the page may have stopped before the finger lands, so this tries again.
  const onlyStopsTheScroll = async (what, presses) => {
    await eventually(`a finger on ${what} stops the page coasting, and presses nothing`, async () => {
      await look(() => scrollTo(0, 1000));
      await touch("touchStart", { x: 300, y: 600 });

      // To wait for each move's reply would make it too slow for a flick, on a busy machine.
      const moves = [];
      for (let y = 550; y >= 200; y -= 50) {
        await sleep(10);
        moves.push(touch("touchMove", { x: 300, y }));
      }
      await Promise.all([...moves, touch("touchEnd")]);
      await sleep(100);
      const isPressed = await presses();
      if (!(await look(() => wasCoasting))) return false;
      assert(!isPressed, `stopping a scroll pressed ${what}`);
      return true;
    });
    assert(await presses(), `the next touch didn't press ${what}`);
  };
  await onlyStopsTheScroll("a mute", changesTheMute);

  // A string is different, since no scroll can start on it.
  await look(() => {
    const string = document.querySelector(".string:nth-child(5) .wire");
    string.style.cssText = document.querySelector(".string:last-child .mute").style.cssText;
    string.addEventListener("click", () => (window.wasClicked = true));
  });
  const onTheString = { x: (await middleOf(".string .wire")).x, y: 500 };
  await onlyStopsTheScroll("a string", async () => {
    await look(() => (window.wasClicked = false));
    await touch("touchStart", onTheString);
    await sleep(60);
    await touch("touchEnd");
    await sleep(300);
    return look(() => wasClicked);
  });
});
