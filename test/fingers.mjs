#!/usr/bin/env node
// Touches the built page in two ways that a page test can't: while a scroll is still coasting, and
// before the browser has allowed any sound.
import assert from "node:assert/strict";
import { setTimeout as sleep } from "node:timers/promises";
import { eventually, phone, withPage } from "./support/driving.mjs";
import { listen, setSlider } from "./support/in_page.mjs";
import { isHowling } from "./support/listening.mjs";

// Nothing here uses `run`, which counts as a gesture, so only a finger can allow the sound.
await withPage(async ({ look, useScreen, placeOn, touch }) => {
  const countMutes = () => look(() => document.querySelectorAll(".mute[aria-pressed=true]").length);

  await useScreen({ ...phone, height: 640 });
  await sleep(500);

  const guitar = { ...(await placeOn(".guitar")), id: 1 };
  const power = { ...(await placeOn(".primary")), id: 2 };
  await touch("touchStart", guitar);
  await touch("touchStart", guitar, power);
  assert(!(await look(() => navigator.userActivation.hasBeenActive)));
  await touch("touchEnd", power);
  await eventually("a second finger switches the sound on", async () => isHowling(await look(listen)));
  await touch("touchEnd");

  // The last mute is made long, so that it's under the finger wherever the page has coasted to.
  await look(() => {
    document.querySelector(".string:last-child .mute").style.cssText =
      "height: 9000px; align-self: start; position: relative; z-index: 2";
    addEventListener("touchstart", (event) => (window.wasCoasting = !event.cancelable));
  });
  const onTheMute = { x: (await placeOn(".mute")).x, y: 500 };
  const tap = async (place) => {
    await touch("touchStart", place);
    await sleep(60);
    await touch("touchEnd");
    await sleep(300);
  };
  const changesTheMute = async () => {
    const before = await countMutes();
    await tap(onTheMute);
    return (await countMutes()) !== before;
  };

  // On a busy machine the page may have stopped before the finger lands, so this tries again.
  const onlyStopsTheScroll = async (what, presses) => {
    await eventually(`a finger on ${what} stops the page coasting, and presses nothing`, async () => {
      await look(() => scrollTo(0, 1000));
      await touch("touchStart", { x: 300, y: 600 });

      // To wait for each move's reply would make it too slow for a flick, on a busy machine.
      const moves = [];
      for (let y = 550; y >= 200; y -= 50) {
        await sleep(10);
        moves.push(touch("touchMove", { x: 300, y }));
      }
      await Promise.all([...moves, touch("touchEnd")]);
      await sleep(100);
      const isPressed = await presses();
      if (!(await look(() => wasCoasting))) return false;
      assert(!isPressed, `stopping a scroll pressed ${what}`);
      return true;
    });
    assert(await presses(), `the next touch didn't press ${what}`);
  };
  await onlyStopsTheScroll("a mute", changesTheMute);

  // A string is different, since no scroll can start on it.
  await look(() => {
    const string = document.querySelector(".string:nth-child(5) .wire");
    string.style.cssText = document.querySelector(".string:last-child .mute").style.cssText;
    string.addEventListener("click", () => (window.wasClicked = true));
  });
  const onTheString = { x: (await placeOn(".string .wire")).x, y: 500 };
  await onlyStopsTheScroll("a string", async () => {
    await look(() => (window.wasClicked = false));
    await tap(onTheString);
    return look(() => wasClicked);
  });

  // These two are pinned to the window instead.
  const pin = (selector, top) =>
    look((it, y) => {
      document.querySelector(it).style.cssText = `position: fixed; left: 20px; top: ${y}px; width: 250px; z-index: 4`;
    }, selector, top);

  await pin("[aria-label=Volume]", 100);
  await onlyStopsTheScroll("a slider", async () => {
    await look(setSlider, "Volume", 20);
    await tap(await placeOn("[aria-label=Volume]"));
    return look(() => document.querySelector("[aria-label=Volume]").ariaValueText !== "20%");
  });

  // Each tap draws a new ring.
  await pin(".stage > svg", 150);
  await onlyStopsTheScroll("the guitar", async () => {
    await look(() => void (window.knock = document.querySelector(".knock")));
    await tap(await placeOn(".guitar .grip"));
    return look(() => document.querySelector(".knock") !== knock);
  });
});
