// Opens the built page, and works it as a player would. All of this runs in Node.
import assert from "node:assert/strict";
import { setTimeout as sleep } from "node:timers/promises";
import { withChromium } from "./chromium.mjs";
import { boxOf, eavesdrop, press, setSlider } from "./in_page.mjs";

export const laptop = { width: 1366, height: 768, mobile: false };
export const phone = { width: 390, height: 750, mobile: true };

export async function eventually(what, check) {
  const deadline = Date.now() + 20_000;
  while (!(await check())) {
    assert(Date.now() < deadline, `it never happened that ${what}`);
    await sleep(50);
  }
  console.log(`ok: ${what}`);
}

function toolsFor(send) {
  const evaluate = async (inPage, args, userGesture) => {
    const expression = `(${inPage})(...${JSON.stringify(args)})`;
    const reply = await send("Runtime.evaluate", { expression, userGesture, awaitPromise: true, returnByValue: true });
    if (reply.exceptionDetails) throw new Error(reply.exceptionDetails.exception.description);
    return reply.result.value;
  };

  // Both call a function in the page. `run` counts as a gesture, which allows sound, and `look` doesn't.
  const run = (inPage, ...args) => evaluate(inPage, args, true);
  const look = (inPage, ...args) => evaluate(inPage, args, false);

  const useScreen = async (screen) => {
    await send("Emulation.setDeviceMetricsOverride", { ...screen, deviceScaleFactor: 1 });
    if (screen.mobile) await send("Emulation.setTouchEmulationEnabled", { enabled: true, maxTouchPoints: 5 });
  };

  // A page that's still opening may not answer.
  const untilDrawn = () =>
    eventually("the page is drawn", () =>
      look(() => !window.isOld && !!document.querySelector(".primary")).catch(() => false),
    );
  const reload = async () => {
    await look(() => (window.isOld = true));
    await send("Page.reload");
    await untilDrawn();
  };

  const click = async (label) => assert(await run(press, label), `there's no ${label}`);
  const slide = (label, value) => run(setSlider, label, value);

  // These give points of the window. `share` is how far across the element the point is.
  const placeOn = async (selector, share = 0.5) => {
    const { x, y, width, height } = await look(boxOf, selector);
    return { x: x + width * share, y: y + height / 2 };
  };
  const onString = (string) => placeOn(`.string:nth-child(${string}) .wire`);
  const onBar = (semitones) => placeOn("[role=slider]", (semitones + 12.5) / 15);

  // Each of these sends one event, by its name in DevTools. The mouse's place needn't be awaited first.
  const mouse = async (type, place, button = "left") =>
    send("Input.dispatchMouseEvent", { type, button, clickCount: 1, ...(await place) });
  const touch = (type, ...touchPoints) => send("Input.dispatchTouchEvent", { type, touchPoints });
  const key = (type, name) =>
    send("Input.dispatchKeyEvent", { type, key: name, code: name.length === 1 ? `Key${name.toUpperCase()}` : name });

  const pressKey = async (name) => {
    for (const type of ["keyDown", "keyUp"]) await key(type, name);
  };

  return {
    send, run, look, useScreen, untilDrawn, reload, click, slide, placeOn, onString, onBar, mouse, touch, key, pressKey,
  };
}

// Hands `play` the tools for a page that's drawn, and hasn't been touched.
export function withPage(play) {
  return withChromium(eavesdrop, async (send) => {
    const tools = toolsFor(send);
    await tools.untilDrawn();
    await play(tools);
  });
}
