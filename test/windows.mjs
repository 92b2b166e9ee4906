#!/usr/bin/env node
// In windows from 320 by 300 up, scrolling reaches every control and warning, and lets the preview
// and the list of rows each fill half the height.
import assert from "node:assert/strict";
import { built, page, withTab } from "./chromium.mjs";

// These are on both sides of each width at which the layout changes.
const windows = [
  [320, 300], [320, 568], [390, 844], [667, 331], [683, 325], [760, 480], [999, 300], [1000, 300],
  [1280, 480], [1280, 720],
];

// Runs in the page. It scrolls only what a person can, and lists what's still out of reach.
async function faultsIn(scope) {
  await Promise.allSettled(document.getAnimations().map((it) => it.finished));
  await new Promise(requestAnimationFrame);

  const screen = new DOMRect(0, 0, innerWidth, innerHeight);
  const middleOf = (box) => ({ x: box.x + box.width / 2, y: box.y + box.height / 2 });
  const showsAt = (element, x, y) => element.contains(document.elementFromPoint(x, y));

  function bringUp(element) {
    for (let box = element.parentElement; box; box = box.parentElement) {
      const isPage = box === document.documentElement;
      const scrolls = isPage ? /visible|auto/ : /auto|scroll/;
      if (!scrolls.test(getComputedStyle(box).overflowY)) continue;
      const frame = isPage ? screen : box.getBoundingClientRect();
      const [from, to] = [middleOf(element.getBoundingClientRect()), middleOf(frame)];
      box.scrollBy(from.x - to.x, from.y - to.y);
    }
  }

  const faults = [], wanted = "button, input, textarea, .alarm p, .note";
  for (const element of document.querySelectorAll(`${scope} :is(${wanted})`)) {
    if (!element.checkVisibility() || element.disabled || element.type === "file") continue;
    bringUp(element);
    const { x, y } = middleOf(element.getBoundingClientRect());
    if (!showsAt(element, x, y)) faults.push(element.ariaLabel ?? element.outerHTML);
  }

  for (const element of document.querySelectorAll(`${scope} :is(.stage, .scroller)`)) {
    bringUp(element);
    const { x } = middleOf(element.getBoundingClientRect());
    const shown = [...Array(innerHeight).keys()].filter((y) => showsAt(element, x, y)).length;
    if (shown < innerHeight / 2) faults.push(`.${element.className} fills ${shown} pixels`);
  }

  if (document.documentElement.scrollWidth > innerWidth) faults.push("the page is too wide");
  return faults;
}

await withTab(built, async ({ run, until, click, visit }) => {
  for (const [width, height] of windows) {
    console.log(`Everything can be reached at ${width} by ${height}.`);
    const check = async (scope = ".app") => assert.deepEqual(await run(faultsIn, scope), []);
    const turnTo = (side) => width < 1000 && click(side);
    const openRow = (row) => run((at) => document.querySelectorAll(".summary")[at].click(), row);

    async function checkPopup(opener, scope) {
      await run((label) => [...document.querySelectorAll("button")]
        .find((it) => (it.ariaLabel ?? it.textContent.trim()) === label)
        .scrollIntoView({ block: "center" }), opener);
      await click(opener);
      await until((it) => !!document.querySelector(`${it} button`), scope);
      await check(scope);
    }

    // The page stays where it is, with the limit and its warning.
    async function setLimit(bytes) {
      const place = () => document.querySelector(".gauge").getBoundingClientRect().y;
      await run(() => document.querySelector(".gauge").scrollIntoView({ block: "nearest" }));
      const before = await run(place);
      await run((value) => {
        const field = document.querySelector("[aria-label='Limit in bytes']");
        field.value = value;
        field.dispatchEvent(new Event("change", { bubbles: true }));
      }, bytes);
      await until(() => !!document.querySelector("#cut"));
      await run(() => new Promise(requestAnimationFrame));
      assert.equal(await run(place), before);
    }

    await visit(page, width, height);
    for (const control of ["File", "Start from the example", "Replace"]) await click(control);
    await until(() => document.querySelectorAll(".summary").length === 7);
    await check();
    for (const row of [1, 6, 3]) {
      await openRow(row);
      await check();
    }

    await checkPopup("Add to column 3", ":popover-open");
    await click("Picture");
    await check();

    await turnTo("Preview");
    await setLimit(3000);
    for (const form of ["Wide", "Narrow", "Plain text", "HTML"]) {
      await click(form);
      await check();
    }

    await checkPopup("Style", ":popover-open");
    await click("Style");
    await checkPopup("File", ":popover-open");
    await checkPopup("Open a draft…", "dialog[open]");
    await click("Cancel");
    await click("File");
    await checkPopup("Start a blank newsletter", "dialog[open]");
    await click("Replace");

    // Now there are both warnings.
    await setLimit(500);
    await check();
    await turnTo("Write");
    await check();
  }
});
