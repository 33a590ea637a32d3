#!/usr/bin/env node
// Each new drawing in "Your own garbage" starts with its first edge in view. A page test has no scroll
// bar to take room from the drawing.
import assert from "node:assert/strict";
import { withTab } from "./lib/chromium.mjs";

async function show(tab, speed, board) {
  for (const [buttons, name] of [[".speeds button", speed], [".scores button", board]]) {
    await tab.run((buttons, name) => {
      const isNamed = (button) => (button.ariaLabel ?? button.textContent).startsWith(name);
      Array.from(document.querySelectorAll(buttons)).find(isNamed).click();
    }, `#own ${buttons}`, name);
    await tab.settle();
  }
}

// Where the trace first falls, and where the first dot ends, from the left of the screen.
function measure(tab) {
  return tab.run(() => {
    const screen = document.querySelector("#own .screen");
    const { left, width } = screen.getBoundingClientRect();
    const trace = screen.querySelector(".trace");
    const corners = Array.from(trace.points);
    const fall = corners.find((corner) => corner.y !== corners[0].y);
    const dot = screen.querySelector("circle")?.getBoundingClientRect();
    return {
      width,
      edge: fall.matrixTransform(trace.getScreenCTM()).x - left,
      dot: dot && [dot.left - left, dot.right - left],
      scrollBar: innerWidth - document.documentElement.clientWidth,
    };
  });
}

await withTab(async (tab) => {
  for (const windowWidth of [500, 700, 960, 1200, 390]) {
    const isPhone = windowWidth === 390;
    await tab.resize(windowWidth, 800, { isPhone });
    await tab.load();
    await show(tab, "115200", "1200 8N1");
    const { width, edge, dot, scrollBar } = await measure(tab);
    assert.equal(scrollBar > 0, !isPhone);
    for (const x of [edge, ...dot]) assert.ok(0 < x && x < width, `${x} is out of view at ${windowWidth}`);
  }

  // These are on both sides of each width at which the layout changes. The boards go from far slower
  // than the console to far faster.
  const pairs = [["115200", "1200 8E1"], ["57600", "2400 8N1"], ["9600", "9600 8O1"], ["1200", "115200 8N1"]];
  for (const hasScrollBars of [true, false]) {
    await tab.resize(1200, 800, { hasScrollBars });
    await tab.load();
    await tab.fill("#own .message input", "Hi");
    for (const windowWidth of [250, 311, 320, 640, 641, 801, 1079, 1080, 1096, 1920]) {
      await tab.resize(windowWidth, 800, { hasScrollBars });
      for (const [speed, board] of pairs) {
        await show(tab, speed, board);
        const { width, edge } = await measure(tab);
        assert.ok(0 < edge && edge < width, `the edge of ${board} for ${speed} is at ${edge} of ${windowWidth}`);
        await tab.run(() => document.querySelector("#own .screen").scrollBy(5000, 0));
      }
    }
  }
});
