#!/usr/bin/env node
// With forced colors, as in Windows' contrast themes, the figures keep their own and the prose doesn't.
import assert from "node:assert/strict";
import { withTab } from "./lib/chromium.mjs";

const [red, green, blue, yellow, violet] =
  ["255, 130, 120", "125, 240, 164", "95, 212, 255", "255, 201, 77", "220, 155, 255"].map((rgb) => `rgb(${rgb})`);

async function open(tab, theme, forcedColors) {
  const features = [
    { name: "prefers-color-scheme", value: theme },
    { name: "forced-colors", value: forcedColors },
  ];
  await tab.send("Emulation.setEmulatedMedia", { features });
  await tab.load();
}

async function checkColors(tab, theme) {
  const all = (selector, property, pseudo = null) =>
    tab.run(
      (selector, property, pseudo) =>
        Array.from(document.querySelectorAll(selector), (one) => getComputedStyle(one, pseudo)[property]),
      selector, property, pseudo,
    );
  const first = async (selector, property) => (await all(selector, property))[0];

  await open(tab, theme, "none");
  const band = await first("#opening .safe", "backgroundColor");
  await open(tab, theme, "active");
  assert.equal(await first("#opening .groove", "backgroundColor"), "rgb(43, 58, 74)");
  assert.equal(await first("#opening .safe", "backgroundColor"), band);

  const letters = Array.from("Hello, world!", (letter) => (", !".includes(letter) ? green : red));
  assert.deepEqual(await all("#opening samp span", "color"), letters);

  // The bits and the words "framing error" are light, on a dark screen.
  assert.equal(await first("#opening .screen", "backgroundColor"), "rgb(10, 16, 23)");
  assert.equal(await first("#opening .sent-bit:not(.framing) text", "fill"), yellow);
  assert.equal(await first("#opening tspan", "fill"), "rgb(232, 239, 246)");

  assert.deepEqual(await all("#bench .toolbar li", "color", "::before"), [blue, red, violet]);
  assert.equal(await first("#bench .sample circle", "fill"), blue);

  const ink = theme === "light" ? "rgb(0, 0, 0)" : "rgb(255, 255, 255)";
  assert.deepEqual(new Set(await all("h1, .prose p, figcaption", "color")), new Set([ink]));
}

// A picture of each figure in use, and then with each kind of control in focus.
async function pictures(tab, theme, forcedColors) {
  await open(tab, theme, forcedColors);
  await tab.fill("#bench .message input", "Hé!");
  await tab.run(() => {
    document.querySelector("#mystery [role=switch]").click();
    for (const button of document.querySelectorAll("#mystery .offered button")) button.click();
  });
  await tab.press("ArrowRight");

  const taken = new Map();
  const figures = await tab.run(() => Array.from(document.querySelectorAll("figure"), (one) => `#${one.id}`));
  const controls = ["[type=range]", "[role=switch]", "[role=tab][aria-selected=true]", "#mystery .key", "#noise svg"];
  for (const selector of [...figures, ...controls]) {
    const clip = await tab.run(async (selector) => {
      const element = document.querySelector(selector);
      document.activeElement.blur();
      element.focus();
      const panel = element.closest("figure").querySelector(".panel");
      panel.scrollIntoView();
      await new Promise(requestAnimationFrame);
      for (const animation of document.getAnimations()) animation.finish();

      // The page shows through at the panel's round corners.
      const { x, y, width, height } = panel.getBoundingClientRect();
      return { x: x + 8, y: y + scrollY + 8, width: width - 16, height: height - 16, scale: 1 };
    }, selector);
    taken.set(selector, (await tab.send("Page.captureScreenshot", { clip })).data);
  }

  return taken;
}

async function checkPictures(tab, theme) {
  const usual = await pictures(tab, theme, "none");
  const forced = await pictures(tab, theme, "active");
  const changed = [...usual.keys()].filter((selector) => forced.get(selector) !== usual.get(selector));
  assert.deepEqual(changed, [], `forced colors change ${changed.join(", ")} in a ${theme} theme`);
}

await withTab(async (tab) => {
  // The browser outlines its own scroll bars in a contrast theme, so the pictures leave them out.
  await tab.resize(1280, 1400, { hasScrollBars: false });
  for (const theme of ["light", "dark"]) {
    await checkPictures(tab, theme);
    await checkColors(tab, theme);
  }
});
