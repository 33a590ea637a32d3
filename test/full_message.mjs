#!/usr/bin/env node
// What doesn't fit in a message is cut off in whole characters, and the next key works.
import assert from "node:assert/strict";
import { withTab } from "./lib/chromium.mjs";
import { command, fields, read, ways } from "./lib/fields.mjs";

const full = "I😀 serial consoles and UART";

await withTab(async (tab) => {
  async function enterAtStart(field, message, way, text) {
    await tab.fill(field, message);
    await tab.press("Home");
    await ways[way](tab, text);
  }

  async function expectMessage(field, text, hasNotice) {
    const { selection, ...shown } = await read(tab, field);
    assert.deepEqual(shown, { text, count: `${text.length} of 28`, hasNotice, hasError: false });
  }

  await tab.load();
  for (const field of fields) {
    await enterAtStart(field, full, "picker", "🙂");
    await tab.press("x");
    await expectMessage(field, full, true);

    // Nothing went in, so there is still nothing before the caret.
    await enterAtStart(field, full, "input method", "你好");
    await tab.press("Backspace");
    await expectMessage(field, full, true);

    await enterAtStart(field, full, "picker", "🙂");
    await ways["input method"](tab, "你");
    await expectMessage(field, full, true);

    await enterAtStart(field, "😀 serial consoles and UART", "input method", "你好");
    await expectMessage(field, "你😀 serial consoles and UART", true);
    await tab.press("Backspace");
    await expectMessage(field, "😀 serial consoles and UART", false);
  }

  // There is room for three more units, and so for a part of each of these emoji.
  const roomy = "😀 serial console or UART";
  for (const way in ways) {
    for (const [text, kept] of [["🇫🇷", ""], ["a🇫🇷", "a"], ["👨‍👩‍👧", ""], ["a👍🏽b", "a"], ["ab🙂", "ab"]]) {
      await enterAtStart(fields[0], roomy, way, text);
      await expectMessage(fields[0], kept + roomy, true);
    }
  }

  await enterAtStart(fields[0], "UART".repeat(5), "paste", "a\r\nb\n👨‍👩‍👧\n");
  await expectMessage(fields[0], "a b " + "UART".repeat(5), true);

  // Undo takes back an entry that was cut, but nothing that the other field has since replaced.
  await tab.load();
  await enterAtStart(fields[0], roomy, "picker", "a🇫🇷");
  await command(tab, "undo");
  await expectMessage(fields[0], roomy, false);
  await tab.fill(fields[1], "Hi");
  for (let count = 0; count < 3; count++) await command(tab, "undo");
  await expectMessage(fields[0], roomy, false);
});
