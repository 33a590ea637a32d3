#!/usr/bin/env node
// However a message is edited, there is no error, and it has only whole characters that were entered.
import assert from "node:assert/strict";
import { withTab } from "./lib/chromium.mjs";
import { command, fields, read, ways } from "./lib/fields.mjs";

const limit = 28;
const alphabet = ["a", " ", "é", "你", "😀", "🙂", "❤️", "👍🏽", "🇫🇷", "🇯🇵", "👨‍👩‍👧", "1️⃣"];

// The edits are the same on every run, unless a seed is given.
let seed = Number(process.argv[2] ?? 1);
const below = (count) => (seed = (seed * 48271) % 2147483647) % count;
const oneOf = (choices) => choices[below(choices.length)];

const charactersOf = (text) => Array.from(new Intl.Segmenter().segment(text), (part) => part.segment);

// Makes one edit. If that enters text, it returns what the message should then be.
async function edit(tab, field, { text, selection }) {
  const kind = below(10);
  if (kind < 2) await tab.press(oneOf(["Home", "End", "ArrowLeft", "ArrowRight"]), { shift: below(3) === 0 });
  else if (kind < 3) await tab.press(oneOf(["Backspace", "Delete"]));
  else if (kind < 4) await command(tab, oneOf(["undo", "undo", "redo", "cut"]));
  else {
    const way = kind < 5 ? "key" : oneOf(Object.keys(ways));
    const entered = way === "key" ? ["a"] : Array.from({ length: 1 + below(3) }, () => oneOf(alphabet));
    console.log(`${field}: ${way} enters "${entered.join("")}" at ${selection} of "${text}"`);
    await (way === "key" ? tab.press("a") : ways[way](tab, entered.join("")));

    const [from, to] = way === "drop" ? [0, 0] : selection;
    const outcome = () => text.slice(0, from) + entered.join("") + text.slice(to);
    while (outcome().length > limit) entered.pop();
    return outcome();
  }
}

await withTab(async (tab) => {
  await tab.load();
  for (const field of fields) {
    await tab.fill(field, "a😀🇫🇷你 👨‍👩‍👧👍🏽a🙂");
    let shown = await read(tab, field);
    for (let step = 0; step < 100; step++) {
      const expected = await edit(tab, field, shown);
      shown = await read(tab, field);
      const { text, selection } = shown;
      assert.ok(!shown.hasError, "the page shows an error");
      assert.equal(text, expected ?? text);
      assert.ok(text.length <= limit && shown.count === `${text.length} of ${limit}`, shown.count);
      for (const part of [text, ...selection.map((end) => text.slice(0, end))]) {
        const isWhole = charactersOf(part).every((character) => alphabet.includes(character));
        assert.ok(isWhole, `a character is split in "${text}", or by the selection ${selection}`);
      }
    }
  }
});
