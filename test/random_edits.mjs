#!/usr/bin/env node
// However a message is edited, there is no error, and it has only whole characters that were entered.
import assert from "node:assert/strict";
import { withTab } from "./lib/chromium.mjs";
import { command, fields, read, ways } from "./lib/fields.mjs";

const limit = 28;
const alphabet = ["a", " ", "é", "你", "😀", "🙂", "❤️", "👍🏽", "🇫🇷", "🇯🇵", "👨‍👩‍👧", "1️⃣"];

// Undo can go back as far as the message that the page opens on.
const known = new Set([...alphabet, ..."Hello, world!"]);

// The edits are the same on every run, unless a seed is given.
let seed = Number(process.argv[2] ?? 1);
const below = (count) => (seed = (seed * 48271) % 2147483647) % count;
const oneOf = (choices) => choices[below(choices.length)];

const charactersOf = (text) => Array.from(new Intl.Segmenter().segment(text), (part) => part.segment);

// Makes one edit. If that enters text, it returns what the message should then be.
async function edit(tab, field, { text, selection }) {
  const kind = below(12);
  if (kind < 2) await tab.press(oneOf(["Home", "End", "ArrowLeft", "ArrowRight"]), { shift: below(3) === 0 });
  else if (kind < 3) await tab.press(oneOf(["Backspace", "Delete"]));
  else if (kind < 6) {
    const name = oneOf(["undo", "undo", "redo", "cut", "selectAll"]);
    for (let count = below(6); count >= 0; count--) await command(tab, name);
  } else {
    const way = kind < 7 ? "key" : oneOf(Object.keys(ways));
    const entered = way === "key" ? ["a"] : Array.from({ length: 1 + below(3) }, () => oneOf(alphabet));
    console.log(`${field}: ${way} enters "${entered.join("")}" at ${selection} of "${text}"`);
    await (way === "key" ? tab.press("a") : ways[way](tab, entered.join("")));

    const [from, to] = way === "drop" ? [0, 0] : selection;
    const outcome = () => text.slice(0, from) + entered.join("") + text.slice(to);
    while (outcome().length > limit) entered.pop();
    return outcome();
  }
}

function expectWhole({ text, selection, count, hasError }) {
  assert.ok(!hasError, "the page shows an error");
  assert.ok(text.length <= limit && count === `${text.length} of ${limit}`, count);
  for (const part of [text, ...selection.map((end) => text.slice(0, end))]) {
    const isWhole = charactersOf(part).every((character) => known.has(character));
    assert.ok(isWhole, `a character is split in "${text}", or by the selection ${selection}`);
  }
}

await withTab(async (tab) => {
  await tab.load();
  for (const field of fields) await tab.fill(field, "a😀🇫🇷你 👨‍👩‍👧👍🏽a🙂");

  // The first two fields share a message, and undo goes from one field to another.
  for (let visit = 0; visit < 50; visit++) {
    const field = oneOf(fields);
    for (let step = 0; step < 6; step++) {
      await tab.run((field) => document.querySelector(field).focus(), field);
      const expected = await edit(tab, field, await read(tab, field));
      const shown = await Promise.all(fields.map((one) => read(tab, one)));
      shown.forEach(expectWhole);
      assert.equal(shown[0].text, shown[1].text);
      if (expected !== undefined) assert.equal(shown[fields.indexOf(field)].text, expected);
    }
  }
});
