// The three message fields, and the ways in which text gets into one.
export const fields = ["#opening .message input", "#bench .message input", "#own .message input"];

async function compose(tab, text) {
  const end = text.length;
  await tab.send("Input.imeSetComposition", { text, selectionStart: end, selectionEnd: end });
}

// Runs one of the browser's editing commands, such as "undo", as its shortcut would.
export function command(tab, name) {
  return tab.send("Input.dispatchKeyEvent", { type: "keyDown", commands: [name] });
}

// Each of these enters text in the field that has the focus.
export const ways = {
  picker: (tab, text) => tab.insert(text),

  async "input method"(tab, text) {
    await compose(tab, "ni");
    await compose(tab, text);
    await tab.insert(text);
  },

  async "input method that loses the focus"(tab, text) {
    await compose(tab, text);
    await tab.run(async () => {
      const field = document.activeElement;
      field.blur();
      await new Promise(requestAnimationFrame);
      field.focus();
    });
  },

  async paste(tab, text) {
    await tab.send("Browser.grantPermissions", { permissions: ["clipboardReadWrite", "clipboardSanitizedWrite"] });
    await tab.run((text) => navigator.clipboard.writeText(text), text);
    await command(tab, "paste");
  },

  // It lands before the first character.
  async drop(tab, text) {
    await tab.run(() => {
      document.activeElement.scrollIntoView({ block: "center", behavior: "instant" });
      document.activeElement.scrollLeft = 0;
    });
    await tab.settle();
    const { x, y } = await tab.run(() => document.activeElement.getBoundingClientRect().toJSON());
    const data = { items: [{ mimeType: "text/plain", data: text }], dragOperationsMask: 1 };
    for (const type of ["dragEnter", "dragOver", "drop"]) {
      await tab.send("Input.dispatchDragEvent", { type, x: x + 4, y: y + 20, data });
    }
  },
};

export async function read(tab, selector) {
  await tab.settle();
  return tab.run((selector) => {
    const field = document.querySelector(selector);
    const shown = (part) => field.closest(".message").querySelector(part).textContent;
    return {
      text: field.value,
      selection: [field.selectionStart, field.selectionEnd],
      count: shown(".used"),
      hasNotice: shown(".notice") !== "",
      hasError: document.body.textContent.includes("Something went wrong"),
    };
  }, selector);
}
