.picker, .parts { display: flex; flex-wrap: wrap; align-items: end; gap: 4px }
.picker > span { line-height: 2.1rem }
.picker .caption { margin-right: 0.5rem }

/* A bracket ties a character to its bytes. */
.character { margin-inline: 2px; text-align: center }
.whole { color: var(--sender); font: 1.05rem/1.5 var(--mono); overflow-wrap: anywhere }
.parts { position: relative; justify-content: center; padding-top: 7px }
.parts::before { content: ""; position: absolute; inset: 0 0 auto; height: 5px; border: 1px solid var(--dim); border-bottom: none }
.which { min-height: 1lh; margin: -0.5rem 0 0; font-size: 0.875rem }

button {
  width: 2.1rem;
  height: 2.1rem;
  border-radius: 6px;
  background: var(--screen);
  color: var(--sender);
  font: 1.05rem var(--mono);
  text-align: center;
}

button:hover { background: var(--rule) }
button[aria-pressed="true"] { background: var(--sender); color: var(--screen); font-weight: 700 }
