@import "stet/look";

@palette { color: #0b7ea8; gray: warm }

/* The essay is set on paper, and its figures are instruments, which are dark in any light. */
:root {
  --paper: light-dark(#f7f3ea, #191816);
  --ink: light-dark(#25221d, #e9e4d9);
  --serif: Charter, "Iowan Old Style", "Sitka Text", Georgia, "Liberation Serif", serif;
  --mono: ui-monospace, Menlo, Consolas, "DejaVu Sans Mono", monospace;
  --font-heading: var(--serif);

  --panel: #16202b;
  --screen: #0a1017;
  --rule: #2b3a4a;
  --dim: #9badbf;
  --bright: #e8eff6;

  /* Each of these means one thing, in every figure. */
  --sender: #ffc94d;
  --receiver: #5fd4ff;
  --right: #7df0a4;
  --wrong: #ff8278;
  --glitch: #dc9bff;
}

html, body { background: var(--paper); color: var(--ink) }

/* viewport.stet works out a scope's width from this one and from the panel's padding. */
main { max-width: 1080px; margin: 0 auto; padding: 0 16px 6rem }

.prose { max-width: 41rem; margin-inline: auto; font: 1.22rem/1.58 var(--serif) }
.prose p { margin: 0 0 1em }
.prose h2 { margin: 4.5rem 0 1rem; font-size: 2rem; line-height: 1.15; letter-spacing: -0.01em }
.prose code { padding: 0; background: none; font: 0.82em var(--mono) }

.caption {
  color: var(--dim);
  font: 600 0.72rem/1.4 var(--font-sans);
  letter-spacing: 0.07em;
  text-transform: uppercase;
}

.pair { display: grid; grid-template-columns: repeat(2, minmax(0, 1fr)); gap: 1rem 1.5rem; align-items: start }

@media (max-width: 640px) {
  .prose { font-size: 1.12rem }
  .prose h2 { margin-top: 3rem; font-size: 1.6rem }
  .pair { grid-template-columns: minmax(0, 1fr) }
}

/* A figure's running commentary. It keeps room for its longest sentence, so that nothing jumps. */
.commentary { min-height: 2lh; margin: 0; font: 1.1rem/1.45 var(--serif) }

@media (max-width: 640px) {
  .commentary { min-height: 4lh }
}

.panel tr { --row-background: var(--panel) }
.panel th { background: var(--panel) }

.controls { display: flex; flex-wrap: wrap; align-items: end; justify-content: space-between; gap: 1rem 1.5rem }

/* Two rows of bytes, which scroll together so that they stay lined up. */
.comparison { display: grid; overflow-x: auto; border-radius: 8px; background: var(--screen); scrollbar-width: thin }
.comparison .caption { position: sticky; left: 0; justify-self: start; padding: 0.3rem 8px 0 }

/* A button on a panel. It lights up in --lit, which says whose setting it is. */
button.key {
  display: inline-flex;
  align-items: center;
  justify-content: center;
  gap: 0.4rem;
  min-height: 2.3rem;
  padding: 0 0.8rem;
  border: 1px solid #46596e;
  border-radius: 6px;
  background: var(--screen);
  color: var(--bright);
  font-size: 0.9rem;
}

button.key:hover:enabled:not([aria-pressed="true"]) { background: var(--rule) }
button.key:disabled { opacity: 0.45 }
button.key[aria-pressed="true"] { border-color: transparent; background: var(--lit, var(--bright)); color: var(--screen) }

.for-sender { --lit: var(--sender) }
.for-receiver { --lit: var(--receiver) }
.for-glitch { --lit: var(--glitch) }

/* A figure's colors have meanings, so it keeps them in a contrast theme. The other rules here undo
   what Stet's look does to controls in such a theme, and :where lets any rule of ours outrank them. */
@media (forced-colors: active) {
  .panel { forced-color-adjust: none }

  :where(.panel button) { border: 0 }
  :where(.panel [role="tab"]) { padding-inline: 0 }
  :where(.panel [role="tab"][aria-selected="true"]) { background: none; color: var(--foreground) }
  :where(.panel [role="switch"]) { appearance: none }
  :where(.panel [role="switch"])::before { content: "" }
  :where(.panel [type="range"]:focus-visible) { outline: none }
}
