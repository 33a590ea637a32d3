.terminal { display: grid; gap: 0.4rem }

/* It scrolls and never wraps, so that a slider below it stays put while it is dragged. */
.glass {
  height: 3.4rem;
  padding: 0 0.9rem;
  overflow: auto hidden;
  border-radius: 8px;
  background: repeating-linear-gradient(#fff0 0 2px, #ffffff08 2px 3px), #040806;
  font: 1.5rem/3.4rem var(--mono);
  scrollbar-width: thin;
  white-space: pre;
}

.glass::after { content: "▎"; color: var(--dim) }
.glass span { text-shadow: 0 0 12px color-mix(in srgb, currentColor 60%, transparent) }

samp { color: var(--right); font: 1em var(--mono); font-variant-emoji: text }
.wrong { color: var(--wrong) }
.flagged { text-decoration: underline dotted var(--bright) 2px; text-decoration-skip-ink: none; text-underline-offset: 0.3em }

.tally { margin: 0; color: var(--dim); font-size: 0.875rem }

@media (max-width: 900px) {
  .tally { min-height: 2lh }
}
