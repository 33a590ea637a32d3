.answer { grid-column: 1 / -1; overflow-wrap: anywhere }
.exhibit { grid-column: 1 / -1; display: grid; grid-template-columns: minmax(0, 1fr); gap: 1.1rem }

/* The caveat takes the room that a short verdict would leave empty. */
.commentary:has(+ .caveat) { min-height: 0 }
.caveat { margin: 0.3rem 0 0; color: var(--dim); font-size: 0.875rem }

.scores { display: grid; grid-template-columns: minmax(0, 1fr); gap: 0.4rem }
.scores :global(:is(th, td)) { padding: 3px 4px; text-align: center }
.speed { color: var(--sender); font: 0.9rem var(--mono) }

.scores button.key { width: 100%; padding: 0; font-family: var(--mono) }
.scores .suspect { --lit: var(--right) }
.scores .suspect[aria-pressed="false"] { border-color: currentColor; color: var(--right) }

/* These captions are long enough to wrap on a phone. */
.exhibit .comparison .caption { max-width: calc(100vw - 48px); padding-top: 0.5rem }
