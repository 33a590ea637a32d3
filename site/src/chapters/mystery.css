.flag-switch { display: flex; flex-wrap: wrap; align-items: center; gap: 0 1rem }
.flag-switch label { padding-block: 0.5rem }
.flag-switch span { color: var(--dim) }

.cases { flex-wrap: wrap; row-gap: 0 }
.case { display: grid; grid-template-columns: minmax(0, 1fr); gap: 1rem; padding: 0 }
.tick { color: var(--right) }

.brief { margin: 0; font: 1.15rem/1.5 var(--serif) }
.brief b { color: var(--receiver); font: 0.95em var(--mono); white-space: pre-wrap; overflow-wrap: anywhere }

/* As a block, the message keeps its marks of direction to itself. Some would get out of a <bdi>. */
.brief .meant { display: inline-block; padding: 0.1em 0.35em; border-radius: 4px; background: var(--screen); color: var(--sender) }

/* Each speed has a column, and each parity has a row. */
.offered { display: grid; grid-auto-columns: minmax(0, 1fr); grid-auto-flow: column; grid-template-rows: repeat(3, 1fr); gap: 5px }
.offered .key { padding: 0.3rem; font: 0.9rem/1.25 var(--mono); text-align: center }
.offered .key.tried { border-color: transparent; color: var(--wrong) }
.offered .key.fits { background: color-mix(in srgb, var(--right) 20%, var(--screen)); color: var(--right) }
.offered .key.latest { border-color: currentColor }

.commentary { min-height: 1lh }
.help { display: flex; align-items: start; gap: 1rem }
.help details { flex: 1; color: var(--dim) }

@media (max-width: 700px) {
  .offered .key { min-height: 2.9rem; font-size: 0.8rem }
}
