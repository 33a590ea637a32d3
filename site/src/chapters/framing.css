.equation { margin: 0.9rem 0 0.6rem; color: var(--dim); text-align: center }
.equation b { margin-right: 0.15em; color: var(--sender); font: 700 2rem var(--mono); font-variant-emoji: text }

/* The buttons stand over the eight data bits, in the middle of twelve columns. */
.bits { display: grid; grid-template-columns: repeat(8, minmax(0, 1fr)); margin-inline: calc(100% / 6) }

button {
  justify-self: center;
  width: min(3rem, 100% - 2px);
  height: 2.6rem;
  border: 1px solid var(--dim);
  border-radius: 6px;
  color: var(--bright);
  font: 1.25rem var(--mono);
  text-align: center;
}

button:hover { background: var(--rule) }
button[aria-pressed="true"] { border-color: var(--sender); background: var(--sender); color: var(--screen) }

svg { display: block; width: 100%; height: 80px; margin-bottom: -10px }
path { fill: none; stroke: var(--dim); stroke-opacity: 0.4; vector-effect: non-scaling-stroke }
path.one { stroke: var(--sender); stroke-opacity: 1; stroke-width: 2 }
