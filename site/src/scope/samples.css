.sample { color: var(--receiver); fill: currentColor }
.sample.strayed { color: var(--wrong) }
.sample.fooled { color: var(--glitch) }
.sample line { stroke: currentColor; stroke-opacity: 0.55 }

/* The dark rim goes behind a dot, and so takes nothing from its size. */
.sample circle { stroke: var(--screen); stroke-width: 1.5; paint-order: stroke }

.read-letter { fill: var(--wrong) }
.read-letter.right { fill: var(--right) }
.read-letter.ignored { fill: var(--dim) }
.read-letter.pending { display: none }
.read-letter text { font-size: 15px; font-weight: 700 }
.read-letter tspan { fill: var(--bright); font: 11px var(--font-sans) }

.playhead { stroke: var(--bright); stroke-width: 2 }

/* The stroke is the color of the screen, and makes the gap between neighbors. */
rect { fill-opacity: 0.18; stroke: var(--screen); stroke-width: 1.5 }
