.scores { display: grid; grid-template-columns: minmax(0, 1fr); gap: 0.4rem }
.speed { color: var(--sender); font: 0.9rem var(--mono) }
.suspect { color: var(--right) }
