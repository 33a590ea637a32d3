figure.slim { max-width: 46rem; margin-inline: auto }
.speed { color: var(--receiver); font: 0.85rem var(--mono) }
.printout { font-size: clamp(0.95rem, 2.5vw, 1.15rem) }
