figure.slim { max-width: 46rem; margin-inline: auto }
.speed { color: var(--receiver); font: 0.85rem var(--mono) }

/* Garbage has no words, so a line may break anywhere, and a space takes room even at its end. */
.printout {
  display: block;
  padding-block: 0.2rem;
  font-size: clamp(0.95rem, 2.5vw, 1.15rem);
  white-space: break-spaces;
  line-break: anywhere;
  overflow-wrap: anywhere;
}
