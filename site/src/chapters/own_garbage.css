/* The scores are beside what she types, and on a phone the verdict comes before them. */
.clinic { display: grid; grid-template-columns: repeat(2, minmax(0, 1fr)); grid-auto-flow: dense; gap: 1.1rem 1.5rem; align-items: start }

h2 { scroll-margin-top: 1rem }

@media (max-width: 800px) {
  .clinic { grid-template-columns: minmax(0, 1fr) }
}
