ul { display: flex; flex-wrap: wrap; gap: 0 1rem; margin: 0 0 0 auto; padding: 0; list-style: none }
li { margin: 0; color: var(--dim); font-size: 0.82rem }
li::before { content: "●" / ""; margin-right: 0.35em }

.in-place::before { color: var(--receiver) }
.out-of-place::before { color: var(--wrong) }
.on-glitch::before { color: var(--glitch) }
