.entries { display: grid; grid-template-columns: minmax(0, 1fr); gap: 1rem }

.speeds :global(.options) { display: grid; grid-template-columns: repeat(4, minmax(0, 1fr)) }
.speeds :global(button.key) { padding: 0 }

label { display: grid; gap: 0.4rem }

textarea {
  width: 100%;
  min-height: 4.5rem;
  max-height: 9rem;
  padding: 0.5rem 0.9rem;
  border: 1px solid color-mix(in srgb, var(--receiver) 55%, var(--screen));
  border-radius: 8px;
  background: var(--screen);
  color: var(--receiver);
  font: 1.1rem/1.5 var(--mono);
}
