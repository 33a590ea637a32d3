.message, label { display: grid; gap: 0.4rem }

input {
  width: 100%;
  height: 3.4rem;
  padding: 0 0.9rem;
  border: 1px solid color-mix(in srgb, var(--sender) 55%, var(--screen));
  border-radius: 8px;
  background: var(--screen);
  color: var(--sender);
  font: 1.5rem var(--mono);
}

.room { display: flex; gap: 0.75rem; margin: 0; color: var(--dim); font-size: 0.875rem }
.notice { color: var(--bright) }
