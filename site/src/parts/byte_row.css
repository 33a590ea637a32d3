/* The height leaves room for both flags, so that the buttons below stay put from guess to guess. */
ol {
  display: flex;
  gap: 4px;
  min-height: 6.4rem;
  margin: 0;
  padding: 8px;
  list-style: none;
}

.byte {
  display: flex;
  flex: none;
  width: 3.9rem;
  flex-direction: column;
  align-items: center;
  margin: 0;
  padding-top: 0.35rem;
  border-radius: 5px;
  background: color-mix(in srgb, currentColor 13%, transparent);
  color: var(--receiver);
}

.byte.differs { color: var(--wrong); outline: 1px dashed; outline-offset: -1px }
b { font: 1.5rem/1.4 var(--mono); font-variant-emoji: text }
.hex { color: var(--dim); font: 0.75rem/1.4 var(--mono) }
.flag { color: var(--bright); font-size: 0.68rem; line-height: 1.25; white-space: nowrap }
.nothing { margin: auto 0; color: var(--dim) }

/* With no flags to hold, these can be smaller. */
.lined-up { min-height: 4.75rem }
.lined-up li { position: relative; flex: none; width: 2.5rem; margin: 0 }
.gap { border: 1px dotted var(--rule); border-radius: 5px }
