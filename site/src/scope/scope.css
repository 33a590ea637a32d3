.screen {
  overflow-x: auto;
  border-radius: 8px;
  background: var(--screen);
  scrollbar-color: var(--rule) var(--screen);
}

svg {
  display: block;
  max-width: none;
  overflow: visible;
  font: 12px var(--mono);
  font-variant-emoji: text;
  text-anchor: middle;
  user-select: none;
  outline-offset: -2px;
}
