figure { margin: 2rem 0 2.25rem }

.panel {
  /* Stet's own parts take their colors from these. */
  --background: var(--screen);
  --card: var(--screen);
  --border: var(--rule);
  --muted: var(--panel);
  --accent: var(--rule);
  --foreground: var(--bright);
  --muted-foreground: var(--dim);

  display: grid;
  grid-template-columns: minmax(0, 1fr);
  gap: 1.1rem;
  padding: 24px;
  border-radius: 16px;
  background: var(--panel);
  color: var(--bright);
  box-shadow: inset 0 1px #ffffff1a, 0 18px 36px -20px #000a;
}

figcaption {
  max-width: 41rem;
  margin: 0.9rem auto 0;
  color: var(--muted-foreground);
  font-size: 0.9rem;
  line-height: 1.5;
}

/* The shadow would fall on the caption, which follows the theme. */
@media (forced-colors: active) {
  .panel { box-shadow: none }
}

@media (max-width: 640px) {
  .panel { margin-inline: -16px; padding: 18px 16px; border-radius: 0 }
}
