dl { display: grid; grid-template-columns: 2fr 3fr; gap: 0; margin-top: 1.5rem; font-size: 0.92em }
dt, dd { margin: 0; padding: 0.8rem 0; border-top: 1px solid color-mix(in srgb, var(--ink) 20%, transparent) }
dt { padding-right: 1.5rem; color: inherit; font-size: inherit; font-weight: 700 }
