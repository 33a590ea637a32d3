header { padding-top: clamp(1.5rem, 6vh, 4rem); font-family: var(--serif); text-align: center }
h1 { font-size: clamp(2.1rem, 5.4vw, 3.8rem); line-height: 1.05; letter-spacing: -0.02em }
header p { margin-top: 0.7rem; color: var(--muted-foreground); font-size: clamp(1.1rem, 2.2vw, 1.4rem); font-style: italic; line-height: 1.35 }
