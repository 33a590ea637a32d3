.glitchable { cursor: crosshair; -webkit-tap-highlight-color: transparent }
.glitch { fill: var(--glitch); fill-opacity: 0.45 }
.cursor { fill: var(--glitch); fill-opacity: 0.12; stroke: var(--glitch); stroke-dasharray: 3 2 }
