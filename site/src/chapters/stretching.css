.elastic { cursor: ew-resize; touch-action: pan-y }

.handle rect { fill: var(--receiver) }
.handle text { fill: var(--screen); font: 700 19px var(--mono); font-variant-emoji: text }
.elastic:active .handle rect { fill: var(--bright) }
