.toolbar { display: flex; flex-wrap: wrap; align-items: center; gap: 0.75rem 0.5rem }
.play { min-width: 11.5rem }
.pair .controls { justify-content: start }
