.jumps { display: flex; justify-content: center; gap: 4px; margin-top: -0.5rem }
