.heading { display: flex; align-items: baseline; justify-content: space-between; gap: 0.5rem; white-space: nowrap }
.readout { color: var(--receiver); font: clamp(0.7rem, 3.4vw, 0.95rem) var(--mono) }
.clash { margin: 0; padding-top: 0.3rem; font-size: 0.875rem }

.track { --thumb: 26px; position: relative; height: 40px; margin-bottom: 0.7rem }

/* The groove runs between the two places where the thumb's middle can go. */
.groove { position: absolute; inset: 16px calc(var(--thumb) / 2); border-radius: 4px; background: var(--rule) }
.safe { position: absolute; inset-block: 0; background: color-mix(in srgb, var(--right) 70%, var(--panel)) }

.notch { position: absolute; top: 22px; translate: -50%; color: var(--sender); font: 0.72rem var(--mono) }
.notch::before { content: ""; position: absolute; bottom: 100%; left: calc(50% - 1px); height: 26px; border-left: 2px solid }

input {
  position: absolute;
  inset: 0;
  width: 100%;
  height: 100%;
  margin: 0;
  appearance: none;
  background: none;
  cursor: ew-resize;
}

input::-webkit-slider-runnable-track { height: var(--thumb); background: none }
input::-moz-range-track { background: none }

input::-webkit-slider-thumb {
  width: var(--thumb);
  height: var(--thumb);
  margin: 0;
  appearance: none;
  border: 3px solid var(--bright);
  border-radius: 50%;
  background: var(--receiver);
  box-shadow: 0 0 0 6px #5fd4ff30;
}

input::-moz-range-thumb {
  box-sizing: border-box;
  width: var(--thumb);
  height: var(--thumb);
  border: 3px solid var(--bright);
  border-radius: 50%;
  background: var(--receiver);
}
