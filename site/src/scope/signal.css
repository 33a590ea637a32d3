.trace {
  fill: none;
  stroke: var(--sender);
  stroke-width: 2.25;
  stroke-linejoin: round;
}

.sent-letter rect { fill: var(--sender); fill-opacity: 0.17 }
.sent-letter text { fill: var(--sender); font-size: 15px; font-weight: 700 }

.sent-bit rect { fill: var(--sender); fill-opacity: 0.08 }
.sent-bit text { fill: var(--sender) }
.sent-bit.framing rect { fill: var(--dim); fill-opacity: 0.17 }
.sent-bit.framing text { fill: var(--dim); font-size: 11px }
