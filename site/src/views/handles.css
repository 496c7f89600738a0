.handle { cursor: grab; pointer-events: auto; }
.handle:active { cursor: grabbing; }
.target { fill: transparent; }
.dot { fill: #10151ce0; stroke: var(--arm); stroke-width: 12; }

text {
  fill: var(--arm);
  font-size: 92px;
  font-weight: 700;
  text-anchor: middle;
  dominant-baseline: central;
}

.handle:hover .dot, .picked .dot { fill: var(--arm); stroke: white; stroke-width: 18; }
.handle:hover text, .picked text { fill: #10151c; }

.reach { fill: none; stroke: var(--arm); stroke-width: 8; stroke-dasharray: 40 40; opacity: 0.5; }
.reach.faded { opacity: 0.075; }
