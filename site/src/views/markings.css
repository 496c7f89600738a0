.swept { fill: none; stroke: white; stroke-linecap: round; stroke-linejoin: round; }
.shared { opacity: 0.42; }
.shared .swept { stroke: var(--arm, var(--zone)); }

.gun-path { fill: none; stroke: var(--arm); stroke-linecap: round; stroke-linejoin: round; }
.travel { stroke-width: 13; stroke-dasharray: 1 38; }
.seam { stroke-width: 52; opacity: 0.8; }
.spot { stroke-width: 24; }
.beads { fill: none; stroke: #fff6dc; stroke-width: 26; stroke-linecap: round; }

.gate path { stroke: var(--zone); stroke-width: 12; }
.gate rect { fill: var(--zone); stroke: #1a1040; stroke-width: 6; }

.gate text {
  fill: #1a1040;
  font-size: 92px;
  font-weight: 700;
  text-anchor: middle;
  dominant-baseline: central;
}

.left-out {
  position: absolute;
  right: 12px;
  bottom: 12px;
  margin: 0;
  padding: 4px 0;
  color: var(--zone);
  font-size: 13px;
  pointer-events: none;
}

@media (width < 800px) { .left-out { right: 8px; bottom: 94px; font-size: 11px; } }
