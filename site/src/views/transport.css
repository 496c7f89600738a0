.transport { display: flex; align-items: center; gap: 6px; }
.play { width: 6.2em; }
.clock { min-width: 8.5em; color: var(--muted-foreground); font-variant-numeric: tabular-nums; }
.clock b { color: var(--foreground); font-size: 1.15em; }
