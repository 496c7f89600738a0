p { margin: 0; font-size: 13px; }
.cost b { color: var(--delay); }
.free { color: var(--muted-foreground); font-size: 12px; }

svg { width: 100%; height: 44px; overflow: visible; border-bottom: 1px solid var(--line); }
path { vector-effect: non-scaling-stroke; stroke-linecap: round; stroke-linejoin: round; }
.area { fill: #ff7ab822; }
.curve { fill: none; stroke: var(--delay); stroke-width: 2; }
.marker { stroke: white; stroke-width: 9; }
