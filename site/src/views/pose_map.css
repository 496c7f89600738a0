.pose-map {
  display: grid;
  grid-template:
    "title title" auto
    "up plot" minmax(0, 1fr)
    ". across" auto
    "caption caption" auto
    / auto minmax(0, 1fr);
  gap: 3px;
  padding: 12px 14px 10px;
}

.pose-map h2 { grid-area: title; margin-bottom: 6px; }
.axis { color: var(--arm); font-size: 11px; white-space: nowrap; }
.axis.amber { grid-area: across; }
.axis.blue { grid-area: up; overflow: hidden; writing-mode: vertical-rl; rotate: 180deg; }

.plot {
  grid-area: plot;
  position: relative;
  background: #0e131a;
  box-shadow: -1px 0 #45b8ff, 0 1px #ffab2e;
  cursor: crosshair;
}

svg { position: absolute; inset: 0; width: 100%; height: 100%; overflow: visible; }

path {
  fill: none;
  vector-effect: non-scaling-stroke;
  stroke-linecap: round;
  stroke-linejoin: round;
}

.zone { fill: #b79cff30; stroke: var(--zone); }
.clashes { fill: var(--crash); shape-rendering: crispEdges; }
.unguarded { stroke: #9aa6b5; stroke-width: 1.5; stroke-dasharray: 2 5; }
.cycle { stroke: white; stroke-width: 2; }
.now { stroke: white; stroke-width: 10; }
.now.jammed { stroke: #ffd9d6; stroke-width: 12; filter: drop-shadow(0 0 2px var(--crash)); }
.peek { stroke: var(--safe); stroke-width: 7; }

.zone-names { position: absolute; inset: 0; pointer-events: none; }

/* The shadow keeps the lines and the clashes away from the letters. */
.zone-name {
  position: absolute;
  color: var(--zone);
  font-size: 11px;
  font-weight: 600;
  line-height: 12px;
  text-shadow: -1px -1px #0e131a, 1px -1px #0e131a, -1px 1px #0e131a, 1px 1px #0e131a;
}

.caption {
  grid-area: caption;
  display: flex;
  gap: 12px;
  margin: 2px 0 0;
  color: var(--muted-foreground);
  font-size: 12px;
  white-space: nowrap;
}

.caption span::before {
  content: "";
  display: inline-block;
  width: 12px;
  margin-right: 5px;
  vertical-align: middle;
}

.clash-key::before { height: 10px; background: var(--crash); }
.cycle-key::before { border-top: 2px solid white; }
.unguarded-key::before { border-top: 2px dotted #9aa6b5; }
