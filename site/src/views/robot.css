.plate { fill: #232b36; stroke: #39434f; stroke-width: 12; }
.bolts { stroke: #667382; stroke-width: 46; stroke-linecap: round; }
.turret { fill: var(--arm-dark); stroke: #0b0f14; stroke-width: 12; }

.shadow {
  fill: none;
  stroke: #0005;
  stroke-width: 170;
  stroke-linecap: round;
  stroke-linejoin: round;
}

.link { fill: var(--arm); stroke: #0b0f14; stroke-width: 12; }
.groove { stroke: var(--arm-dark); stroke-width: 40; stroke-linecap: round; opacity: 0.55; }
.joint { fill: #1b222c; stroke: var(--arm-dark); stroke-width: 22; }
.wrist { fill: #252d38; stroke: #0b0f14; stroke-width: 12; }
.gun { fill: #e0a57c; stroke: #0b0f14; stroke-width: 10; }

.sparks path { stroke: #ffe9a8; stroke-width: 14; stroke-linecap: round; }
.glow { fill: #fff3c4; opacity: 0.55; filter: blur(50px); }
.arc { fill: white; }

.outline { fill: none; stroke: var(--arm); stroke-linecap: round; stroke-linejoin: round; }
.outline.crashed { stroke: var(--crash); }
.hull { stroke-width: 200; opacity: 0.3; }
.crashed .hull { opacity: 0.55; }
.spine { stroke-width: 18; stroke-dasharray: 50 50; }

.stuck { fill: #ff625726; stroke: var(--crash); stroke-width: 22; }
