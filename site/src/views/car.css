.conveyor { fill: none; stroke: #232b36; stroke-width: 44; }
.rollers { stroke: #171d26; stroke-width: 916; stroke-dasharray: 70 260; }
.shadow { fill: #0006; }
.body { fill: #39434f; stroke: #667382; stroke-width: 14; }
.roof { fill: #46515f; stroke: #667382; stroke-width: 10; }
.opening { fill: #161c24; stroke: #667382; stroke-width: 10; stroke-linejoin: round; }
.crease { fill: none; stroke: #556170; stroke-width: 12; stroke-linecap: round; }
