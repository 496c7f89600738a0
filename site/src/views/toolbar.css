.toolbar { display: flex; align-items: center; gap: 4px; }
.example { display: grid; padding: 2px 0; text-align: left; }
.example small { color: var(--muted-foreground); }
