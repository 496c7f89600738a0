.toolbar { display: flex; align-items: center; gap: 4px; margin-left: auto; }
.example { display: grid; padding: 2px 0; text-align: left; }
.example small { color: var(--muted-foreground); }
