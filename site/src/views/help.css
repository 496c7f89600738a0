.help { width: min(820px, 94vw); max-width: none; }
.columns { --gap: 28px; }
ol { display: grid; gap: 10px; margin: 0; padding-left: 1.3em; color: var(--muted-foreground); }
li { margin: 0; }
b { color: var(--foreground); }
